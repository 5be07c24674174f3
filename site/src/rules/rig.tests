import ./junk { Kind, Turn }

fn Rig.craft_position(self, time: Int) -> Vector {
  @balance_point(time).plus(Vector.polar(@reach() - tether_length, @angle(time)))
}

fn at_net(rig: Rig, kind: Kind, velocity: Vector = Vector {}) -> Piece {
  Piece { id: 0, kind, start: rig.net_position(0), velocity }
}

fn spin_after(kind: Kind, velocity: Vector = Vector {}, turn: Turn = :clockwise) -> Int {
  var rig = Rig(100)
  rig.absorb(Piece { ..at_net(rig, kind, velocity), turn }, 0)
  rig.spin()
}

test "at ten turns a minute, the net and the craft go a quarter of the way round in 1.5 seconds" {
  rig = Rig(100)
  expect rig.spin() == 100
  expect (rig.net_position(0), rig.craft_position(0)) == (Vector { x: 20_000 }, Vector { x: -3000 })
  expect rig.net_position(1500) == Vector { y: 20_000 }
  expect rig.craft_position(1500) == Vector { y: -3000 }
}

test "a booster at rest draws the balance point toward the net, and slows the spin" {
  var rig = Rig(100)
  rig.absorb(at_net(rig, :booster), 0)

  // The point moves 20 m × 380 / 3140, and the inertia goes from 179,600 to 313,200 kg·m².
  expect rig.balance_point(0) == Vector { x: 2420 }
  expect rig.reach() == 17_579
  expect rig.spin() == 57
}

test "a piece that's met head on slows the spin more than one that's overtaken" {
  // The booster passes 17.58 m from the new balance point at 8 m/s, which is worth 1.63 rpm.
  expect spin_after(:booster, velocity: Vector { y: -8000 }) == 41
  expect spin_after(:booster, velocity: Vector { y: 8000 }) == 74
}

test "a flywheel speeds the rig up or slows it down, by the way that it turns" {
  // That's (188,080 ± 125,000) kg·m²/s over 214,460 kg·m².
  expect spin_after(:relay, turn: :clockwise) == 139
  expect spin_after(:relay, turn: :counterclockwise) == 28
}

test "a rig that's thrown into reverse still has a spin above zero" {
  var rig = Rig(100)
  rig.absorb(Piece { ..at_net(rig, :telescope), turn: :counterclockwise }, 0)
  expect rig.radians_a_second() < 0.0
  expect rig.spin() == 13
}

// The totals that an onlooker would get from two photographs, in kilograms, meters and seconds.
// They use only where things are seen to be, and none of the momentum that the rig has stored.
data Totals { x: F64, y: F64, spin: F64 }
Totals is vector

const blink = 32

fn observe(mass: Int, position: fn(Int) -> Vector, time: Int) -> Totals {
  at = position(time)
  moved = position(time + blink).minus(position(time - blink))
  (x, y) = (F64(mass * moved.x) / F64(2 * blink), F64(mass * moved.y) / F64(2 * blink))
  Totals { x, y, spin: (F64(at.x) * y - F64(at.y) * x) / 1000.0 }
}

fn observe_rig(rig: Rig, origin: Vector, time: Int) -> Totals {
  turning = (rig.angle(time + 500) - rig.angle(time - 500)) * 14_000.0
  craft = observe(2400, t => rig.craft_position(t).minus(origin), time)
  net = observe(360 + rig.load.mass, t => rig.net_position(t).minus(origin), time)
  craft + net + Totals { x: 0.0, y: 0.0, spin: turning }
}

fn observe_piece(piece: Piece, origin: Vector, time: Int) -> Totals {
  disc = F64(piece.kind.mass) * (F64(piece.kind.radius) / 1000.0).powi(2) / 2.0
  tumbling = (piece.angle(time + 500) - piece.angle(time - 500)) * disc
  flywheel = if piece.was_thrown { 0 } else { piece.kind.flywheel }
  own = Totals { x: 0.0, y: 0.0, spin: tumbling + F64(piece.turn.sign * flywheel) }
  observe(piece.kind.mass, t => piece.position(t).minus(origin), time) + own
}

data Catch { kind: Kind, turn: Turn, offset: (i8, i8), velocity: (i8, i8), tumble: u8, wait: u8 }

test "the motion that can be seen has the same momentum and spin momentum after each catch" (
  catches: [Catch; 6],
) {
  expect_conserved_motion(catches)
}

test "catches whose roundings all fall the same way still look conserved" {
  satellite = Catch {
    kind: :weather,
    turn: :clockwise,
    offset: (-77, 0),
    velocity: (4, -36),
    tumble: 184,
    wait: 114,
  }

  cubesat = Catch {
    kind: :cubesat,
    turn: :counterclockwise,
    offset: (73, 27),
    velocity: (-36, -95),
    tumble: 0,
    wait: 59,
  }

  last = Catch { ..cubesat, offset: (0, 0), velocity: (-15, -93), wait: 60 }
  expect_conserved_motion([satellite, satellite, cubesat, last])
}

fn expect_conserved_motion(catches: [Catch]) {
  var rig = Rig(100), time = 0
  for arrival in catches {
    time += Int(arrival.wait) * 30
    piece = Piece {
      id: 0,
      kind: arrival.kind,
      start: rig.net_position(time)
        .plus(Vector { x: arrival.offset.0, y: arrival.offset.1 }.times(30)),
      since: time,
      velocity: Vector { x: arrival.velocity.0, y: arrival.velocity.1 }.times(100),
      turn: arrival.turn,
      tumble: Int(arrival.tumble) * 10,
    }

    origin = rig.balance_point(time).plus(Vector { x: 3000, y: -4000 })
    apart = observe_rig(rig, origin, time) + observe_piece(piece, origin, time)
    rig.absorb(piece, time)
    error = observe_rig(rig, origin, time) - apart

    // A position may be 1.5 mm out: 1 from the balance point and 0.5 from the tether. So a speed
    // that's measured over 64 ms may be 0.05 m/s out, both before and after. The masses are 20 m
    // from the origin at most, on average.
    slack = F64(rig.mass()) * 0.1
    expect error.x.abs() < slack and error.y.abs() < slack
    expect error.spin.abs() < slack * 20.0
  }
}

expect [100, 0, -100].map(spin => Rig(spin).turn()) == [:clockwise, :clockwise, :counterclockwise]

fn thrown_from(rig: Rig, aim: Aim, time: Int) -> (Piece, Rig) {
  rig.after_throw(aim, time) else panic("the load is empty")
}

test "Brake throws ahead of the net and Spin up behind it, whichever way the rig turns" {
  (way, aim) = (each(1, -1), each(Aim.all))
  var rig = Rig(100 * way)
  rig.absorb(at_net(rig, :booster), 0)

  // The net's middle is 17.58 m out at 0.6 radians a second, which is 10.56 m/s. The push is 380 kg
  // at 20 m/s, 20 m from the new balance point. On 179,600 kg·m², that's worth 8.08 rpm, from 5.73.
  (piece, after) = thrown_from(rig, aim, 0)
  (speed, spin, turn) = if aim == :brake { (30_556, 23, -way) } else { (-9444, 138, way) }
  expect (piece.start, piece.velocity) == (Vector { x: 19_999 }, Vector { y: speed * way })
  expect (after.spin(), after.turn().sign) == (spin, turn)
}

test "a rig that has stopped counts as clockwise, so Spin up sets it turning that way" {
  var rig = Rig(0)
  rig.absorb(at_net(rig, :booster), 0)
  expect Aim.all.map(aim => thrown_from(rig, aim, 0).1.turn()) == [:counterclockwise, :clockwise]
}

test "a thrown satellite has no spin of its own, so it brings none back" {
  var rig = Rig(100)
  rig.absorb(Piece { ..at_net(rig, :relay), tumble: 900 }, 0)
  var (piece, after) = thrown_from(rig, each(Aim.all), 0)
  expect piece.spin_momentum() == 0 and piece.angle(0) == piece.angle(1000)

  // Catching it at once undoes the throw.
  after.absorb(piece, 0)
  expect after.spin() == rig.spin()
}

test "the motion that can be seen is conserved by each throw, and nothing jumps" (
  spin: i8,
  catches: [(Kind, Turn, i8, i8); 5],
  throws: [(Aim, u8); 3],
) {
  var rig = Rig(spin), time = 0
  for (kind, turn, x, y) in catches {
    rig.absorb(Piece { ..at_net(rig, kind, Vector { x, y }.times(100)), turn }, 0)
  }

  for (aim, wait) in throws {
    time += Int(wait) * 30
    (piece, after) = thrown_from(rig, aim, time)
    expect piece.position(time) == rig.net_position(time)
    expect after.net_position(time) == rig.net_position(time)
    expect after.craft_position(time).minus(rig.craft_position(time)).length() <= 3

    // These have the same rounding as the measurements of a catch.
    origin = rig.balance_point(time).plus(Vector { x: 3000, y: -4000 })
    apart = observe_rig(after, origin, time) + observe_piece(piece, origin, time)
    (error, slack) = (apart - observe_rig(rig, origin, time), F64(rig.mass()) * 0.1)
    expect error.x.abs() < slack and error.y.abs() < slack
    expect error.spin.abs() < slack * 20.0

    // The piece gains 20 m/s on the net's middle, and none of that is along the tether.
    gain = observe(1, t => piece.position(t).minus(rig.net_position(t)), time)
    (cos, sin) = (rig.angle(time).cos(), rig.angle(time).sin())
    ahead = (gain.y * cos - gain.x * sin) * F64(rig.turn().sign)
    expect (gain.x * cos + gain.y * sin).abs() < 0.1
    expect (ahead - if aim == :brake { 20.0 } else { -20.0 }).abs() < 0.2
    rig = after
  }
}
