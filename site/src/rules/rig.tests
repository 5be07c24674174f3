import ./junk { Kind, Turn }

fn Rig.craft_position(self, time: Int) -> Vector {
  @balance_point(time).plus(Vector.polar(@reach() - tether_length, @angle(time)))
}

fn at_net(rig: Rig, kind: Kind, velocity: Vector = Vector {}) -> Piece {
  Piece { id: 0, kind, start: rig.net_position(0), velocity }
}

fn spin_after(kind: Kind, velocity: Vector = Vector {}, turn: Turn = :clockwise) -> Int {
  var rig = Rig(100)
  rig.absorb(Piece { ..at_net(rig, kind, velocity), turn }, 0)
  rig.spin()
}

test "at ten turns a minute, the net and the craft go a quarter of the way round in 1.5 seconds" {
  rig = Rig(100)
  expect rig.spin() == 100
  expect (rig.net_position(0), rig.craft_position(0)) == (Vector { x: 20_000 }, Vector { x: -3000 })
  expect rig.net_position(1500) == Vector { y: 20_000 }
  expect rig.craft_position(1500) == Vector { y: -3000 }
}

test "a booster at rest draws the balance point toward the net, and slows the spin" {
  var rig = Rig(100)
  rig.absorb(at_net(rig, :booster), 0)

  // The point moves 20 m × 380 / 3140, and the inertia goes from 179,600 to 313,200 kg·m².
  expect rig.balance_point(0) == Vector { x: 2420 }
  expect rig.reach() == 17_579
  expect rig.spin() == 57
}

test "a piece that's met head on slows the spin more than one that's overtaken" {
  // The booster passes 17.58 m from the new balance point at 8 m/s, which is worth 1.63 rpm.
  expect spin_after(:booster, velocity: Vector { y: -8000 }) == 41
  expect spin_after(:booster, velocity: Vector { y: 8000 }) == 74
}

test "a flywheel speeds the rig up or slows it down, by the way that it turns" {
  // That's (188,080 ± 125,000) kg·m²/s over 214,460 kg·m².
  expect spin_after(:relay, turn: :clockwise) == 139
  expect spin_after(:relay, turn: :counterclockwise) == 28
}

test "a rig that's thrown into reverse still has a spin above zero" {
  var rig = Rig(100)
  rig.absorb(Piece { ..at_net(rig, :telescope), turn: :counterclockwise }, 0)
  expect rig.radians_a_second() < 0.0
  expect rig.spin() == 13
}

// The totals that an onlooker would get from two photographs, in kilograms, meters and seconds.
// They use only where things are seen to be, and none of the momentum that the rig has stored.
data Totals { x: F64, y: F64, spin: F64 }
Totals is vector

const blink = 32

fn observe(mass: Int, position: fn(Int) -> Vector, time: Int) -> Totals {
  at = position(time)
  moved = position(time + blink).minus(position(time - blink))
  (x, y) = (F64(mass * moved.x) / F64(2 * blink), F64(mass * moved.y) / F64(2 * blink))
  Totals { x, y, spin: (F64(at.x) * y - F64(at.y) * x) / 1000.0 }
}

fn observe_rig(rig: Rig, origin: Vector, time: Int) -> Totals {
  turning = (rig.angle(time + 500) - rig.angle(time - 500)) * 14_000.0
  craft = observe(2400, t => rig.craft_position(t).minus(origin), time)
  net = observe(360 + rig.load.mass, t => rig.net_position(t).minus(origin), time)
  craft + net + Totals { x: 0.0, y: 0.0, spin: turning }
}

fn observe_piece(piece: Piece, origin: Vector, time: Int) -> Totals {
  disc = F64(piece.kind.mass) * (F64(piece.kind.radius) / 1000.0).powi(2) / 2.0
  tumbling = (piece.angle(time + 500) - piece.angle(time - 500)) * disc
  own = Totals { x: 0.0, y: 0.0, spin: tumbling + F64(piece.turn.sign * piece.kind.flywheel) }
  observe(piece.kind.mass, t => piece.position(t).minus(origin), time) + own
}

data Throw { kind: Kind, turn: Turn, offset: (i8, i8), velocity: (i8, i8), tumble: u8, wait: u8 }

test "the motion that can be seen has the same momentum and spin momentum after each catch" (
  throws: [Throw; 6],
) {
  expect_conserved_motion(throws)
}

test "catches whose roundings all fall the same way still look conserved" {
  satellite = Throw {
    kind: :weather,
    turn: :clockwise,
    offset: (-77, 0),
    velocity: (4, -36),
    tumble: 184,
    wait: 114,
  }

  cubesat = Throw {
    kind: :cubesat,
    turn: :counterclockwise,
    offset: (73, 27),
    velocity: (-36, -95),
    tumble: 0,
    wait: 59,
  }

  last = Throw { ..cubesat, offset: (0, 0), velocity: (-15, -93), wait: 60 }
  expect_conserved_motion([satellite, satellite, cubesat, last])
}

fn expect_conserved_motion(throws: [Throw]) {
  var rig = Rig(100), time = 0
  for throw in throws {
    time += Int(throw.wait) * 30
    piece = Piece {
      id: 0,
      kind: throw.kind,
      start: rig.net_position(time).plus(Vector { x: throw.offset.0, y: throw.offset.1 }.times(30)),
      since: time,
      velocity: Vector { x: throw.velocity.0, y: throw.velocity.1 }.times(100),
      turn: throw.turn,
      tumble: Int(throw.tumble) * 10,
    }

    origin = rig.balance_point(time).plus(Vector { x: 3000, y: -4000 })
    apart = observe_rig(rig, origin, time) + observe_piece(piece, origin, time)
    rig.absorb(piece, time)
    error = observe_rig(rig, origin, time) - apart

    // A position may be 1.5 mm out: 1 from the balance point and 0.5 from the tether. So a speed
    // that's measured over 64 ms may be 0.05 m/s out, both before and after. The masses are 20 m
    // from the origin at most, on average.
    slack = F64(rig.mass()) * 0.1
    expect error.x.abs() < slack and error.y.abs() < slack
    expect error.spin.abs() < slack * 20.0
  }
}

expect [100, 0, -100].map(spin => Rig(spin).turn()) == [:clockwise, :clockwise, :counterclockwise]
