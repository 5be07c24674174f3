import ./junk { Kind, Turn }
import ./replay { flown }
import ./vector { Vector }

// A flight through an empty sky, but for one piece that's at rest where the net will be at 0.5 s.
fn flight_toward(kind: Kind, spin: Int = 100, aside: Int = 0) -> Flight {
  rig = Rig(spin)
  start = rig.net_position(500).plus(Vector { x: aside })
  Flight { ..Flight(:weather, 1), rig, junk: [Piece { id: -1, kind, start }] }
}

fn sweep(edit flight: Flight) -> Shutting {
  flight.open_net()
  flight.advance(500)
  flight.cinch() else panic("the net wasn't open")
}

test "a piece is caught when the net is cinched round it, and only once" {
  var flight = flight_toward(:tank)
  expect sweep(edit flight).caught().size == 1
  expect flight.cinch() is none
  expect flight.rig.load.mass == 150 and not flight.junk.any(piece => piece.id == -1)
}

test "two pieces that are caught at once both move the balance point, and don't turn the tether" {
  // After 1.5 s the net is straight down, 20 m from the balance point.
  booster = Piece { id: -1, kind: :booster, start: Vector { x: 3000, y: 20_000 } }
  tank = Piece { id: -2, kind: :tank, start: Vector { x: -2000, y: 24_000 } }
  junk: List<Piece> = if each(true, false) { [booster, tank] } else { [tank, booster] }
  var flight = Flight { ..Flight(:weather, 1), rig: Rig(100), junk }
  flight.advance(1000)
  expect sweep(edit flight).caught() == junk

  // The three have 3,290 kg, and their center of mass is at (255.3, 3404.3).
  center = flight.rig.balance_point(1500)
  expect 254 <= center.x <= 257 and 3403 <= center.y <= 3406
  expect flight.mouth().center.minus(center) == Vector { y: 23_000 * 2400 / 3290 }
}

test "a piece that passes through the open net isn't caught" {
  var flight = flight_toward(:tank)
  flight.open_net()
  flight.advance(500)
  expect sweep(edit flight).caught().is_empty()
}

test "a piece that lies across the rim slips out" {
  var flight = flight_toward(:tank, aside: 7200 - 1900 + 1)
  expect sweep(edit flight).cause is :cinch([], [_])
}

test "a loose piece is kept until it reaches the horizon" {
  leaving = Piece {
    id: -1,
    kind: :tank,
    start: Vector { y: 114_000 },
    velocity: Vector { y: 1000 },
  }

  var flight = Flight { ..Flight(:weather, 1), junk: [leaving] }
  flight.advance(999)
  expect flight.junk.has(leaving)
  flight.advance(1)
  expect not flight.junk.has(leaving)
}

test "a tap doesn't open the net far enough to catch anything" {
  var flight = flight_toward(:tank)
  flight.advance(460)
  flight.open_net()
  flight.advance(40)
  expect flight.cinch()?.caught().size == some(0)
}

test "letting the net go slack doesn't cut short the cooldown after a cinch" {
  var flight = flight_toward(:tank)
  _ = sweep(edit flight)
  flight.open_net()
  flight.advance(100)
  flight.furl_net()
  flight.open_net()
  flight.advance(200)
  expect flight.mouth().radius == 0
  flight.advance(200)
  expect flight.mouth().radius == 5400
}

test "a tap during the cooldown after a cinch doesn't make it longer" {
  var flight = flight_toward(:tank)
  _ = sweep(edit flight)
  flight.open_net()
  flight.advance(299)
  cinch = flight.cinch()
  flight.open_net()
  flight.advance(201)
  expect flight.mouth().radius == 5400
  expect cinch is none
}

test "the ship takes a load that's at its limit, and refuses one that's a tenth over" {
  // A fuel tank at rest takes 24% off the spin, and the limit here is 80.
  (start, spin, verdict, pay) = each((105, 80, Verdict.taken, 20), (107, 81, Verdict.too_fast, 0))
  var flight = flight_toward(:tank, spin: start)
  _ = sweep(edit flight)
  flight.advance(59_499)
  expect flight.rig.spin() == spin and flight.ending is none and flight.pay() == 0
  flight.advance(20)
  expect flight.ending == Ending { verdict, time: 60_000 }
  expect flight.pay() == pay and flight.time_left() == 0
}

test "the ship only comes early for a load that it would take" {
  (kind, does_come) = each((Kind.booster, true), (Kind.relay, false))
  var flight = flight_toward(kind)
  flight.call_ship()
  expect flight.ending is none
  _ = sweep(edit flight)
  flight.call_ship()
  expect (flight.ending is not none) == does_come
}

test "a net that's open when the ship comes catches nothing, and can't be opened again" {
  var flight = Flight(:weather, 1)
  flight.open_net()
  flight.advance(60_000)
  expect flight.cinch() is none
  flight.open_net()
  expect flight.net == :furled and flight.ending?.verdict == some(Verdict.empty)
}

test "the net waits for a piece that arrives just before the ship, but not for one that's with it" {
  // The net is at rest, and this tank comes to fit in it at `arrival`.
  (arrival, closing, pay) = each((59_999, 59_999, 20), (60_000, 59_950, 0))
  start = Vector { x: 20_000 + 7200 - 1900 }
  tank = Piece { id: -1, kind: :tank, start, since: arrival, velocity: Vector { x: -5000 } }
  var flight = Flight { ..Flight(:weather, 1), rig: Rig(0) }
  flight.open_net()
  flight.advance(59_950)
  flight.junk = [tank]
  cinches = [flight.let_go(), flight.play(100)]
  expect cinches.filter_map(cinch => cinch?.time) == [closing]
  expect flight.ending?.time == some(60_000) and flight.pay() == pay
}

test "letting go before the net has started to open isn't a cinch, even with a piece about to fit" {
  // The net is at rest round a cubesat, which fits once it has been opening for 38 ms.
  (opens_at, closing) = each((0, some(38)), (1, none))
  cubesat = Piece { id: -1, kind: :cubesat, start: Vector { x: 20_000 } }
  var flight = Flight { ..Flight(:weather, 1), rig: Rig(0), junk: [cubesat], net: :open(opens_at) }
  expect flight.let_go() is none
  expect flight.play(100)?.time == closing and flight.net is not :open(_)
}

test "once the ship has come, nothing that the player does changes the load or the pay" {
  (kind, pay) = each((Kind.booster, 50), (Kind.relay, 0))
  var flight = flight_toward(kind)
  _ = sweep(edit flight)
  flight.open_net()
  flight.call_ship()
  flight.advance(59_500)
  for _ in 0..40 {
    flight.open_net()
    flight.advance(500)
    expect flight.cinch() is none
    flight.call_ship()
  }

  expect (flight.rig.load.mass, flight.pay()) == (kind.mass, pay)
}

test "there's no throw until the cooldown after a cinch is over, whether the net is held or not" {
  var flight = flight_toward(:tank)
  _ = sweep(edit flight)
  if each(true, false) { flight.open_net() }
  flight.advance(299)
  expect flight.throw(:brake) is none and flight.throws_left() == 3
  flight.advance(1)
  expect flight.throw(:brake)?.cause is some(:throw(piece)) and piece.id == -1
  expect flight.throws_left() == 2
}

// The spin after a throw at this time, and which way that is.
fn throw_at(edit flight: Flight, time: Int, aim: Aim) -> (Int, Turn) {
  flight.advance(time - flight.time)
  expect flight.throw(aim) is not none
  (flight.rig.spin(), flight.rig.turn())
}

test "Brake can reverse the rig, and Spin up keeps it turning the way that it is" {
  var lone = flown(:weather, [3040], 3040)
  expect throw_at(edit lone, 4000, :brake) == (19, :counterclockwise)

  var slow = flown(:crosstown, [9560, 13_280, 22_160], 22_160)
  expect throw_at(edit slow, 23_000, :spin_up) == (40, :clockwise)

  var reversed = flown(:weather, [3040, 5120, 6840], 6840)
  expect throw_at(edit reversed, 8000, :brake) == (4, :counterclockwise)
  expect throw_at(edit reversed, 9000, :spin_up) == (33, :counterclockwise)
}

test "a net that's held through a throw starts to open 0.3 s later, and is open 0.4 s after that" {
  var flight = flown(:weather, [3040], 3040)
  _ = throw_at(edit flight, 4440, :spin_up)
  flight.open_net()
  expect [4440, 4740, 4760, 5120, 5140].map(time => flight.net.radius(time))
    == [0, 0, 702, 7182, 7200]
}

type Press = hold | cinch_on_a_piece | throw(Aim)

test "a flight has three throws at most, each as it was shown, and no piece is in two places" (
  orbit: Orbit,
  seed: u32,
  presses: [(Press, u8); 40],
) {
  var flight = Flight(orbit, seed), throws = 0
  for (press, wait) in presses {
    flight.advance(Int(wait) * 4)
    match press {
      :hold => flight.open_net()
      :cinch_on_a_piece => {
        while flight.net is :open(_) and flight.inside().is_empty() { flight.advance(40) }
        _ = flight.cinch()
      }
      :throw(aim) => {
        (shown, next) = (flight.spin_after(aim), flight.next_to_throw())
        throw = flight.throw(aim) else continue
        throws += 1
        expect shown == some(flight.rig.spin())
        expect throw.cause is :throw(piece) and next?.id == some(piece.id)
        expect flight.mouth().radius == 0 and not flight.can_throw()

        // Brake pushes against the rig's turn, and Spin up with it.
        push = throw.after.radians_a_second() - throw.before.radians_a_second()
        expect (push * F64(throw.before.turn().sign) < 0.0) == (aim == :brake)
      }
    }

    ids = (flight.junk + flight.rig.load.pieces).map(piece => piece.id)
    expect Set.of(ids).size == ids.size
    expect throws <= 3 and flight.throws_left() == 3 - throws
  }
}
