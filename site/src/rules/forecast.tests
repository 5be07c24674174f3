import ./junk { Kind }
import ./orbits { Orbit }
import ./replay { flown }
import ./rig { Aim }
import ./vector { Vector }

fn early_chances_at(piece: Piece, rig: Rig) -> List<Chance> {
  sweep =
    List.filled_by(150, i => (i * step, Mouth { center: rig.net_position(i * step), radius: 7200 }))
  chances_at(piece, rig, sweep)
}

test "a piece at rest in the net's path is a chance, for as long as it takes the net to pass" {
  piece = Piece { id: 0, kind: :booster, start: Vector { y: 20_000 } }

  // The net is there after 1.5 s. It has 3.8 m to spare, and at 20.9 m/s that's 182 ms each way.
  expect early_chances_at(piece, Rig(100)) == [Chance { piece, from: 1320, until: 1680, spin: 57 }]
}

test "at a high spin, a piece in the middle of the net's path is a chance, but a graze isn't" {
  // At 30 turns a minute, the net is there after 0.5 s and 2.5 s, and it passes in 121 ms.
  piece = Piece { id: 0, kind: :booster, start: Vector { y: 20_000 } }
  expect early_chances_at(piece, Rig(300)).map(chance => chance.beat()) == [500, 2500]
  expect early_chances_at(Piece { ..piece, start: Vector { y: 23_000 } }, Rig(300)).is_empty()
}

test "cinching on a beat catches that piece, and leaves the spin that was forecast" (
  orbit: Orbit,
  seed: u8,
) {
  var start = Flight(orbit, seed)
  start.open_net()
  start.advance(400)
  for chance in Forecast(start).chances.filter(chance => chance.beat() >= start.time) {
    var flight = copy start
    flight.advance(chance.beat() - start.time)
    cinch = flight.cinch() else panic("the net wasn't open")
    expect cinch.caught().has(chance.piece)
    if cinch.caught().size == 1 { expect flight.rig.spin() == chance.spin }
  }
}

test "a piece that's well inside the net's rim is always in the forecast" (
  orbit: Orbit,
  seed: u32,
  cheapest: Kind,
) {
  var flight = Flight(orbit, seed)
  var forecast = Forecast(flight)

  // The ship may cut the very last chance down to a graze.
  while flight.time_left() > 200 {
    flight.open_net()
    flight.advance(40)
    forecast.follow(flight)
    middle = Mouth { center: flight.mouth().center, radius: 5700 }
    for piece in flight.junk.filter(piece => middle.surrounds(piece, flight.time)) {
      expect forecast.chances.any(it => it.piece == piece and it.from <= flight.time <= it.until)
    }

    // A player who takes only the best pieces winds the rig up to 50 turns a minute.
    if flight.inside().any(piece => piece.kind.value >= cheapest.value) { _ = flight.cinch() }
  }
}

test "a catch changes the forecast at once" {
  var flight = Flight(:weather, 1)
  flight.open_net()
  flight.advance(400)
  chance = Forecast(flight).chances.last() else panic("there's nothing to catch")
  flight.advance(chance.beat() - flight.time)
  var forecast = Forecast(flight)
  _ = flight.cinch()
  forecast.follow(flight)
  expect forecast.chances == Forecast(flight).chances
  expect not forecast.chances.any(other => other.piece == chance.piece)
}

test "a throw changes the forecast at once, and its piece is only a chance when it comes round again" {
  var flight = flown(:weather, [3960, 6520], 7000)
  var forecast = Forecast(flight)
  for aim in [Aim.brake, Aim.spin_up] {
    expect flight.throw(aim) is not none
    forecast.follow(flight)
    expect forecast.chances == Forecast(flight).chances
    expect forecast.chances.all(it => not it.piece.was_thrown or it.from > flight.time + 1000)
    flight.advance(1000)
    forecast.follow(flight)
  }

  chance = forecast.chances.first_where(it => it.piece.was_thrown) else panic("it isn't due")
  expect chance.piece.kind == :weather and chance.from <= 13_360 <= chance.until
  expect chance.spin == 108
}
