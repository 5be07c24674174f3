import ./orbits { Orbit }
import ./vector { Vector }

test "a piece at rest in the net's path is a chance, for as long as it takes the net to pass" {
  rig = Rig(100)
  sweep =
    List.filled_by(150, i => (i * step, Mouth { center: rig.net_position(i * step), radius: 7200 }))
  piece = Piece { id: 0, kind: :booster, start: Vector { y: 20_000 } }

  // The net is there after 1.5 s. It has 3.8 m to spare, and at 20.9 m/s that's 182 ms each way.
  expect chances_at(piece, rig, sweep) == [Chance { piece, from: 1320, until: 1680, spin: 57 }]
}

test "cinching on a beat catches that piece, and leaves the spin that was forecast" (
  orbit: Orbit,
  seed: u8,
) {
  var start = Flight(orbit, seed)
  start.open_net()
  start.advance(400)
  for chance in Forecast(start).chances.filter(chance => chance.beat() >= start.time) {
    var flight = copy start
    flight.advance(chance.beat() - start.time)
    haul = flight.cinch() else panic("the net wasn't open")
    expect haul.caught.has(chance.piece)
    if haul.caught.size == 1 { expect flight.rig.spin() == chance.spin }
  }
}

test "a catch changes the forecast at once" {
  var flight = Flight(:weather, 1)
  flight.open_net()
  flight.advance(400)
  chance = Forecast(flight).chances.last() else panic("there's nothing to catch")
  flight.advance(chance.beat() - flight.time)
  var forecast = Forecast(flight)
  _ = flight.cinch()
  forecast.follow(flight)
  expect forecast.chances == Forecast(flight).chances
  expect not forecast.chances.any(other => other.piece == chance.piece)
}
