import ./orbits { Orbit, seed_of }

fn fly(orbit: Orbit, seed: Int, temper: Temper) -> Flight {
  var flight = Flight(orbit, seed)
  var forecast = Forecast(flight)
  while flight.ending is none {
    flight.advance(20)
    forecast.follow(flight)
    match next_move(flight, forecast, temper) {
      :wait => continue
      :open => flight.open_net()
      :cinch => _ = flight.cinch()
    }
  }

  flight
}

test "a careful pilot can earn three stars in every charted orbit" {
  for orbit in Orbit.all {
    seed = seed_of(orbit) else continue
    expect orbit.stars_for(fly(orbit, seed, :careful).pay()) == 3
  }
}

test "catching everything works in the first orbit, and in no other" {
  for orbit in Orbit.all {
    seed = seed_of(orbit) else continue
    expect (fly(orbit, seed, :greedy).pay() > 0) == (orbit == :parking)
  }
}
