// Flights for tests to start from, worked out by the rules alone.
import ./flight { Flight }
import ./orbits { Orbit, seed_of }

// A fixed orbit's flight as it is at `until`. The net is held from the start, and again at once
// after letting go at each of these times.
pub fn flown(orbit: Orbit, times: [Int], until: Int) -> Flight {
  var flight = Flight(orbit, seed_of(orbit) else panic("the orbit has no seed"))
  flight.open_net()
  for time in times {
    hold_until(edit flight, time)
    _ = flight.let_go()
  }

  hold_until(edit flight, until)
  flight
}

// A net that was let go early closes within 0.1 s, and the hold then opens it again.
fn hold_until(edit flight: Flight, time: Int) {
  _ = flight.play(min(time - flight.time, 100))
  flight.open_net()
  flight.advance(time - flight.time)
}
