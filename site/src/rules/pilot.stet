// A pilot that plays from the forecast, as a person would. It flies behind the menu, and the tests
// use it to check that each orbit can be won.
import ./flight { Flight }
import ./forecast { Forecast }
import ./junk { Piece }
import ./vector { second }

pub type Move = wait | open | cinch
pub type Temper = careful | greedy

// How long before a beat the pilot opens the net.
const lead = 800

pub fn next_move(flight: Flight, forecast: Forecast, temper: Temper = :careful) -> Move {
  wanted = forecast.chances.first_where(chance => wants(temper, flight, chance.piece, chance.spin))
  chance = wanted else return :wait
  if flight.time < chance.beat() - lead { return :wait }
  if flight.net is not :open(_) { return :open }

  // Other pieces may have strayed in with the one that's wanted.
  inside = flight.inside()
  is_ready = flight.time >= chance.beat() and inside.has(chance.piece)
  spin = flight.rig.spin_with(inside, flight.time)
  if is_ready and wants(temper, flight, chance.piece, spin) { :cinch } else { :wait }
}

// A careful pilot only runs over the limit while there's still time to brake.
fn wants(temper: Temper, flight: Flight, piece: Piece, spin_after: Int) -> Bool {
  if temper == :greedy { return true }
  allowed = flight.orbit.spin_limit + max(flight.time_left() / second - 25, 0)
  is_prize = piece.kind.value >= 80
  if spin_after > flight.rig.spin() { return is_prize and spin_after <= allowed }
  is_prize or flight.rig.spin() > allowed - 25
}
