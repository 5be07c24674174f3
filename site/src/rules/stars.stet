// How the Load panel marks each of an orbit's goals.
import ./flight { Flight }

// A goal is `too_fast` if the load is worth that much, but the ship wouldn't take it.
pub type Star = unlit | too_fast | gold

pub fn star_for(flight: Flight, goal: Int) -> Star {
  claim (result == :unlit) == (flight.rig.load.value < goal)

  // The gold stars are just those that the ship's pay would earn, if it came now or when it did.
  spec pay = if flight.verdict() == :taken { flight.rig.load.value } else { 0 }
  claim if goal > 0 { (result == :gold) == (pay >= goal) }
  claim if goal > 0 and flight.ending is not none { (result == :gold) == (flight.pay() >= goal) }

  if flight.rig.load.value < goal { return :unlit }
  if flight.is_too_fast() { :too_fast } else { :gold }
}
