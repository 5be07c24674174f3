// The color that a piece's tag and its note share.
import ../rules/flight { Flight }
import ../rules/forecast { Chance }
import ./shapes { ember, ice, mint }

pub fn color_of(chance: Chance, flight: Flight) -> Str {
  if flight.mouth().surrounds(chance.piece, flight.time) { return mint }
  if chance.spin > flight.rig.spin() { ember } else { ice }
}
