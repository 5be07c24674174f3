// The flight that's on the screen, and all that a player can do to it.
import ./rules/flight { Flight }

pub var flight = Flight(:parking, 3)

pub fn tick(elapsed: Size) { @flight.advance(elapsed) }
