// The flight that's on the screen, and all that a player can do to it.
import ./rules/flight { Flight, Haul }
import ./rules/forecast { Forecast }

// How long a haul is remembered for, so that its effects can play out.
const afterglow = 2500

// The net stays open for as long as any of these is holding it.
pub type Grip = space_bar | pointer(id: Int)

pub var flight = Flight(:parking, 75)
pub var forecast = Forecast(@flight)
pub var hauls: List<Haul> = []
var grips = Set<Grip>()

pub fn tick(elapsed: Size) {
  is_slowed = @flight.orbit == :parking and not @flight.inside().is_empty()
  @flight.advance(if is_slowed { elapsed.ceil_div(3) } else { elapsed })
  @forecast.follow(@flight)
  time = @flight.time
  @hauls.retain(haul => time < haul.time + afterglow)
}

pub fn hold(grip: Grip) {
  @grips.add(grip)
  @flight.open_net()
}

pub fn release(grip: Grip) {
  if @grips.swap_remove(grip) and @grips.is_empty() { cinch() }
}

// A touch that the system interrupts wasn't meant as a cinch.
pub fn lose(grip: Grip) {
  if @grips.swap_remove(grip) and @grips.is_empty() { @flight.furl_net() }
}

pub fn hand_over() { @flight.hand_over() }

fn cinch() {
  if @flight.cinch() is some(haul) { @hauls.push(haul) }
}
