// How the page writes its figures, and what it says during a flight.
import ./rules/flight { Cause, Flight, Shutting, Verdict }
import ./rules/orbits { Orbit, briefing }
import ./rules/vector { second }

const last_call = 15 * second

pub fn dollars(value: Int) -> Text { "${value.with_commas()}" }
pub fn kilograms(mass: Int) -> Text { "{mass.with_commas()} kg" }
pub fn tenths(spin: Int) -> Text { "{spin / 10}.{spin % 10}" }
pub fn rpm(spin: Int) -> Text { "{tenths(spin)} rpm" }

pub fn spin_change(from: Int, to: Int) -> Text {
  if to == from { return "±0" }
  if to > from { "▲{tenths(to - from)}" } else { "▼{tenths(from - to)}" }
}

pub fn countdown(time_left: Int) -> Text {
  seconds = time_left.ceil_div(second)
  "{seconds / 60}:{(seconds % 60).zero_pad(2)}"
}

pub fn is_urgent(flight: Flight) -> Bool {
  flight.ending is none and flight.time_left() <= last_call and flight.verdict() == :too_fast
}

pub const longest_advice = Orbit.all.map(orbit => "{briefing(orbit)}").max_by(text => text.size)

pub fn advice(flight: Flight, last_shutting: read Shutting?) -> Text {
  if flight.ending is some(ending) { return ship_says(ending.verdict) }

  is_beginning = flight.rig.load.pieces.is_empty()
  if is_beginning and not flight.inside().is_empty() { return "Let go!" }
  if is_urgent(flight) {
    remedy = if flight.would_slow(:brake) { "Press Brake" } else { "Catch heavy scrap to brake" }
    return "Too fast for the ship! {remedy}."
  }

  if last_shutting is some(shutting) { return describe(shutting.cause) }
  if not is_beginning { return briefing(flight.orbit) }
  if flight.net is :open(_) { return "Keep holding until a piece is wholly inside." }
  "Hold Space, or press and hold on the sky, to open the net."
}

fn describe(cause: Cause) -> Text {
  match cause {
    :throw(piece) => "Threw a {piece.kind.label.lower_ascii()}."
    :cinch([], []) => "The net closed on nothing."
    :cinch([], _) => "It slipped out. A piece has to be wholly inside."
    :cinch([piece], _) => "Caught a {piece.kind.label.lower_ascii()}."
    :cinch(caught, _) => "Caught {caught.size} pieces at once!"
  }
}

table ship_says(verdict: Verdict) -> Str {
  :taken    => "“Nice and steady. We have it.”"
  :too_fast => "“We can't grab that. Waving off!”"
  :empty    => "“Nothing for us? Next time, then.”"
}
