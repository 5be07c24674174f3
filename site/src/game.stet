// The flight that's on the screen, and all that a player can do to it.
import storage
import ./rules/flight { Flight, Shutting }
import ./rules/forecast { Forecast }
import ./rules/orbits { Orbit, seed_of }
import ./rules/pilot { next_move }
import ./rules/records { Records }
import ./rules/rig { Aim }
import ./rules/slow_motion { slowed_time }
import ./rules/vector { second }
import ./sound

// How long a cinch or a throw is remembered for, so that its effects can play out.
const afterglow = 2500

// How long the ship has to take the load or leave it, before its report comes up.
const docking_time = 3000

pub type Screen = menu | flying | paused

// What a player can hold the net with.
pub type Grip = space_bar | pointer(id: Int)

pub var screen = Screen.menu
pub var flight = Flight(:crosstown, 7)
pub var forecast = Forecast(@flight)
pub var shuttings: List<Shutting> = []

// The net stays open for as long as any of these has hold of it.
var holding_net = Set<Grip>()

// All that's down, even if it lost the net to a pause, or came too late to take hold of it.
var still_down = Set<Grip>()

live is_in_control = @screen == :flying and @flight.ending is none
pub live can_throw = @is_in_control and @flight.can_throw()

pub live records = storage.slot("records", Records {})
pub var is_new_record = false

pub live is_report_due =
  @flight.ending is some(ending) and @flight.time >= ending.time + docking_time

pub fn launch(orbit: Orbit) {
  begin(Flight(orbit, seed_of(orbit) else any_seed()))
  @screen = :flying
}

// Whatever is still down takes hold of the new flight's net.
pub fn restart() {
  launch(@flight.orbit)
  for grip in copy @still_down { take_hold(grip) }
}

pub fn show_menu() {
  begin(Flight(:crosstown, any_seed()))
  @screen = :menu
}

fn any_seed() -> Int { Random.below(1_000_000_000) }

fn begin(take next: Flight) {
  @flight = next
  @forecast = Forecast(@flight)
  @shuttings = []
  @is_new_record = false
  @holding_net = Set<Grip>()
}

pub fn pause() {
  if not @is_in_control { return }
  cut_allowance_short()
  @screen = :paused
  @holding_net = Set<Grip>()
  @flight.furl_net()
}

// Nobody wants to lose a flight while they're in another window, and a key that's let go there is
// never reported.
pub fn look_away() {
  pause()
  @still_down = Set<Grip>()
}

pub fn resume() { @screen = :flying }

pub fn tick(now: Int, elapsed: Size) {
  if @screen == :paused { return }
  before = copy @flight
  is_slowed = @flight.orbit == :parking and not @flight.inside().is_empty()
  follow_cinch(@flight.play(if is_slowed { slowed_time(now - elapsed, now) } else { elapsed }))
  @forecast.follow(@flight)
  @shuttings.retain(it => before.time < it.time + afterglow)
  if @screen == :menu {
    let_pilot_fly()
  } else if before.ending is none {
    save_record()
    play_changes(before, @flight)
  }
}

fn play_changes(before: Flight, now: Flight) {
  if now.ending is some(ending) { return sound.verdict(ending.verdict) }

  quarter_turns = now.rig.quarter_turns(now.time)
  if quarter_turns != before.rig.quarter_turns(before.time) {
    sound.beat(quarter_turns, now.verdict() == :too_fast)
  }

  if now.inside().size > before.inside().size { sound.piece_inside() }
  if now.time_left() <= 5 * second and now.time / second != before.time / second {
    sound.countdown()
  }
}

fn let_pilot_fly() {
  if @flight.ending is not none { show_menu() }
  match next_move(@flight, @forecast) {
    :wait => return
    :open => @flight.open_net()
    :cinch => follow_cinch(@flight.cinch())
  }
}

pub fn press(grip: Grip) {
  @still_down.add(grip)
  take_hold(grip)
}

// A key that repeats is down, even if it went down in another window. It takes no new hold.
pub fn note_still_down(grip: Grip) { @still_down.add(grip) }

pub fn release(grip: Grip) {
  if lift(grip) { follow_cinch(@flight.let_go()) }
}

// A touch that the system interrupts wasn't meant as a cinch.
pub fn lose(grip: Grip) {
  if lift(grip) { @flight.furl_net() }
}

fn take_hold(grip: Grip) {
  if not @is_in_control { return }
  if @holding_net.is_empty() { sound.opening() }
  @holding_net.add(grip)
  @flight.open_net()
}

// Returns whether that was the last grip on the net.
fn lift(grip: Grip) -> Bool {
  _ = @still_down.swap_remove(grip)
  @holding_net.swap_remove(grip) and @holding_net.is_empty()
}

pub fn throw(aim: Aim) {
  if not @is_in_control { return }
  cut_allowance_short()
  thrown = @flight.throw(aim) else return
  sound.throw(aim)
  note_shutting(thrown)
}

pub fn call_ship() {
  cut_allowance_short()
  if not @flight.can_call_ship() { return }
  @flight.call_ship()
  sound.verdict(:taken)
  save_record()
}

fn save_record() {
  (orbit, pay) = (@flight.orbit, @flight.pay())
  if pay <= @records.value.best(orbit) { return }
  @is_new_record = true
  @records.change(it => it.note(orbit, pay))
}

// Cinches a net that's waiting for a piece.
fn cut_allowance_short() {
  if @flight.closes_at is none { return }
  follow_cinch(@flight.cinch())

  // No frame does this during a pause, and what was caught mustn't keep its tag.
  @forecast.follow(@flight)
}

fn follow_cinch(outcome: Shutting?) {
  cinch = outcome else return
  if @screen == :flying { sound.cinch(cinch) }
  note_shutting(cinch)
}

// Whatever has hold of the net keeps it, and opens it again after the cooldown.
fn note_shutting(shutting: Shutting) {
  @shuttings.push(shutting)
  if not @holding_net.is_empty() { @flight.open_net() }
}
