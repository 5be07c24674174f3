// The allowance for a release that's a blink early, as a player meets it.
import test_tabs { BrowserTab, css, wait }
import ./steps {
  Holder, catch_booster, color_round, hold_for, hue_of, let_go_with, load_and_spin, press_with,
  reading, start_flying,
}

with test_tabs

const holding_on = "Keep holding until a piece is wholly inside."
const slipped = "It slipped out. A piece has to be wholly inside."

test "a release that's a blink early catches the booster, at any frame rate and with any grip" {
  set_time_limit(3m)
  (rate, holder) = each(
    (10, Holder.space),
    (25, Holder.space),
    (50, Holder.space),
    (25, Holder.mouse),
    (25, Holder.finger),
  )
  tab = start_flying(orbit: "weather", rate: rate)
  press_with(tab, holder)
  wait(2800ms)
  let_go_with(tab, holder)
  wait(80ms)
  expect load_and_spin(tab) == "$0, 0 kg, 11.0 rpm" and reading(tab, "advice") == holding_on
  wait(40ms)
  expect load_and_spin(tab) == "$50, 380 kg, 6.1 rpm"
  expect reading(tab, "advice") == "Caught a spent booster."
}

test "a release that's much too early, on time or late closes the net at once" {
  set_time_limit(2m)
  (time, status, load) = each(
    (2760ms, slipped, "$0, 0 kg, 11.0 rpm"),
    (3040ms, "Caught a spent booster.", "$50, 380 kg, 6.1 rpm"),
    (3200ms, slipped, "$0, 0 kg, 11.0 rpm"),
  )
  tab = start_flying(orbit: "weather")
  hold_for(tab, time)
  expect reading(tab, "advice") == status and load_and_spin(tab) == load
}

test "a release that's exactly 0.1 s early catches the booster in The Graveyard" {
  set_time_limit(2m)
  tab = start_flying(orbit: "graveyard", rate: 10)
  hold_for(tab, 4s)
  expect reading(tab, "mass") == "0 kg"
  wait(100ms)
  expect load_and_spin(tab) == "$50, 380 kg, 4.8 rpm"
}

test "of two satellites, the net waits for the first alone, or for the second if the first is green" {
  set_time_limit(2m)
  (time, load) = each((3720ms, "$300, 65 kg, 12.7 rpm"), (3760ms, "$600, 130 kg, 7.7 rpm"))
  tab = start_flying(orbit: "weather")
  hold_for(tab, time)
  expect reading(tab, "mass") == "0 kg"
  wait(40ms)
  expect load_and_spin(tab) == load
}

// The color of the rim's outermost point at this time, for an empty rig in Weather Belt.
fn rim_color(tab: BrowserTab, time: Int, radius: F64) -> Str {
  hue_of(color_round(tab, 20.0 + radius, F64(time) * 11.0 / 60_000.0))
}

test "a net that's let go while it's opening is drawn still opening, until it closes on the piece" {
  set_time_limit(2m)
  tab = start_flying(orbit: "weather")
  wait(2720ms)
  hold_for(tab, 160ms)
  wait(40ms)
  expect rim_color(tab, 2920, 5.4) == "white" and reading(tab, "mass") == "0 kg"
  wait(40ms)
  expect reading(tab, "advice") == "Caught a spent booster."
}

test "a net that's held again meanwhile closes on time, and starts to open 0.3 s after that" {
  set_time_limit(2m)

  // Letting go at 3.16 s isn't a cinch, and at 3.20 s it is.
  (time, status) = each((240ms, "Caught a spent booster."), (280ms, "The net closed on nothing."))
  tab = start_flying(orbit: "weather")
  hold_for(tab, 2800ms)
  wait(40ms)
  tab.key_down("space")
  wait(80ms)
  expect load_and_spin(tab) == "$50, 380 kg, 6.1 rpm"
  wait(time)
  tab.key_up("space")
  expect reading(tab, "advice") == status
}

test "a second touch that's let go or interrupted meanwhile leaves one cinch, and the net shut" {
  set_time_limit(2m)
  tab = start_flying(orbit: "weather")
  hold_for(tab, 2800ms)
  wait(40ms)
  press_with(tab, :finger)
  wait(40ms)
  if each(true, false) { tab.finger_up() } else { tab.cancel_touch() }
  expect reading(tab, "mass") == "0 kg"

  // If the net had reopened, this tap would cinch it on a satellite or let one slip out.
  wait(1600ms)
  expect load_and_spin(tab) == "$50, 380 kg, 6.1 rpm"
  tab.press("space")
  expect reading(tab, "advice") == "The net closed on nothing."
}

// At 3.78 s, one satellite is green, and the net is waiting for another.
fn wait_for_a_pair() -> BrowserTab {
  tab = start_flying(orbit: "weather", rate: 50)
  hold_for(tab, 3760ms)
  wait(20ms)
  tab
}

test "pausing meanwhile cinches the net on what's green, and nothing more is caught after Resume" {
  set_time_limit(2m)
  tab = wait_for_a_pair()
  tab.press("escape")
  expect load_and_spin(tab) == "$300, 65 kg, 12.7 rpm"
  tab.click("Resume")
  wait(200ms)
  expect load_and_spin(tab) == "$300, 65 kg, 12.7 rpm"
}

test "R meanwhile starts a flight with a shut net and an empty load" {
  set_time_limit(2m)
  tab = wait_for_a_pair()
  tab.press("r")
  tab.set_frame_rate(10)
  for _ in 0..2 {
    expect reading(tab, "advice").starts_with("Hold Space") and reading(tab, "mass") == "0 kg"
    wait(4s)
  }
}

// At 4.32 s, the booster is in the load, and the net is waiting for a satellite.
fn wait_with_a_load() -> BrowserTab {
  tab = start_flying(orbit: "weather")
  catch_booster(tab)
  hold_for(tab, 1240ms)
  wait(40ms)
  tab
}

test "a loaded net waits for a piece too" {
  set_time_limit(2m)
  tab = wait_with_a_load()
  expect reading(tab, "mass") == "380 kg"
  wait(40ms)
  expect load_and_spin(tab) == "$350, 445 kg, 7.7 rpm"
}

test "a throw meanwhile cinches the net at once, and throws nothing" {
  set_time_limit(2m)
  tab = wait_with_a_load()
  match each(Aim.all) {
    :brake => tab.click("Brake")
    :spin_up => tab.press("up")
  }

  expect reading(tab, "advice") == slipped
  wait(400ms)
  expect load_and_spin(tab) == "$50, 380 kg, 6.1 rpm"
  expect reading(tab, "throws-left") == "3 throws left"
}

test "calling the ship meanwhile cinches the net at once, and pays for what's then in the load" {
  set_time_limit(2m)
  tab = wait_with_a_load()
  tab.click("Call the ship now")
  wait(3100ms)
  expect reading(tab, "pay") == "$50"
}

test "with an empty load, the keys still cinch the net, but a disabled button doesn't" {
  set_time_limit(3m)
  tab = wait_for_a_pair()
  box = tab.bounding_box(css("#brake"))
  key = each(some("down"), some("c"), none)
  if key is some(name) {
    tab.press(name)
  } else {
    tab.finger_down(css("main"), box.x + 20.0, box.y + 20.0)
  }

  wait(100ms)
  expect reading(tab, "value") == if key is none { "$600" } else { "$300" }
}
