// In the first orbit, a radio dish is inside the open net from 2.3 to 2.9 seconds.
import test_tabs { BrowserTab, becomes_true, css, role, wait }
import ./steps {
  catch_booster, hold_for, load_and_spin, press_with, reading, start_flying, tap_second_finger,
}

with test_tabs

const sky = css("#stage")

test "the mouse works the net, even if it's let go over a button" {
  tab = start_flying()
  tab.point_at(sky, 600.0, 300.0)
  tab.pointer_down()
  wait(2600ms)
  tab.point_at(sky, 1140.0, 140.0)
  tab.pointer_up()
  expect reading(tab, "mass") == "55 kg"
}

test "the net stays open until the last finger or key lets go" {
  tab = start_flying()
  tab.finger_down(sky, 500.0, 300.0)
  tab.finger_down(sky, 700.0, 300.0, finger: 2)
  wait(1s)
  tab.finger_up()
  tab.press("space")
  wait(1600ms)
  expect reading(tab, "advice") == "Let go!"
  tab.finger_up(finger: 2)
  expect reading(tab, "mass") == "55 kg"
}

test "an interrupted touch lets the net go slack, and catches nothing" {
  tab = start_flying()
  tab.finger_down(sky, 500.0, 300.0)
  wait(2600ms)
  tab.cancel_touch()
  expect reading(tab, "mass") == "0 kg" and reading(tab, "advice").starts_with("Hold Space")
}

test "a press on the disabled Call the ship now works the net, as the sky does" {
  set_time_limit(2m)
  is_finger = each(true, false)
  tab = start_flying(orbit: "weather")
  expect tab.is_disabled("Call the ship now")
  box = tab.bounding_box("Call the ship now")
  if is_finger {
    tab.finger_down(sky, box.x + 20.0, box.y + 20.0)
  } else {
    tab.point_at(sky, box.x + 20.0, box.y + 20.0)
    tab.pointer_down()
  }

  wait(3040ms)
  if is_finger { tab.finger_up() } else { tab.pointer_up() }
  expect reading(tab, "advice") == "Caught a spent booster."
}

test "a second finger calls the ship, and lifting the first then catches nothing" {
  set_time_limit(2m)
  tab = start_flying(orbit: "weather", device: :touch_screen)
  catch_booster(tab)
  wait(400ms)
  press_with(tab, :finger)
  wait(1s)
  tap_second_finger(tab, "Call the ship now")
  tab.finger_up()
  expect load_and_spin(tab) == "$50, 380 kg, 6.1 rpm"
  wait(3100ms)
  expect tab.is_visible("Load delivered") and reading(tab, "pay") == "$50"
}

test "a second finger pauses, and lifting the first neither catches nor resumes" {
  set_time_limit(2m)
  tab = start_flying(orbit: "weather", device: :touch_screen)
  press_with(tab, :finger)
  wait(3040ms)
  tap_second_finger(tab, "Pause")
  tab.finger_up()
  wait(2s)
  expect tab.is_visible("Paused in Weather Belt") and tab.texts(role(:timer)) == ["0:57"]
  expect load_and_spin(tab) == "$0, 0 kg, 11.0 rpm"
}

test "a second finger mutes, and the first goes on holding the net" {
  set_time_limit(2m)
  tab = start_flying(orbit: "weather", device: :touch_screen)
  press_with(tab, :finger)
  wait(2s)
  tap_second_finger(tab, "Mute")
  wait(1040ms)
  tab.finger_up()
  expect tab.is_visible("Unmute") and load_and_spin(tab) == "$50, 380 kg, 6.1 rpm"
}

type Presser = its_key | second_finger | lone_finger

// The booster is in the load, and the cooldown is over. A second later, an open net has a satellite
// in it.
fn start_on_a_sideways_phone() -> BrowserTab {
  tab = start_flying(orbit: "weather", device: :touch_screen)

  // In this window, the pause screen comes up under the Pause button.
  tab.resize(568, 320)
  catch_booster(tab)
  wait(400ms)
  tab
}

// What the page shows after a button is used during a hold, and after that hold has ended.
fn outcome_of(button: Str, key: Str, presser: Presser) -> List<Text> {
  tab = start_on_a_sideways_phone()
  is_touching = presser == :second_finger
  if is_touching { tab.finger_down(sky, 280.0, 280.0) } else { tab.key_down("space") }
  wait(1s)
  match presser {
    :its_key => tab.press(key)
    :second_finger => tap_second_finger(tab, button)
    :lone_finger => tab.tap(button)
  }

  wait(400ms)
  during = tab.screen()
  if is_touching { tab.finger_up() } else { tab.key_up("space") }
  wait(400ms)
  after = tab.screen()

  // The next tab mustn't find this one's record, or its sound off.
  for name in tab.stored_keys(:local) { tab.store(:local, name, none) }
  tab.close()
  [during, after]
}

test "during a hold, a tap on any of the flight's buttons does just what its key does" {
  set_time_limit(4m)
  (button, key) = each(
    ("Call the ship now", "c"),
    ("Pause", "escape"),
    ("Mute", "m"),
    ("Brake", "down"),
    ("Spin up", "up"),
  )
  by_key = outcome_of(button, key, :its_key)
  expect outcome_of(button, key, :second_finger) == by_key
  expect outcome_of(button, key, :lone_finger) == by_key
}

test "a finger that's left down doesn't keep a second from the other screens' buttons" {
  set_time_limit(2m)
  tab = start_on_a_sideways_phone()
  tab.finger_down(sky, 280.0, 280.0)
  for (button, then) in [
    ("Pause", "Resume"),
    ("Resume", "Pause"),
    ("Call the ship now", "Fly again"),
    ("Fly again", "1:00"),
    ("Pause", "All orbits"),
    ("All orbits", "Launch into Parking Orbit"),
    ("Launch into Parking Orbit", "0:45"),
  ] {
    tap_second_finger(tab, button)
    expect becomes_true(4s, () => tab.is_visible(then))
    wait(600ms)
  }
}

test "a tap counts once, even if the other finger comes or goes during it" {
  set_time_limit(2m)
  tab = start_flying(device: :touch_screen)
  if each(true, false) {
    tab.finger_down("Mute", 16.0, 16.0, finger: 2)
    tab.finger_down(sky, 280.0, 400.0)
  } else {
    tab.finger_down(sky, 280.0, 400.0)
    tab.finger_down("Mute", 16.0, 16.0, finger: 2)
  }

  if each(true, false) { tab.finger_up() }
  tab.finger_up(finger: 2)
  expect tab.is_visible("Unmute")
}

test "a second finger presses nothing if it slides off its button, slides onto one or is interrupted" {
  set_time_limit(2m)
  tab = start_flying(device: :touch_screen)
  tab.finger_down(sky, 280.0, 400.0)
  for start in ["Mute", sky] {
    tab.finger_down(start, 10.0, 10.0, finger: 2)
    tab.finger_move("Pause", 16.0, 16.0, finger: 2)
    tab.finger_up(finger: 2)
  }

  tab.finger_down("Mute", 16.0, 16.0, finger: 2)
  tab.cancel_touch()
  expect tab.is_visible("Mute") and not tab.is_visible("Resume")
}

test "a second finger that wobbles or rests on a button uses it once, and the net stays held" {
  set_time_limit(2m)
  tab = start_flying(orbit: "weather", device: :touch_screen)
  tab.finger_down(sky, 280.0, 400.0)
  tab.finger_down("Mute", 8.0, 8.0, finger: 2)
  tab.finger_move("Mute", 32.0, 32.0, finger: 2)
  wait(3040ms)
  tab.finger_up(finger: 2)
  expect tab.is_visible("Unmute") and reading(tab, "advice") == "Let go!"

  tab.finger_up()
  hold_for(tab, 2080ms)
  wait(400ms)
  tab.finger_down(sky, 280.0, 400.0)
  tab.finger_down("Brake", 16.0, 16.0, finger: 2)
  wait(800ms)
  expect tab.is_enabled("Brake")
  tab.finger_up(finger: 2)
  expect reading(tab, "throws-left") == "2 throws left"
}

test "a finger that came down on the sky presses no button that has come up under it" {
  set_time_limit(3m)
  (key, button) = each(("escape", "All orbits"), ("escape", "Resume"), ("c", "Fly again"))

  // One tab finds where the button will be.
  scout = start_on_a_sideways_phone()
  scout.press(key)
  wait(3200ms)
  box = scout.bounding_box(button)
  scout.close()

  tab = start_on_a_sideways_phone()
  tab.finger_down(sky, box.x + box.width - 10.0, box.y + box.height - 10.0)
  tab.press(key)
  wait(3200ms)
  tab.finger_up()
  expect tab.is_visible(button)
}
