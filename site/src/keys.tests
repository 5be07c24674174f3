import test_tabs { css, role, wait }
import ./steps {
  Holder, catch_booster, hold_for, let_go_at, let_go_with, load_and_spin, make_frames_cheap,
  press_with, reading, sample_picture, start_flying,
}

with test_tabs

test "every shortcut works at the first press, even while a tip is showing" {
  set_time_limit(3m)
  command = each(commands)
  tab = start_flying(orbit: "weather")
  catch_booster(tab)
  if each(true, false) { tab.hover("Pause") } else { tab.focus("Mute") }
  wait(400ms)
  expect tab.is_visible(role(:tooltip))

  tab.press(command.keys)
  match command.id {
    :brake => expect reading(tab, "spin") == "1.9 rpm"
    :spin_up => expect reading(tab, "spin") == "14.2 rpm"
    :call_ship => expect reading(tab, "advice") == "“Nice and steady. We have it.”"
    :pause => expect tab.is_visible("Resume")
    :restart => expect reading(tab, "mass") == "0 kg"
    :mute => expect tab.is_visible("Unmute")
  }
}

test "Escape pauses while the Pause button's tip, which names that key, is showing" {
  tab = start_flying()
  tab.hover("Pause")
  wait(400ms)
  expect tab.is_visible(role(:tooltip))
  tab.press("escape")
  expect tab.is_visible("Resume")
}

test "C calls the ship once the load is slow enough, and R starts over" {
  tab = start_flying(orbit: "weather")
  tab.press("c")
  catch_booster(tab)
  tab.press("c")
  expect reading(tab, "advice") == "“Nice and steady. We have it.”"
  tab.press("r")
  expect tab.texts(role(:timer)) == ["1:00"] and reading(tab, "mass") == "0 kg"
}

test "R gives other junk in Uncharted, and the same junk again in a fixed orbit" {
  set_time_limit(2m)
  (orbit, is_the_same) = each(("uncharted", false), ("weather", true))
  tab = start_flying(orbit: orbit)
  wait(200ms)
  first = sample_picture(tab)
  tab.press("r")
  wait(200ms)
  expect (sample_picture(tab) == first) == is_the_same
}

test "Space that's held through R opens the new flight's net" {
  set_time_limit(2m)
  tab = start_flying(orbit: "weather")
  tab.key_down("space")
  wait(1s)
  tab.press("r")
  wait(3040ms)
  tab.key_up("space")
  expect load_and_spin(tab) == "$50, 380 kg, 6.1 rpm"
}

type Interlude = nothing | a_pause | the_ship

test "whatever is still held opens the net after R, whenever it was pressed" {
  set_time_limit(3m)
  (holder, interlude) = (each(Holder.all), each(Interlude.all))
  tab = start_flying(orbit: "weather")
  make_frames_cheap(tab)
  if interlude == :the_ship {
    catch_booster(tab)
    tab.press("c")
    expect reading(tab, "advice") == "“Nice and steady. We have it.”"
  }

  press_with(tab, holder)
  if interlude == :a_pause {
    tab.press("escape")
    tab.press("escape")
  }

  tab.press("r")
  expect reading(tab, "advice") == "Keep holding until a piece is wholly inside."
  wait(3040ms)
  let_go_with(tab, holder)
  expect reading(tab, "mass") == "380 kg"
}

test "R leaves the net shut if the hold ended during a pause" {
  set_time_limit(2m)
  holder = each(Holder.all)
  tab = start_flying(orbit: "weather")
  make_frames_cheap(tab)
  press_with(tab, holder)
  tab.press("escape")
  let_go_with(tab, holder)
  tab.click("Resume")
  tab.press("r")
  expect reading(tab, "advice").starts_with("Hold Space")
}

test "R leaves the net shut after the tab was left, where a key may have been let go" {
  tab = start_flying(orbit: "weather")
  make_frames_cheap(tab)
  tab.key_down("space")
  tab.hide()
  tab.show()
  tab.click("Resume")
  tab.press("r")
  expect reading(tab, "advice").starts_with("Hold Space")
}

test "only R keeps a hold, and the Start over button doesn't" {
  tab = start_flying(orbit: "weather")
  make_frames_cheap(tab)
  tab.key_down("space")
  tab.press("escape")
  tab.click("Start over")
  expect reading(tab, "advice").starts_with("Hold Space")
}

// What the page shows before and after a key is pressed on a button of the pause screen or the
// report. Space has been down since the flight, and is let go first.
fn screens_around(key: Str, interlude: Interlude, button: Str) -> (Text, Text) {
  tab = start_flying(orbit: "weather")
  make_frames_cheap(tab)
  let_go_at(tab, [3040, 5120])
  tab.press(if interlude == :a_pause { "escape" } else { "c" })
  wait(3200ms)
  tab.focus(button)
  before = tab.screen()
  tab.key_repeat("space")
  tab.key_up("space")
  expect tab.screen() == before

  tab.key_down(key)
  tab.key_repeat(key)
  tab.key_up(key)
  after = tab.screen()
  tab.store(:local, "records", none)
  tab.close()
  (before, after)
}

test "on any button of a dialog, a fresh Space does what Enter does, and a held one does nothing" {
  set_time_limit(5m)
  (interlude, button) = each(
    (Interlude.a_pause, "All orbits"),
    (Interlude.a_pause, "Start over"),
    (Interlude.a_pause, "Resume"),
    (Interlude.the_ship, "All orbits"),
    (Interlude.the_ship, "Fly again"),
    (Interlude.the_ship, "Piece"),
    (Interlude.the_ship, "Mass"),
    (Interlude.the_ship, "Value"),
  )
  (before, after) = screens_around("enter", interlude, role(:button, button))
  expect after != before
  expect screens_around("space", interlude, role(:button, button)) == (before, after)
}

test "the shortcuts do nothing on the pause screen or in the report" {
  set_time_limit(2m)
  tab = start_flying(orbit: "weather")
  make_frames_cheap(tab)
  catch_booster(tab)
  wait(400ms)
  tab.press(each("escape", "c"))
  wait(3200ms)
  before = tab.screen()
  for key in ["down", "up", "c", "r", "m"] { tab.press(key) }
  expect tab.is_visible("All orbits") and tab.screen() == before
}

test "a fresh Space flies again, but not one that was down when the report came up" {
  set_time_limit(2m)
  was_held = each(false, true)
  tab = start_flying(orbit: "weather")
  catch_booster(tab)
  tab.press("c")
  if was_held { tab.key_down("space") }
  wait(3200ms)
  if was_held {
    tab.key_repeat("space")
    tab.key_up("space")
  }

  expect tab.is_focused("Fly again")
  tab.press("space")
  expect not tab.is_visible("Fly again") and load_and_spin(tab) == "$0, 0 kg, 11.0 rpm"
  expect reading(tab, "advice").starts_with("Hold Space")
}

test "after the Pause button has been used, Space still works the net and not the button" {
  tab = start_flying()
  tab.click("Pause")
  tab.press("escape")
  hold_for(tab, 2600ms)
  expect reading(tab, "mass") == "55 kg" and not tab.is_visible("Resume")
}

test "a key that was let go during a pause doesn't keep the net from closing afterward" {
  tab = start_flying()
  tab.key_down("space")
  tab.click("Pause")
  tab.key_up("space")
  tab.click("Resume")
  tab.point_at(css("#stage"), 600.0, 300.0)
  tab.pointer_down()
  wait(2600ms)
  tab.pointer_up()
  expect reading(tab, "mass") == "55 kg"
}
