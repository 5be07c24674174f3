import test_tabs { BrowserTab, css, role, wait }
import ./steps {
  Device, catch_booster, hold_for, reading, scrolls_through, shows_whole, start_flying,
  window_sizes,
}

with test_tabs

test "pausing stops the clock, and drops an open net without catching anything" {
  tab = start_flying()
  tab.key_down("space")
  wait(2600ms)
  expect reading(tab, "advice") == "Let go!"
  tab.press("escape")
  tab.key_repeat("space")
  tab.key_up("space")
  wait(2s)
  tab.click("Resume")
  expect tab.texts(role(:timer)) == ["0:43"] and reading(tab, "mass") == "0 kg"
  expect reading(tab, "advice").starts_with("Hold Space")
}

test "after the Pause button has been used, Space still works the net and not the button" {
  tab = start_flying()
  tab.click("Pause")
  tab.press("escape")
  hold_for(tab, 2600ms)
  expect reading(tab, "mass") == "55 kg" and not tab.is_visible("Resume")
}

test "Escape pauses while the Pause button's tip, which names that key, is showing" {
  tab = start_flying()
  tab.hover("Pause")
  wait(400ms)
  expect tab.is_visible(role(:tooltip))
  tab.press("escape")
  expect tab.is_visible("Resume")
}

test "leaving the tab pauses the flight" {
  tab = start_flying()
  tab.hide()
  tab.show()
  expect tab.is_visible("Paused in Parking Orbit")
  tab.click("All orbits")
  expect tab.is_visible("Launch into Parking Orbit")
}

test "C calls the ship once the load is slow enough, and R starts over" {
  tab = start_flying(orbit: "weather")
  tab.press("c")
  catch_booster(tab)
  tab.press("c")
  expect reading(tab, "advice") == "“Nice and steady. We have it.”"
  tab.press("r")
  expect tab.texts(role(:timer)) == ["1:00"] and reading(tab, "mass") == "0 kg"
}

test "a key that was let go during a pause doesn't keep the net from closing afterward" {
  tab = start_flying()
  tab.key_down("space")
  tab.click("Pause")
  tab.key_up("space")
  tab.click("Resume")
  tab.point_at(css("#stage"), 600.0, 300.0)
  tab.pointer_down()
  wait(2600ms)
  tab.pointer_up()
  expect reading(tab, "mass") == "55 kg"
}

test "the menu and the pause screen teach throwing" {
  lesson =
    "Brake ↓ or Spin up ↑ throws a piece back out to change your spin. You have three throws."
  tab = start_flying()
  tab.click("Pause")
  expect tab.is_visible(lesson)
  expect tab.is_visible("Throw a piece to brake") and tab.is_visible("Throw a piece to spin up")
  tab.click("All orbits")
  expect tab.is_visible(lesson)
}

test "the smallest upright phone has room for the lessons and the Resume button" {
  tab = start_flying()
  tab.resize(320, 568)
  tab.click("Pause")
  wait(400ms)
  (screen, buttons) = (tab.bounding_box(css("dialog")), tab.bounding_box(css(".choices")))
  expect buttons.y + buttons.height <= screen.y + screen.height
  expect tab.bounding_box(css(".lessons")).y >= screen.y
}

fn shows_how_to_go_on(tab: BrowserTab) -> Bool {
  shows_whole(tab, "dialog", ["h2", ".lessons li:first-child", ".choices"])
    and tab.is_focused("Resume")
}

test "on a phone, the pause screen opens on its heading, the first lesson and Resume" {
  set_time_limit(2m)
  (width, height) = each((844, 390), (568, 320), (320, 568))
  tab = start_flying(orbit: "weather", device: :touch_screen)
  tab.resize(width, height)
  tab.tap("Pause")
  wait(400ms)
  expect tab.is_visible("Paused in Weather Belt") and shows_how_to_go_on(tab)
  tab.press("enter")
  wait(1s)
  expect not tab.is_visible("Resume") and tab.texts(role(:timer)) == ["0:59"]
}

test "in any window, the pause screen opens on how to go on, and scrolling reaches the rest" {
  set_time_limit(5m)
  tab = start_flying(rate: 5, device: each(Device.all))
  for (width, height) in window_sizes() {
    tab.resize(width, height)
    tab.press("escape")
    wait(400ms)
    expect shows_how_to_go_on(tab) and not tab.overflows_horizontally(css("dialog"))
    expect scrolls_through(tab, "dialog", "li, p, h3, kbd", ".choices")
    tab.press("enter")
  }
}
