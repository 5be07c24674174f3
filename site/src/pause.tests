import test_tabs { BrowserTab, css, role, wait }
import ./steps { Device, reading, scrolls_through, shows_whole, start_flying, window_sizes }

with test_tabs

test "pausing stops the clock, and drops an open net without catching anything" {
  tab = start_flying()
  tab.key_down("space")
  wait(2600ms)
  expect reading(tab, "advice") == "Let go!"
  tab.press("escape")
  tab.key_repeat("space")
  tab.key_up("space")
  wait(2s)
  tab.click("Resume")
  expect tab.texts(role(:timer)) == ["0:43"] and reading(tab, "mass") == "0 kg"
  expect reading(tab, "advice").starts_with("Hold Space")
}

test "leaving the tab pauses the flight" {
  tab = start_flying()
  tab.hide()
  tab.show()
  expect tab.is_visible("Paused in Parking Orbit")
  tab.click("All orbits")
  expect tab.is_visible("Launch into Parking Orbit")
}

test "the menu and the pause screen teach throwing" {
  lesson =
    "Brake ↓ or Spin up ↑ throws a piece back out to change your spin. You have three throws."
  tab = start_flying()
  tab.click("Pause")
  expect tab.is_visible(lesson)
  expect tab.is_visible("Throw a piece to brake") and tab.is_visible("Throw a piece to spin up")
  tab.click("All orbits")
  expect tab.is_visible(lesson)
}

fn shows_how_to_go_on(tab: BrowserTab) -> Bool {
  shows_whole(tab, "dialog", ["h2", ".lessons li:first-child", ".choices"])
    and tab.is_focused("Resume")
}

test "on a phone, the pause screen opens on its heading, the first lesson and Resume" {
  set_time_limit(2m)
  (width, height) = each((844, 390), (568, 320), (320, 568))
  tab = start_flying(orbit: "weather", device: :touch_screen)
  tab.resize(width, height)
  tab.tap("Pause")
  wait(400ms)
  expect tab.is_visible("Paused in Weather Belt") and shows_how_to_go_on(tab)
  tab.press("enter")
  wait(1s)
  expect not tab.is_visible("Resume") and tab.texts(role(:timer)) == ["0:59"]
}

test "in any window, the pause screen opens on how to go on, and scrolling reaches the rest" {
  set_time_limit(5m)
  tab = start_flying(rate: 5, device: each(Device.all))
  for (width, height) in window_sizes() {
    tab.resize(width, height)
    tab.press("escape")
    wait(400ms)
    expect shows_how_to_go_on(tab) and not tab.overflows_horizontally(css("dialog"))
    expect scrolls_through(tab, "dialog", "li, p, h3, kbd", ".choices")
    tab.press("enter")
  }
}
