import test_tabs { css, open_tab, wait }
import ./steps { Device, catch_booster, hold_for, load_and_spin, open_game, reading, start_flying }

with test_tabs

test "README.md's first flight goes as shown, early or late in each green glow" {
  set_time_limit(3m)

  // These are by a player's watch, which slow motion doesn't slow.
  (first_hold, second_hold) =
    each((2320ms, 3080ms), (2320ms, 4160ms), (3840ms, 2480ms), (3840ms, 3560ms))
  tab = open_game(:desktop)
  tab.set_frame_rate(25)
  tab.click("Launch into Parking Orbit")
  expect reading(tab, "spin") == "9.5 rpm" and reading(tab, "limit") == "Over the 8.0 rpm limit"

  hold_for(tab, first_hold)
  expect load_and_spin(tab) == "$120, 55 kg, 8.7 rpm"

  hold_for(tab, second_hold)
  expect load_and_spin(tab) == "$240, 110 kg, 7.7 rpm"
  expect reading(tab, "limit") == "Within the 8.0 rpm limit"

  tab.click("Call the ship now")
  wait(3200ms)
  expect reading(tab, "pay") == "$240" and tab.name_of(css(".outcome .stars")) == "1 of 3 stars"
}

test "the instruments, the report and the menu fit a phone, either way up" {
  set_time_limit(3m)
  (width, height) = each((320, 568), (360, 640), (844, 390))
  tab = start_flying(orbit: "weather", device: each(Device.all))
  tab.resize(width, height)
  catch_booster(tab)
  expect not tab.overflows_horizontally(css(".panel"))

  tab.click("Call the ship now")
  wait(3200ms)
  expect not tab.overflows_horizontally(css(".manifest"))
  buttons = tab.bounding_box(css(".choices"))
  expect buttons.y + buttons.height < F64(height)

  tab.click("All orbits")
  expect not tab.overflows_horizontally(css(".welcome"))
}

test "nothing that's pressed at random breaks the page" {
  set_time_limit(3m)
  tab = open_tab("/")
  tab.set_frame_rate(4)
  tab.run_random_steps(40)
}
