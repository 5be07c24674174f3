import test_tabs { css, open_tab, wait }
import ./steps { Device, catch_booster, start_flying }

with test_tabs

test "the instruments, the report and the menu fit a phone, either way up" {
  set_time_limit(3m)
  (width, height) = each((320, 568), (360, 640), (844, 390))
  tab = start_flying(orbit: "weather", device: each(Device.all))
  tab.resize(width, height)
  catch_booster(tab)
  expect not tab.overflows_horizontally(css(".panel"))

  tab.click("Call the ship now")
  wait(3200ms)
  expect not tab.overflows_horizontally(css(".manifest"))
  buttons = tab.bounding_box(css(".choices"))
  expect buttons.y + buttons.height < F64(height)

  tab.click("All orbits")
  expect not tab.overflows_horizontally(css(".welcome"))
}

test "nothing that's pressed at random breaks the page" {
  set_time_limit(3m)
  tab = open_tab("/")
  tab.set_frame_rate(4)
  tab.run_random_steps(40)
}
