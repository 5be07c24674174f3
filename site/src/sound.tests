import test_tabs
import ./steps { start_flying }

test "the sound stays off after a reload, and M turns it back on" with test_tabs {
  tab = start_flying()
  tab.click("Mute")
  tab.reload()
  tab.click("Launch into Parking Orbit")
  expect tab.is_visible("Unmute")
  tab.press("m")
  expect tab.is_visible("Mute")
}
