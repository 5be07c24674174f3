import test_tabs { BrowserTab, TestColor, css, wait }
import ../steps { start_flying }

with test_tabs

// The strip has the present at 356 pixels, and 120 pixels to a second.
fn has_note(tab: BrowserTab, seconds_ahead: F64) -> Bool {
  tab.color_at(css("#stage"), 356.0 + 120.0 * seconds_ahead, 777.0).a == 255
}

test "the strip shows when the dish will be in the net, in blue because it will slow the spin" {
  tab = start_flying()
  wait(1s)
  expect [1.2, 1.4, 1.8, 2.0].map(ahead => has_note(tab, ahead)) == [false, true, true, false]
  expect tab.color_at(css("#stage"), 548.0, 777.0) == TestColor { r: 108, g: 199, b: 255, a: 255 }
}

// Whether a bar of this color runs along the strip from one time to the other, and no further.
fn shows_bar(tab: BrowserTab, color: TestColor, from_ahead: F64, until_ahead: F64) -> Bool {
  (left, right) = (356.0 + 120.0 * from_ahead, 356.0 + 120.0 * until_ahead)
  spots = [left - 1.5, left + 2.0, (left + right) / 2.0, right - 2.0, right + 1.5]
  List.filled_by(42, row => 737.0 + F64(row)).any(y => {
    spots.map(x => tab.color_at(css("#stage"), x, y) == color) == [false, true, true, true, false]
  })
}

test "two notes that overlap each show their own color, start and end" {
  set_time_limit(2m)
  tab = start_flying(orbit: "weather")
  tab.key_down("space")
  wait(3040ms)
  expect shows_bar(tab, TestColor { r: 255, g: 138, b: 92, a: 255 }, 3.74 - 3.04, 3.96 - 3.04)
  expect shows_bar(tab, TestColor { r: 108, g: 199, b: 255, a: 255 }, 3.80 - 3.04, 3.94 - 3.04)
}
