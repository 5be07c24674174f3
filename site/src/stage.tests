import math { tau }
import test_tabs { BrowserTab, TestColor, css, role, wait }
import ./cockpit { covered_places }
import ./layout { camera_in, clearing_in }
import ./picture/shapes { polar }
import ./picture/tag_drawing { tag_words }
import ./rules/forecast { Forecast }
import ./rules/orbits { Orbit }
import ./rules/replay { flown }
import ./rules/vector { Vector, nearest }
import ./steps {
  catch_booster, color_on_stage, color_round, hue_of, is_green, load_and_spin, open_game, reading,
  sample_picture, start_flying,
}

with test_tabs

test "the Earth is below, and space is above" {
  tab = start_flying()
  wait(100ms)
  expect tab.color_at(css("#sky"), 330.0, 565.0).b > 150
  expect tab.color_at(css("#sky"), 330.0, 5.0).b < 40
}

test "the net and the craft are drawn on opposite sides, and turn at 9.5 turns a minute" {
  tab = start_flying()
  wait(1600ms)
  expect color_round(tab, 20.0, 0.25).a > 150 and color_round(tab, 3.5, 0.75).a == 255
  expect color_round(tab, 20.5, 0.0).a == 0
}

test "the net is spread while it's held, and is green while a piece is inside" {
  tab = start_flying()
  tab.key_down("space")
  wait(1600ms)
  expect color_round(tab, 26.5, 0.25).a > 0 and color_round(tab, 27.7, 0.25).a == 0
  expect not is_green(color_round(tab, 26.5, 0.25))
  wait(1s)
  expect is_green(color_round(tab, 26.5, 0.41))
  tab.key_up("space")
  wait(560ms)
  expect color_round(tab, 26.5, 0.5).a == 0
}

// The strip has the present at 356 pixels, and 120 pixels to a second.
fn has_note(tab: BrowserTab, seconds_ahead: F64) -> Bool {
  tab.color_at(css("#stage"), 356.0 + 120.0 * seconds_ahead, 777.0).a == 255
}

test "the strip shows when the dish will be in the net, in blue because it will slow the spin" {
  tab = start_flying()
  wait(1s)
  expect [1.2, 1.4, 1.8, 2.0].map(ahead => has_note(tab, ahead)) == [false, true, true, false]
  expect tab.color_at(css("#stage"), 548.0, 777.0) == TestColor { r: 108, g: 199, b: 255, a: 255 }
}

test "in the first orbit, time slows while a piece is inside the net" {
  tab = start_flying()
  tab.key_down("space")

  // At full speed, the dish would have gone by now, and the next piece wouldn't have come.
  wait(3160ms)
  tab.key_up("space")
  expect tab.is_visible("Caught a radio dish.")
}

test "below ten frames a second, the game slows down instead of jumping ahead" {
  set_time_limit(2m)
  (rate, clock) = each((5, "0:55"), (10, "0:50"))
  tab = start_flying(orbit: "weather", rate: rate)
  wait(10_500ms)
  expect tab.texts(role(:timer)) == [clock]
}

test "reduced motion stills the picture behind the menu, but not a flight" {
  set_time_limit(3m)
  is_reduced = each(true, false)
  tab = open_game(:desktop)
  tab.set_reduced_motion(is_reduced)
  tab.set_frame_rate(25)
  wait(1s)
  first = sample_picture(tab)
  wait(5s)
  expect (sample_picture(tab) == first) == is_reduced and first.any(color => color.a > 0)

  tab.click(css(".orbit-weather"))
  catch_booster(tab)
  expect load_and_spin(tab) == "$50, 380 kg, 6.1 rpm"
}

test "the net stays open while the window changes size" {
  set_time_limit(2m)
  tab = start_flying(orbit: "weather")
  tab.key_down("space")
  wait(2s)
  tab.resize(390, 844)
  expect reading(tab, "advice") == "Keep holding until a piece is wholly inside."
  wait(1040ms)
  tab.key_up("space")
  expect load_and_spin(tab) == "$50, 380 kg, 6.1 rpm"
}

test "after a heavy catch, the craft is drawn further from the balance point, and the net nearer" {
  tab = start_flying(orbit: "weather")
  catch_booster(tab)
  wait(1600ms)

  // It has made 0.557 turns at 11 rpm and 0.164 at 6.14. The booster moved the balance point from
  // 3 m to 5.4 m along the tether, and the craft's body lies from 1.1 m in to 2.3 m out from there.
  expect color_round(tab, 6.35, 0.221) == TestColor { r: 238, g: 242, b: 248, a: 255 }
  expect color_round(tab, 16.0, 0.727).a > 150
}

// Whether a tag's gold figures are drawn anywhere along a line across the canvas.
fn has_price(tab: BrowserTab, from: F64, to: F64, y: F64) -> Bool {
  spots = List.filled_by(nearest(to - from), step => from + F64(step))
  spots.any(x => hue_of(tab.color_at(css("#stage"), x, y)) == "gold")
}

test "no tag is drawn behind the status line" {
  set_time_limit(2m)
  tab = start_flying(orbit: "weather")
  tab.key_down("space")
  wait(3040ms)
  expect reading(tab, "advice") == "Let go!"
  status = tab.bounding_box(css("#advice"))
  for y in [status.y + 7.0, status.y + 14.0, status.y + 21.0] {
    expect not has_price(tab, status.x, status.x + status.width, y)
  }
}

test "no tag covers the craft" {
  set_time_limit(2m)
  tab = start_flying(orbit: "storm")
  tab.key_down("space")
  wait(9s)

  // It has made 1.95 turns, and these are the two white sides of the craft's body.
  for turns in [0.397, 0.503] {
    expect color_round(tab, 3.7, turns) == TestColor { r: 238, g: 242, b: 248, a: 255 }
  }
}

// Whether the canvas has a tag with this color where one with these words belongs, with a line of
// that color from it to its own piece. It works out that place by replaying the flight's frames.
fn shows_tag(tab: BrowserTab, orbit: Orbit, until: Int, words: (Text, Text), hue: Str) -> Bool {
  (camera, clearing) = (camera_in(tab, Vector {}), clearing_in(tab, covered_places))
  var flight = flown(orbit, [], 0), tags = List<Tag>()
  while flight.time < until {
    _ = flight.play(40)
    outlook = Outlook(camera, clearing.window, flight, [], Forecast(flight).chances)
    tags = place_tags(outlook, clearing, tags)
  }

  tag = tags.first_where(it => tag_words(it.chance, flight) == words) else return false
  (middle, piece) = (tag.area().middle(), camera.show(tag.chance.piece.position(until)))
  step = point(piece.x.clamp(middle.x - 36.0, middle.x + 36.0), middle.y) - piece
  on_line = piece + polar(camera.pixels(tag.chance.piece.kind.radius) + 4.0, step.y.atan2(step.x))
  has_price(tab, middle.x - 40.0, middle.x - 5.0, middle.y)
    and hue_of(tab.color_at(css("#stage"), middle.x, middle.y - 10.0)) == hue
    and hue_of(color_on_stage(tab, on_line)) == hue
    and not tags.any(other => other.anchor.overlaps(tag.area()))
}

test "two satellites that overlap each have a tag that's joined to them in their own color" {
  set_time_limit(2m)
  tab = start_flying(orbit: "weather")
  tab.resize(1280, 800, pixel_ratio: 2.0)
  tab.key_down("space")
  wait(3040ms)
  expect shows_tag(tab, :weather, 3040, ("$300", "▲1.7"), "orange")
  expect shows_tag(tab, :weather, 3040, ("$300", "▼5.5"), "blue")
}

test "two pieces beside the craft each have a tag, on a phone too" {
  set_time_limit(2m)
  (width, height) = each((1280, 800), (390, 844))
  tab = start_flying(orbit: "storm")
  tab.resize(width, height, pixel_ratio: 2.0)
  tab.key_down("space")
  wait(9s)
  expect shows_tag(tab, :storm, 9000, ("$50", "▼5.6"), "blue")
  expect shows_tag(tab, :storm, 9000, ("$300", "▼5.0"), "blue")
}

// Whether a bar of this color runs along the strip from one time to the other, and no further.
fn shows_bar(tab: BrowserTab, color: TestColor, from_ahead: F64, until_ahead: F64) -> Bool {
  (left, right) = (356.0 + 120.0 * from_ahead, 356.0 + 120.0 * until_ahead)
  spots = [left - 1.5, left + 2.0, (left + right) / 2.0, right - 2.0, right + 1.5]
  List.filled_by(42, row => 737.0 + F64(row)).any(y => {
    spots.map(x => tab.color_at(css("#stage"), x, y) == color) == [false, true, true, true, false]
  })
}

test "two notes that overlap each show their own color, start and end" {
  set_time_limit(2m)
  tab = start_flying(orbit: "weather")
  tab.key_down("space")
  wait(3040ms)
  expect shows_bar(tab, TestColor { r: 255, g: 138, b: 92, a: 255 }, 3.74 - 3.04, 3.96 - 3.04)
  expect shows_bar(tab, TestColor { r: 108, g: 199, b: 255, a: 255 }, 3.80 - 3.04, 3.94 - 3.04)
}

test "the tag of a piece that's off the screen points to it with an arrow at the edge" {
  set_time_limit(2m)
  tab = start_flying(orbit: "weather")
  tab.resize(320, 592)
  wait(3040ms)
  flight = flown(:weather, [], 3040)
  tank = Forecast(flight).chances.first_where(it => it.piece.kind == :tank) else panic("no tank")
  place = camera_in(tab, Vector {}).show(tank.piece.position(3040))
  expect place.x > 335.0

  // A line alone would color two or three of these.
  spots = List.filled_by(
    24,
    step => point(320.0, place.y) + polar(9.0, tau * F64(step + 12) / 48.0 + 0.06),
  )
  expect spots.count(spot => hue_of(color_on_stage(tab, spot)) == "blue") >= 5
}
