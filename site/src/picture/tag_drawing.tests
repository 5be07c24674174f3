import math { tau }
import test_tabs { BrowserTab, TestColor, css, wait }
import ../cockpit { covered_places }
import ../layout { camera_in, clearing_in }
import ../rules/forecast { Forecast }
import ../rules/orbits { Orbit }
import ../rules/replay { flown }
import ../rules/vector { nearest }
import ../steps { color_on_stage, color_round, hue_of, reading, start_flying }
import ./outlook { Outlook }
import ./shapes { ember }
import ./tags { place_tags }

test "the first satellite in Crosstown is tagged with its value, and the rise from 12.0 to 16.1 rpm" {
  crosstown = Flight(:crosstown, 1)
  chance = Forecast(crosstown).chances[0]
  expect tag_words(chance, crosstown) == ("$500", "▲4.1")
  expect color_of(chance, crosstown) == ember
}

// Whether a tag's gold figures are drawn anywhere along a line across the canvas.
fn has_price(tab: BrowserTab, from: F64, to: F64, y: F64) -> Bool {
  spots = List.filled_by(nearest(to - from), step => from + F64(step))
  spots.any(x => hue_of(tab.color_at(css("#stage"), x, y)) == "gold")
}

test "no tag is drawn behind the status line" with test_tabs {
  set_time_limit(2m)
  tab = start_flying(orbit: "weather")
  tab.key_down("space")
  wait(3040ms)
  expect reading(tab, "advice") == "Let go!"
  status = tab.bounding_box(css("#advice"))
  for y in [status.y + 7.0, status.y + 14.0, status.y + 21.0] {
    expect not has_price(tab, status.x, status.x + status.width, y)
  }
}

test "no tag covers the craft" with test_tabs {
  set_time_limit(2m)
  tab = start_flying(orbit: "storm")
  tab.key_down("space")
  wait(9s)

  // It has made 1.95 turns, and these are the two white sides of the craft's body.
  for turns in [0.397, 0.503] {
    expect color_round(tab, 3.7, turns) == TestColor { r: 238, g: 242, b: 248, a: 255 }
  }
}

// Whether the canvas has a tag with this color where one with these words belongs, with a line of
// that color from it to its own piece. It works out that place by replaying the flight's frames.
fn shows_tag(tab: BrowserTab, orbit: Orbit, until: Int, words: (Text, Text), hue: Str) -> Bool {
  (camera, clearing) = (camera_in(tab, Vector {}), clearing_in(tab, covered_places))
  var flight = flown(orbit, [], 0), tags = List<Tag>()
  while flight.time < until {
    _ = flight.play(40)
    outlook = Outlook(camera, clearing.window, flight, [], Forecast(flight).chances)
    tags = place_tags(outlook, clearing, tags)
  }

  tag = tags.first_where(it => tag_words(it.chance, flight) == words) else return false
  (middle, piece) = (tag.area().middle(), camera.show(tag.chance.piece.position(until)))
  step = point(piece.x.clamp(middle.x - 36.0, middle.x + 36.0), middle.y) - piece
  on_line = piece + polar(camera.pixels(tag.chance.piece.kind.radius) + 4.0, step.y.atan2(step.x))
  has_price(tab, middle.x - 40.0, middle.x - 5.0, middle.y)
    and hue_of(tab.color_at(css("#stage"), middle.x, middle.y - 10.0)) == hue
    and hue_of(color_on_stage(tab, on_line)) == hue
    and not tags.any(other => other.anchor.overlaps(tag.area()))
}

test "two satellites that overlap each have a tag that's joined to them in their own color"
    with test_tabs {
  set_time_limit(2m)
  tab = start_flying(orbit: "weather")
  tab.resize(1280, 800, pixel_ratio: 2.0)
  tab.key_down("space")
  wait(3040ms)
  expect shows_tag(tab, :weather, 3040, ("$300", "▲1.7"), "orange")
  expect shows_tag(tab, :weather, 3040, ("$300", "▼5.5"), "blue")
}

test "two pieces beside the craft each have a tag, on a phone too" with test_tabs {
  set_time_limit(2m)
  (width, height) = each((1280, 800), (390, 844))
  tab = start_flying(orbit: "storm")
  tab.resize(width, height, pixel_ratio: 2.0)
  tab.key_down("space")
  wait(9s)
  expect shows_tag(tab, :storm, 9000, ("$50", "▼5.6"), "blue")
  expect shows_tag(tab, :storm, 9000, ("$300", "▼5.0"), "blue")
}

test "the tag of a piece that's off the screen points to it with an arrow at the edge"
    with test_tabs {
  set_time_limit(2m)
  tab = start_flying(orbit: "weather")
  tab.resize(320, 592)
  wait(3040ms)
  flight = flown(:weather, [], 3040)
  tank = Forecast(flight).chances.first_where(it => it.piece.kind == :tank) else panic("no tank")
  place = camera_in(tab, Vector {}).show(tank.piece.position(3040))
  expect place.x > 335.0

  // A line alone would color two or three of these.
  spots = List.filled_by(
    24,
    step => point(320.0, place.y) + polar(9.0, tau * F64(step + 12) / 48.0 + 0.06),
  )
  expect spots.count(spot => hue_of(color_on_stage(tab, spot)) == "blue") >= 5
}
