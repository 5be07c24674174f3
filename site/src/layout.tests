import math { tau }
import test_tabs { BoundingBox, BrowserTab, css, wait }
import ./picture/camera { Camera }
import ./picture/shapes { polar }
import ./rules/replay { flown }
import ./rules/vector { Vector, nearest }
import ./steps {
  Device, balance_pixel, color_on_stage, let_go_at, pixels_a_meter, reading, start_flying,
  window_sizes,
}

with test_tabs

pub fn clearing_in(tab: BrowserTab, selectors: [Str]) -> Clearing {
  areas = tab.bounding_boxes(css("#stage, {selectors.join(", ")}"))
    .map(box => Area.around(box.x, box.y, box.width, box.height))
  Clearing { window: areas[0], instruments: areas[1..] + [strip_area(areas[0])] }
}

// The camera that the page should be using. `sees_rim` checks that it is.
pub fn camera_in(tab: BrowserTab, focus: Vector) -> Camera {
  stage = tab.bounding_box(css("#stage"))
  room = room_for_rig(point(stage.width, stage.height))
  Camera(focus, room, clearing_in(tab, reserved_places))
}

fn sees_rim(tab: BrowserTab, center: Point, radius: F64) -> Bool {
  spots = List.filled_by(8, step => center + polar(radius, F64(step) / 8.0 * tau))

  // The web inside the rim is fainter than this.
  spots.all(spot => color_on_stage(tab, spot).a > 128)
}

// Whether all of a circle is in the window, and clear of every instrument.
fn is_in_sight(tab: BrowserTab, center: Point, radius: F64) -> Bool {
  stage = tab.bounding_box(css("#stage"))
  width = min(stage.width - 16.0, 680.0)
  strip = BoundingBox {
    x: (stage.width - width) / 2.0,
    y: stage.height - 70.0,
    width,
    height: 56.0,
  }

  is_clear = (tab.bounding_boxes(css(".panel, .throws > *, #advice")) + [strip]).all(box => {
    x = center.x - center.x.clamp(box.x, box.x + box.width)
    y = center.y - center.y.clamp(box.y, box.y + box.height)
    x * x + y * y >= radius * radius
  })

  is_clear
    and radius <= center.x <= stage.width - radius
    and radius <= center.y <= stage.height - radius
}

test "the open net stays clear of the instruments for a whole turn" {
  set_time_limit(3m)
  (width, height) = each((900, 850), (1024, 768), (568, 320))
  tab = start_flying(orbit: "weather", device: each(Device.all))

  // On a phone the rim is under a point wide, so it takes a phone's finer pixels to read it.
  tab.resize(width, height, pixel_ratio: if height < 540 { 2.0 } else { 1.0 })
  tab.key_down("space")
  wait(4920ms)
  for time in 4920..10_500 by 200 {
    camera = camera_in(tab, Vector {})
    center = camera.show(flown(:weather, [], time).mouth().center)
    expect sees_rim(tab, center, camera.pixels(7200))

    // The knots on the rim stand out from it by 0.27 m.
    expect is_in_sight(tab, center, camera.pixels(7470))
    wait(200ms)
  }
}

test "the net's whole sweep is in sight in any window, whatever the load and the status line" {
  set_time_limit(5m)

  // These give the longest status line, and a list of all nine kinds.
  (orbit, cinches, status, rows) = each(
    ("crosstown", [1900], "Traffic runs both ways. Scrap that you meet head on brakes hardest.", 1),
    ("storm", List.filled_by(90, count => 750 * (count + 1)), "Too fast", 9),
  )
  tab = start_flying(orbit: orbit, device: each(Device.all))
  tab.set_frame_rate(10)
  let_go_at(tab, cinches)
  wait(3s)
  tab.press("escape")
  expect reading(tab, "advice").starts_with(status) and tab.count(css("#pieces li")) == rows
  for (width, height) in window_sizes() {
    tab.resize(width, height)
    camera = camera_in(tab, Vector {})

    // No rig sweeps further out than an empty one.
    expect is_in_sight(tab, camera.center, camera.pixels(27_470))
    expect camera.scale >= 4.0

    // The net and the tags keep off a panel's own box, so nothing may spill out of that.
    expect not tab.overflows_horizontally(css(".panel"))
  }
}

test "the rig keeps its size and place as the status line and the list of pieces change" {
  set_time_limit(3m)
  (width, height) = each((1280, 800), (900, 850), (569, 568), (568, 320), (320, 568))
  tab = start_flying(orbit: "weather", device: each(Device.all))
  tab.resize(width, height)
  first = camera_in(tab, Vector {})
  if width == 1280 {
    expect (first.center, first.scale) == (balance_pixel, pixels_a_meter)
  }

  tab.set_frame_rate(10)
  for time in [3040ms, 2100ms] {
    tab.key_down("space")
    wait(time)
    expect camera_in(tab, Vector {}) == first
    tab.key_up("space")
    expect camera_in(tab, Vector {}) == first
  }

  expect reading(tab, "mass") == "420 kg"
}

test "the style sheets agree with the code on which windows are short, and on the strip's top" {
  tab = start_flying()
  for height in [nearest(short_window) - 1, nearest(short_window)] {
    tab.resize(1280, height)
    is_short = F64(height) < short_window
    brake = tab.bounding_box(css("#brake"))
    expect tab.is_visible("The net is empty.") != is_short
    expect (brake.y + brake.height == F64(height - strip_top - 4)) == is_short
  }
}
