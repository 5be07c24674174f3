// Where the rig and the tags may go on each screen. Lengths are in pixels.
import page
import ./cockpit { covered_places, reserved_places }
import ./picture/areas { Area, Clearing }
import ./picture/camera { Room }
import ./picture/shapes { Point, point }
import ./picture/strip { strip_area, strip_top }

// A window that's less high than this is short. A media query can't read a constant, so the same
// number is in cockpit.css, menu.css, report.css and throws.css.
const short_window = 540.0

// These margins give the rig's usual room. They needn't be exact, since the camera moves the sweep
// out from under whatever is still in the way.

// An upright window has both panels across its top, and the status line starts under them.
const below_the_panels = 210.0

// A wide window has the status line at its top, and a gap between the sweep and the strip.
const below_the_status_line = 40.0
const well_above_the_strip = F64(strip_top + 18)

// A short window's sweep wants all of the height, so it leaves only the strip's lower half.
const strip_lower_half = 40.0

// The menu's words and buttons end this far from the left, and its shade fades out from there. In a
// narrow window, the pilot flies behind them, past a share of the width.
const menu_width = 500.0
const widest_menu_share = 0.6

// In an upright window, the pilot has this share of the height. menu.css leaves it free.
const upright_pilot_share = 0.4

// The sweep gets as much of its `room` as `for_rig` shows, and the tags stay in `for_tags`.
pub data Layout { room: Room, for_rig: Clearing, for_tags: Clearing }

// The pilot and its tags keep to the sky that the menu leaves.
pub fn menu_layout(size: Point) -> Layout {
  (from, to) = if is_upright(size) {
    (Point {}, point(size.x, size.y * upright_pilot_share))
  } else {
    (point(min(menu_width, size.x * widest_menu_share), 0.0), size)
  }

  sky = Area.around(from.x, from.y, to.x - from.x, to.y - from.y)
  clearing = Clearing { window: sky, instruments: [] }
  Layout { room: Room { top_left: from, bottom_right: to }, for_rig: clearing, for_tags: clearing }
}

pub fn flight_layout(size: Point) -> Layout {
  Layout {
    room: room_for_rig(size),
    for_rig: measure(size, reserved_places),
    for_tags: measure(size, covered_places),
  }
}

fn room_for_rig(size: Point) -> Room {
  (top, bottom) = if is_upright(size) {
    (below_the_panels, F64(strip_top))
  } else if size.y < short_window {
    (0.0, strip_lower_half)
  } else {
    (below_the_status_line, well_above_the_strip)
  }

  Room { top_left: point(0.0, top), bottom_right: size - point(0.0, bottom) }
}

// A square window counts as upright, as it does for the style sheets' `orientation: portrait`.
fn is_upright(size: Point) -> Bool { size.y >= size.x }

// The sky that's left by the strip, and by the elements that the selectors find.
fn measure(size: Point, selectors: [Str]) -> Clearing {
  whole = Area.around(0.0, 0.0, size.x, size.y)
  var instruments: List<Area> = [strip_area(whole)]
  for selector in selectors {
    box = page.rect(selector) else continue
    instruments.push(Area.around(box.x, box.y, box.width, box.height))
  }

  Clearing { window: whole, instruments }
}
