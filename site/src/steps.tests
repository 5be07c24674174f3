// Steps that the page tests share.
import math { tau }
import test_tabs { BoundingBox, BrowserTab, TestColor, css, open_blank_tab, wait }
import ./picture/shapes { Point, point, polar }

// Stet's look makes text, buttons and rows larger on a touch screen.
pub type Device = desktop | touch_screen

pub fn open_game(device: Device, width: Int = 1280, height: Int = 800) -> BrowserTab {
  tab = open_blank_tab()
  if device == :touch_screen { tab.add_touch_screen() }
  tab.resize(width, height)
  tab.visit("/")
  tab
}

pub fn start_flying(
  orbit: Str = "parking",
  rate: Int = 25,
  device: Device = :desktop,
) -> BrowserTab {
  tab = open_game(device)
  tab.set_frame_rate(rate)
  tab.click(css(".orbit-{orbit}"))
  tab
}

// A browser has to draw every frame of a wait, so a long one is much quicker with a small canvas.
// Ten frames a second is the fewest at which the game keeps its speed.
pub fn make_frames_cheap(tab: BrowserTab) {
  tab.resize(390, 700)
  tab.set_frame_rate(10)
}

// A box that has been scrolled to may stop up to half a pixel short.
pub fn is_within(inner: BoundingBox, outer: BoundingBox) -> Bool {
  outer.x - 0.5 <= inner.x
    and inner.x + inner.width <= outer.x + outer.width + 0.5
    and outer.y - 0.5 <= inner.y
    and inner.y + inner.height <= outer.y + outer.height + 0.5
}

// Whether these parts of a screen are all wholly in view, with none over another.
pub fn shows_whole(tab: BrowserTab, screen: Str, parts: [Str]) -> Bool {
  frame = tab.bounding_box(css(screen))
  boxes = parts.map(part => tab.bounding_box(css("{screen} {part}")))
  is_within(frame, tab.bounding_box(css("main")))
    and boxes.all(box => is_within(box, frame) and boxes.count(other => other.overlaps(box)) == 1)
}

// Whether scrolling down a screen shows the whole of each of its parts, clear of what may stay in
// view over them.
pub fn scrolls_through(tab: BrowserTab, screen: Str, parts: Str, pinned: Str) -> Bool {
  frame = tab.bounding_box(css(screen))
  var seen = Set<Int>(), before = List<BoundingBox>()
  loop {
    boxes = tab.bounding_boxes(css("{screen} :is({parts})"))
    if boxes == before { return false }
    cover = tab.bounding_box(css("{screen} {pinned}"))
    for index, box in boxes {
      if is_within(box, frame) and not box.overlaps(cover) { seen.add(index) }
    }

    next = List.filled_by(boxes.size, index => index).first_where(index => not seen.has(index))
      else return true
    before = boxes
    tab.scroll_by(css(screen), 0.0, (boxes[next].y - frame.y).floor() - 2.0)
  }
}

// In a test's window of 1280 by 800, this is where the balance point is drawn, and at what scale.
// They're written out, and not taken from the camera, so that the tests check it.
pub const balance_pixel = point(640.0, 376.0)
pub const pixels_a_meter = 12.0

// The color that's so many meters from the balance point, and so many turns clockwise from the
// right.
pub fn color_round(tab: BrowserTab, meters: F64, turns: F64) -> TestColor {
  color_on_stage(tab, balance_pixel + polar(meters * pixels_a_meter, turns * tau))
}

pub fn color_on_stage(tab: BrowserTab, spot: Point) -> TestColor {
  tab.color_at(css("#stage"), spot.x, spot.y)
}

// The canvas's colors on a grid round the rig, which is enough to tell two pictures apart.
pub fn sample_picture(tab: BrowserTab) -> List<TestColor> {
  List.filled_by(400, spot => {
    tab.color_at(css("#stage"), F64(320 + spot % 20 * 40), F64(20 + spot / 20 * 35))
  })
}

pub fn is_green(color: TestColor) -> Bool {
  color.a > 0 and color.g > color.r + 100 and color.g > color.b
}

// Tells apart the colors that mean something to a player.
pub fn hue_of(color: TestColor) -> Str {
  if color.a < 128 { return "faint" }
  if is_green(color) { return "green" }
  if color.r > color.b + 100 {
    return if color.g > 180 { "gold" } else { "orange" }
  }

  if color.b > color.r + 100 { return "blue" }
  if color.r > 200 { "white" } else { "dark" }
}

pub fn reading(tab: BrowserTab, id: Str) -> Text { tab.texts(css("#{id}")).join("") }

pub fn load_and_spin(tab: BrowserTab) -> Text {
  ["value", "mass", "spin"].map(id => reading(tab, id)).join(", ")
}

pub type Holder = space | mouse | finger

pub fn press_with(tab: BrowserTab, holder: Holder) {
  match holder {
    :space => tab.key_down("space")
    :finger => tab.finger_down(css("#stage"), 200.0, 400.0)
    :mouse => {
      tab.point_at(css("#stage"), 200.0, 400.0)
      tab.pointer_down()
    }
  }
}

pub fn let_go_with(tab: BrowserTab, holder: Holder) {
  match holder {
    :space => tab.key_up("space")
    :finger => tab.finger_up()
    :mouse => tab.pointer_up()
  }
}

pub fn tap_second_finger(tab: BrowserTab, button: Str) {
  tab.finger_down(button, 16.0, 16.0, finger: 2)
  tab.finger_up(finger: 2)
}

pub fn hold_for(tab: BrowserTab, time: Duration) {
  tab.key_down("space")
  wait(time)
  tab.key_up("space")
}

// Begins a flight in Weather Belt by catching its first booster, at 3.04 s. That leaves $50 and
// 380 kg at 6.1 rpm, which the ship would take, and nothing holding the net.
pub fn catch_booster(tab: BrowserTab) { hold_for(tab, 3040ms) }

// Holds Space from the start of a flight, and presses it again at once after letting go at each of
// these times, which are in milliseconds. `flown` gives the same flight without a page.
pub fn let_go_at(tab: BrowserTab, times: [Int]) {
  for index, time in times {
    hold_for(tab, Duration.from_ms(time - (times[..index].last() else 0)))
  }

  tab.key_down("space")
}

// The smallest windows, and those on each side of a change in the layout.
pub fn window_sizes() -> List<(Int, Int)> {
  widths = [320, 390, 568, 569, 700, 899, 900, 1024, 1280, 1600]
  sizes = widths.flat_map(width => [320, 539, 540, 568, 700, 850, 1100].map(tall => (width, tall)))
  sizes.filter(((width, height)) => max(width, height) >= 568)
}
