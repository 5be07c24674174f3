// Steps that the page tests share.
import math { tau }
import test_tabs { BrowserTab, TestColor, css, open_tab, wait }

pub fn start_flying(orbit: Str = "parking") -> BrowserTab {
  tab = open_tab("/")
  tab.set_frame_rate(25)
  tab.click(css(".orbit-{orbit}"))
  tab
}

// The color that's so many meters from the balance point, and so many turns clockwise from the
// right. In a test's window, that point is at (640, 376), and a meter is 12 pixels.
pub fn color_round(tab: BrowserTab, meters: F64, turns: F64) -> TestColor {
  (pixels, angle) = (meters * 12.0, turns * tau)
  tab.color_at(css("#stage"), 640.0 + pixels * angle.cos(), 376.0 + pixels * angle.sin())
}

pub fn is_green(color: TestColor) -> Bool {
  color.a > 0 and color.g > color.r + 100 and color.g > color.b
}

pub fn reading(tab: BrowserTab, id: Str) -> Text { tab.texts(css("#{id}")).join("") }

pub fn hold_for(tab: BrowserTab, time: Duration) {
  tab.key_down("space")
  wait(time)
  tab.key_up("space")
}
