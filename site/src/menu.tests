import test_tabs { BrowserTab, css, open_blank_tab, open_tab, role, wait }
import ./steps {
  Device, make_frames_cheap, open_game, reading, scrolls_through, shows_whole, window_sizes,
}

with test_tabs

test "a flight starts afresh, whatever the pilot behind the menu has caught" {
  tab = open_tab("/")
  tab.set_frame_rate(10)
  wait(8s)
  tab.press("space")
  expect tab.texts(role(:timer)) == ["0:45"] and reading(tab, "mass") == "0 kg"
  expect reading(tab, "advice").starts_with("Hold Space")
}

test "the pilot behind the menu earns the player no record" {
  set_time_limit(2m)
  tab = open_tab("/")
  make_frames_cheap(tab)
  wait(62s)
  expect tab.stored(:local, "records") is none and tab.is_visible("Launch into Parking Orbit")
}

test "an orbit has the time and the limit that its button gives" {
  tab = open_tab("/")
  expect tab.texts(css(".orbit-graveyard small")) == ["75 s · limit 5.0 rpm"]
  tab.click(css(".orbit-graveyard"))
  expect tab.texts(role(:timer)) == ["1:15"] and reading(tab, "limit") == "Over the 5.0 rpm limit"
}

test "the menu shows each orbit's record, and offers the first that has no star" {
  tab = open_blank_tab()
  tab.store(:local, "records", `{"by_orbit":{"parking":700,"weather":599,"storm":5000}}`)
  tab.visit("/")
  expect tab.texts(css(".orbit-storm small")) == ["Best $5,000"]
  stars = ["parking", "weather", "storm"].map(name => tab.name_of(css(".orbit-{name} .stars")))
  expect stars == ["2 of 3 stars", "0 of 3 stars", "3 of 3 stars"]
  expect tab.is_visible("Launch into Weather Belt")
}

test "with a star in each of the five fixed orbits, the menu offers Uncharted" {
  tab = open_blank_tab()
  records =
    `{"by_orbit":{"parking":200,"weather":600,"crosstown":700,"graveyard":800,"storm":1200}}`
  tab.store(:local, "records", records)
  tab.visit("/")
  tab.click("Launch into Uncharted")
  expect tab.texts(role(:timer)) == ["1:30"] and reading(tab, "spin") == "12.0 rpm"
  expect reading(tab, "limit") == "Over the 6.0 rpm limit"
  expect tab.texts(css(".goals li")) == ["$1,200", "$3,000", "$5,000"]
}

test "records that can't be read don't stop the game" {
  tab = open_blank_tab()
  tab.store(:local, "records", "not json")
  tab.visit("/")
  tab.click("Launch into Parking Orbit")
  expect reading(tab, "spin") == "9.5 rpm"
}

fn shows_how_to_start(tab: BrowserTab) -> Bool {
  shows_whole(tab, ".welcome", ["h1", ".lessons li:first-child", ".primary"])
    and tab.is_focused(css(".welcome .primary"))
}

test "a phone opens on the game's name, the first lesson and Launch, and comes back to them" {
  set_time_limit(2m)
  (width, height) = each((844, 390), (568, 320), (320, 568))
  tab = open_game(:touch_screen, width: width, height: height)
  expect tab.texts(css("h1, .primary")) == ["The Lopsided Space Net", "Launch into Parking Orbit"]
  expect shows_how_to_start(tab)
  tab.press("enter")
  expect tab.texts(role(:timer)) == ["0:45"]
  tab.press("escape")
  tab.click("All orbits")
  expect shows_how_to_start(tab)
}

test "in any window, the menu opens on how to start, and scrolling reaches the rest" {
  set_time_limit(5m)
  tab = open_game(each(Device.all))
  tab.set_frame_rate(1)
  for (width, height) in window_sizes() {
    tab.press("enter")
    tab.press("escape")
    tab.resize(width, height)
    tab.click("All orbits")
    expect shows_how_to_start(tab) and not tab.overflows_horizontally(css(".welcome"))
    expect scrolls_through(tab, ".welcome", "h1 + p, li", ".primary")
  }
}
