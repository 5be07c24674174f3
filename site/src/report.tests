// The spins here were worked out apart from the code, from each piece's place and velocity.
import test_tabs { BoundingBox, BrowserTab, css, role, wait }
import ./rules/replay { flown }
import ./steps {
  Device, catch_booster, hold_for, is_within, let_go_at, make_frames_cheap, reading, shows_whole,
  start_flying, window_sizes,
}

with test_tabs

test "a slow load is delivered, and the report lists and adds up its pieces" {
  set_time_limit(2m)
  tab = start_flying(orbit: "weather")
  catch_booster(tab)
  hold_for(tab, 2080ms)
  expect tab.texts(css("#pieces li")) == ["Spent booster 380 kg", "Solar panel 40 kg"]
  tab.click("Call the ship now")
  expect tab.is_disabled("Call the ship now")
  wait(3100ms)
  expect tab.is_visible("Load delivered") and reading(tab, "pay") == "$90"
  expect reading(tab, "reason").ends_with("the limit is 8.0 rpm. The next star is at $600.")
  expect tab.texts(css("tbody tr:has(.piece)"))
    == ["Spent booster 380 kg $50", "Solar panel 40 kg $40"]
  expect reading(tab, "totals") == "2 pieces · 420 kg · $90"
  expect tab.is_visible("Your best yet") and not tab.is_visible("Next orbit")

  // A poorer load leaves the record alone.
  tab.click("Fly again")
  catch_booster(tab)
  tab.click("Call the ship now")
  wait(3100ms)
  expect reading(tab, "pay") == "$50" and not tab.is_visible("Your best yet")
  tab.click("All orbits")
  expect tab.texts(css(".orbit-weather small")) == ["Best $90"]
}

test "the report lists the pieces as they were caught, and its headings sort them" {
  set_time_limit(2m)
  tab = start_flying(orbit: "weather")
  let_go_at(tab, [3040, 5120, 6840])
  tab.press("c")
  wait(3200ms)
  expect tab.texts(css(".piece")) == ["Spent booster", "Solar panel", "Fuel tank"]
  expect reading(tab, "totals") == "3 pieces · 570 kg · $110"
  for (heading, rows) in [
    ("Mass", "Solar panel, Fuel tank, Spent booster"),
    ("Mass", "Spent booster, Fuel tank, Solar panel"),
    ("Value", "Fuel tank, Solar panel, Spent booster"),
  ] {
    tab.click(role(:button, heading))
    expect tab.texts(css(".piece")).join(", ") == rows
    expect reading(tab, "totals") == "3 pieces · 570 kg · $110"
  }
}

test "Escape leaves the report up, and pay that only equals the record isn't the best yet" {
  set_time_limit(2m)
  tab = start_flying(orbit: "weather")
  let_go_at(tab, [3040])
  tab.press("c")
  wait(3200ms)
  expect tab.is_visible("Your best yet")
  for _ in 0..3 {
    tab.press("escape")
    wait(400ms)
    expect tab.is_visible("Your best yet")
  }

  tab.key_up("space")
  tab.click("Fly again")
  let_go_at(tab, [3040])
  tab.press("c")
  wait(3200ms)
  expect reading(tab, "pay") == "$50" and not tab.is_visible("Your best yet")
  tab.click("All orbits")
  expect tab.texts(css(".orbit-weather small")) == ["Best $50"]
}

test "a record is saved as soon as the ship is called" {
  tab = start_flying(orbit: "weather")
  catch_booster(tab)
  tab.click("Call the ship now")
  expect (reading(tab, "spin"), reading(tab, "limit")) == ("6.1 rpm", "Within the 8.0 rpm limit")
  tab.reload()
  expect tab.texts(css(".orbit-weather small")) == ["Best $50"]
}

test "two tabs that fly at once keep the better record" {
  set_time_limit(2m)
  better = start_flying(orbit: "weather")
  poorer = start_flying(orbit: "weather")
  poorer.key_down("space")
  catch_booster(better)
  poorer.key_up("space")
  hold_for(better, 2080ms)
  expect (reading(better, "value"), reading(poorer, "value")) == ("$90", "$50")
  better.click("Call the ship now")
  poorer.click("Call the ship now")
  expect poorer.stored(:local, "records") == `{"by_orbit":{"weather":90}}`
}

test "a load that's kept to the end earns its star, which leads to the next orbit" {
  set_time_limit(2m)
  tab = start_flying()
  hold_for(tab, 3s)
  wait(1600ms)
  hold_for(tab, 600ms)
  expect tab.texts(css("#pieces li")) == ["Radio dish ×2 110 kg"]
  expect tab.texts(css(".met")) == ["$200"]
  tab.set_frame_rate(10)
  wait(45s)
  expect tab.name_of(css(".outcome .stars")) == "1 of 3 stars"
  expect tab.stored(:local, "records") == `{"by_orbit":{"parking":240}}`
  tab.click("Next orbit")
  expect tab.texts(role(:timer)) == ["1:00"] and reading(tab, "spin") == "11.0 rpm"
}

test "a fast load gets a warning, and is then refused" {
  set_time_limit(2m)
  tab = start_flying(orbit: "crosstown")
  hold_for(tab, 1840ms)
  tab.set_frame_rate(10)
  wait(45s)
  expect reading(tab, "advice").starts_with("Too fast") and tab.is_disabled("Call the ship now")

  // Space and Escape are still down when the report comes up.
  tab.key_down("space")
  wait(14s)
  tab.key_down("escape")
  wait(3s)
  tab.key_repeat("escape")
  tab.key_repeat("space")
  tab.key_up("space")
  expect tab.is_visible("Too fast to take") and reading(tab, "pay") == "$0"
  expect reading(tab, "reason").starts_with("It was turning at 16.1 rpm, and the limit is 7.0 rpm.")
  expect tab.stored(:local, "records") is none
}

test "a net that's still empty when the ship comes gets a hint, and another try" {
  set_time_limit(2m)
  tab = start_flying()
  make_frames_cheap(tab)
  wait(49s)
  expect tab.is_visible("An empty net") and reading(tab, "reason").starts_with("Hold to open")
  tab.press("enter")
  expect tab.texts(role(:timer)) == ["0:45"]
}

test "the report comes up three seconds after the ship, and an empty net's has no list" {
  set_time_limit(2m)
  tab = start_flying(orbit: "weather")
  make_frames_cheap(tab)
  wait(60_100ms)
  expect tab.texts(role(:timer)) == ["0:00"]
  expect reading(tab, "advice") == "“Nothing for us? Next time, then.”"
  wait(2800ms)
  expect tab.count(css("dialog")) == 0
  wait(200ms)
  expect tab.is_visible("An empty net") and reading(tab, "pay") == "$0"
  expect tab.count(css("dialog")) == 1 and tab.count(css(".manifest, #totals")) == 0
}

test "a load that's thrown away isn't paid for, and the report counts the throw" {
  set_time_limit(3m)
  tab = start_flying(orbit: "weather")
  let_go_at(tab, [3040])
  wait(960ms)
  tab.press("down")
  make_frames_cheap(tab)
  wait(60s)
  expect tab.is_visible("An empty net") and reading(tab, "pay") == "$0"
  expect reading(tab, "throws-used") == "Throws used: 1 of 3"
}

test "nothing in the report is cut off at any width, even beside the longest name" {
  set_time_limit(2m)
  tab = start_flying(orbit: "weather", device: each(Device.all))
  catch_booster(tab)
  hold_for(tab, 1440ms)
  tab.click("Call the ship now")
  wait(3200ms)
  expect tab.texts(css(".piece")) == ["Spent booster", "Weather satellite"]
  for width in 320..=520 by 10 {
    tab.resize(width, 568)
    for part in ["dialog", ".manifest", ".manifest td"] {
      expect not tab.overflows_horizontally(css(part))
    }
  }
}

// Twenty-four pieces that turn much too fast, unless one is thrown.
fn fly_a_long_storm(device: Device = :desktop, throws: Bool = false) -> BrowserTab {
  tab = start_flying(orbit: "storm", device: device)
  make_frames_cheap(tab)
  let_go_at(tab, List.filled_by(95, count => 750 * (count + 1)))
  wait(1s)
  if throws { tab.press("up") }
  wait(6s)
  expect tab.is_visible("Too fast to take") and tab.is_visible(css("#throws-used")) == throws
  tab
}

// The part of the list that's under the table's heading, which stays there as it scrolls.
fn room_for_rows(tab: BrowserTab) -> BoundingBox {
  (list, heading) = (tab.bounding_box(css(".manifest")), tab.bounding_box(css("th:first-child")))
  y = heading.y + heading.height
  BoundingBox { ..list, y, height: list.y + list.height - y }
}

fn whole_rows(tab: BrowserTab) -> Int {
  room = room_for_rows(tab)
  tab.bounding_boxes(css("tbody tr:has(.piece)")).count(row => is_within(row, room))
}

// Scrolls to each row in turn, and gives those that were wholly in view with nothing cut off.
fn read_rows(tab: BrowserTab) -> List<Text> {
  room = room_for_rows(tab)
  tab.scroll_by(css(".manifest"), 0.0, -10_000.0)
  var rows = List<Text>(), number = 2
  loop {
    row = "tr[aria-rowindex='{number}']"
    if tab.count(css(row)) == 0 { return rows }
    tab.scroll_by(css(".manifest"), 0.0, (tab.bounding_box(css(row)).y - room.y).round())
    box = tab.bounding_box(css(row))
    is_whole = is_within(box, room) and is_within(tab.bounding_box(css("{row} .piece")), box)
    if is_whole and not tab.overflows_horizontally(css("{row} td")) { rows += tab.texts(css(row)) }
    number += 1
  }
}

test "the report of a long load shows nine rows at 1280 by 800, and its stars are hollow" {
  set_time_limit(4m)
  tab = fly_a_long_storm()
  tab.resize(1280, 800)
  expect reading(tab, "totals") == "24 pieces · 2,220 kg · $5,060"
  expect tab.is_visible("Too fast to take") and reading(tab, "spin") == "8.7 rpm"
  expect tab.texts(css(".too-fast")) == ["$1,200", "$3,000", "$5,000"]
  expect tab.count(css(".met")) == 0
  expect whole_rows(tab) >= 9
}

// This report has the most in it besides its list: a record, a next star, a throw and a third
// button.
fn deliver_a_long_load(device: Device) -> BrowserTab {
  tab = start_flying(orbit: "weather", device: device)
  make_frames_cheap(tab)
  let_go_at(tab, [
    3100, 4400, 9200, 10_900, 19_700, 23_100, 26_400, 27_100, 30_800, 33_500, 34_700, 36_300,
    38_800, 41_900, 43_300, 45_000, 48_700, 54_200, 57_200, 59_100,
  ])
  wait(400ms)
  tab.press("down")
  wait(4600ms)
  expect tab.is_visible("Your best yet") and tab.is_visible("Next orbit")
  expect tab.is_visible("Throws used: 1 of 3")
  tab
}

test "in any window, a long list takes what room there is, and the totals and buttons stay in view" {
  set_time_limit(5m)
  (device, is_taken) = (each(Device.all), each(true, false))
  tab = if is_taken {
    deliver_a_long_load(device)
  } else {
    fly_a_long_storm(device: device, throws: true)
  }

  for (width, height) in window_sizes() + [(1280, 800)] {
    tab.resize(width, height)
    (report, rows) = (tab.bounding_box(css("dialog")), whole_rows(tab))
    expect report.y >= 0.0 and report.y + report.height <= F64(height)
    for box in tab.bounding_boxes(css(".outcome, #totals, .choices button")) {
      expect box.y >= report.y and box.y + box.height <= report.y + report.height
    }

    expect rows >= 21 or F64(height) - report.height <= 40.0
    expect rows >= if height >= 800 and width >= 568 { 9 } else { 1 }
    expect not tab.overflows_horizontally(css("dialog, .manifest, .manifest td"))
  }
}

// One satellite that's too fast. This report has the longest reason, and a throw.
fn be_refused_after_a_throw() -> BrowserTab {
  tab = start_flying(orbit: "weather", device: :touch_screen)
  tab.resize(568, 320)
  let_go_at(tab, [3040, 4280])
  wait(720ms)
  tab.tap("Spin up")
  tab.set_frame_rate(10)
  wait(59s)
  expect reading(tab, "reason").starts_with("It was turning at 14.6 rpm")
  tab
}

test "a phone on its side shows a refused load's row, with the totals and the buttons" {
  set_time_limit(2m)
  tab = be_refused_after_a_throw()
  expect tab.texts(css("tbody tr:has(.piece)")) == ["Weather satellite 65 kg $300"]
  expect whole_rows(tab) == 1 and reading(tab, "totals") == "1 piece · 65 kg · $300"
  expect shows_whole(tab, "dialog", [".outcome", ".manifest", "#totals", ".choices"])
}

test "a touch screen shows nine of 27 rows at 1280 by 800, and a phone scrolls to each in full" {
  set_time_limit(4m)
  tab = start_flying(orbit: "storm", rate: 20, device: :touch_screen)
  tab.resize(568, 320)
  releases = List.filled_by(99, count => 750 * (count + 1))
  let_go_at(tab, releases)
  wait(4s)
  expect reading(tab, "totals") == "27 pieces · 2,515 kg · $6,760"
  tab.resize(1280, 800)
  expect whole_rows(tab) >= 9

  rows = flown(:storm, releases, 75_000).rig.load.pieces.map(piece => {
    "{piece.kind.label} {piece.kind.mass} kg ${piece.kind.value}"
  })

  for (width, height) in [(568, 320), (320, 568)] {
    tab.resize(width, height)
    expect read_rows(tab) == rows and rows.size == 27
  }
}
