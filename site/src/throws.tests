import test_tabs { BoundingBox, BrowserTab, css, role, wait }
import ./rules/replay { flown }
import ./steps {
  Device, catch_booster, hold_for, let_go_at, load_and_spin, make_frames_cheap, reading,
  start_flying, window_sizes,
}

with test_tabs

// What Brake and Spin up show.
fn figures(tab: BrowserTab) -> List<Text> {
  Aim.all.map(aim => {
    color = if tab.count(css("#{aim.name}.slower")) == 1 { "blue" } else { "orange" }
    "{reading(tab, "after-{aim.name}")} {color}"
  })
}

fn are_disabled(tab: BrowserTab) -> Bool { tab.is_disabled("Brake") and tab.is_disabled("Spin up") }

test "Brake does nothing during the cooldown, and afterward leaves the spin that it shows" {
  set_time_limit(2m)
  tab = start_flying(orbit: "weather")
  expect are_disabled(tab) and reading(tab, "next-throw") == "3 throws left"
  let_go_at(tab, [3040])
  wait(160ms)
  expect are_disabled(tab)
  tab.press("down")
  wait(800ms)
  expect load_and_spin(tab) == "$50, 380 kg, 6.1 rpm"
    and reading(tab, "throws-left") == "3 throws left"
  expect figures(tab) == ["1.9 blue", "14.2 orange"]
  expect tab.name_of(css("#next-throw [role=img]")) == "Spent booster"
  expect reading(tab, "next-value") == "$50"

  tab.click("Brake")
  wait(400ms)
  expect load_and_spin(tab) == "$0, 0 kg, 1.9 rpm" and reading(tab, "next-throw") == "2 throws left"
  expect are_disabled(tab) and tab.is_disabled("Call the ship now")
}

test "both throws are orange for a rig that has nearly stopped, and one of two boosters goes" {
  set_time_limit(4m)
  tab = start_flying(orbit: "crosstown")
  let_go_at(tab, [9560, 13_280, 22_160])
  wait(840ms)
  expect reading(tab, "spin") == "0.4 rpm" and figures(tab) == ["3.3 orange", "4.0 orange"]
  tab.click("Spin up")
  expect load_and_spin(tab) == "$550, 470 kg, 4.0 rpm"
  expect tab.texts(css("#pieces li")).sorted() == ["Relay satellite 90 kg", "Spent booster 380 kg"]
}

test "there are three throws, and R starts a flight with three more" {
  set_time_limit(3m)
  tab = start_flying(orbit: "crosstown")
  let_go_at(tab, [1880, 2560, 3160, 8680])
  wait(320ms)
  expect load_and_spin(tab) == "$940, 360 kg, 14.0 rpm"
  for (piece, spin) in [
    ("fuel tank", "11.9"), ("radio dish", "11.1"), ("weather satellite", "9.9"),
  ] {
    tab.press("down")
    expect (reading(tab, "advice"), reading(tab, "spin")) == ("Threw a {piece}.", "{spin} rpm")
    wait(1s)
  }

  tab.press("down")
  tab.press("up")
  expect load_and_spin(tab) == "$500, 90 kg, 9.9 rpm"
  expect are_disabled(tab) and reading(tab, "next-throw") == "0 throws left"
  tab.press("r")
  expect reading(tab, "throws-left") == "3 throws left"
}

test "a throw shuts a green net on nothing, and it opens again if it's still held" {
  set_time_limit(2m)
  tab = start_flying(orbit: "weather")
  let_go_at(tab, [3040])
  wait(1400ms)
  expect flown(:weather, [3040], 4440).inside().map(piece => piece.kind) == [:weather]
  tab.press("up")
  expect reading(tab, "advice") == "Threw a spent booster."
  expect (reading(tab, "mass"), reading(tab, "spin")) == ("0 kg", "14.2 rpm")

  // The cooldown ends at 4.74 s. Letting go at 4.60 s isn't a cinch, and at 4.76 s it is, across a
  // panel.
  (time, status) = each(
    (160ms, "Threw a spent booster."),
    (320ms, "It slipped out. A piece has to be wholly inside."),
  )
  wait(time)
  tab.key_up("space")
  expect reading(tab, "advice") == status and reading(tab, "mass") == "0 kg"
}

test "a throw leaves the net shut if nothing is holding it" {
  set_time_limit(2m)
  tab = start_flying(orbit: "weather")
  make_frames_cheap(tab)
  catch_booster(tab)
  wait(1s)
  tab.press("down")
  wait(3s)
  expect reading(tab, "advice").starts_with("Hold Space")
}

test "Brake saves a load that's too fast, by its key or by a second finger" {
  set_time_limit(5m)
  (width, height) = each((1280, 800), (320, 568), (568, 320))
  (is_phone, sky) = (width < 1280, css("#stage"))
  tab = start_flying(orbit: "crosstown")
  tab.resize(width, height)
  let_go_at(tab, [1880, 2560, 3160, 8680, 11_640, 13_600, 14_240, 14_840])
  if is_phone {
    tab.finger_down(sky, 280.0, 260.0)
    tab.key_up("space")
  }

  wait(160ms)
  tab.set_frame_rate(10)
  wait(35s)
  expect load_and_spin(tab) == "$2,090, 960 kg, 8.9 rpm"
  expect tab.texts(css(".too-fast")) == ["$700", "$1,800"]
  expect reading(tab, "advice") == "Too fast for the ship! Press Brake."

  if is_phone { tab.finger_down("Brake", 20.0, 20.0, finger: 2) } else { tab.press("down") }
  wait(500ms)
  if is_phone { tab.finger_up(finger: 2) }
  expect load_and_spin(tab) == "$2,040, 580 kg, 5.7 rpm"
  expect tab.texts(css(".met")) == ["$700", "$1,800"]
  expect reading(tab, "advice") == "Threw a spent booster."

  // The net has opened again, so letting go is a cinch, though a piece lies across the rim.
  if is_phone { tab.finger_up() } else { tab.key_up("space") }
  expect reading(tab, "advice") == "It slipped out. A piece has to be wholly inside."
  wait(13s)
  expect reading(tab, "pay") == "$2,040" and reading(tab, "totals") == "7 pieces · 580 kg · $2,040"
  expect reading(tab, "throws-used") == "Throws used: 1 of 3"
}

test "a key that's held throws once, whether it's the arrow or Enter on the button" {
  set_time_limit(3m)
  key = each("down", "enter")
  tab = start_flying(orbit: "weather")
  let_go_at(tab, [3040, 5120, 6840])
  wait(1160ms)
  expect load_and_spin(tab) == "$110, 570 kg, 5.0 rpm"
  if key == "enter" { tab.focus("Brake") }
  tab.key_down(key)
  for _ in 0..10 {
    wait(80ms)
    tab.key_repeat(key)
  }

  tab.key_up(key)
  expect load_and_spin(tab) == "$60, 190 kg, 0.4 rpm"
    and figures(tab) == ["2.5 orange", "3.3 orange"]
  wait(200ms)
  tab.press("up")
  expect tab.texts(css("#pieces li")) == ["Solar panel 40 kg"] and reading(tab, "spin") == "3.3 rpm"
}

test "a thrown satellite can be caught again, for its value but not its throw or its flywheel" {
  set_time_limit(3m)
  tab = start_flying(orbit: "weather")
  let_go_at(tab, [3960, 6520])
  wait(480ms)
  expect load_and_spin(tab) == "$420, 120 kg, 11.8 rpm"
  tab.click("Brake")
  expect load_and_spin(tab) == "$300, 65 kg, 10.8 rpm"
  wait(1s)
  tab.click("Spin up")
  expect load_and_spin(tab) == "$0, 0 kg, 12.2 rpm"
  wait(5360ms)
  tab.key_up("space")
  expect load_and_spin(tab) == "$300, 65 kg, 10.8 rpm"
    and reading(tab, "throws-left") == "1 throw left"
}

test "there's no throw during a pause, or once the ship has come" {
  set_time_limit(2m)
  tab = start_flying(orbit: "weather")
  let_go_at(tab, [3040])
  wait(960ms)
  tab.press("escape")
  expect tab.count(css(".throws button:disabled")) == 2
  tab.press("down")
  tab.click("Resume")
  wait(80ms)
  expect load_and_spin(tab) == "$50, 380 kg, 6.1 rpm"
    and reading(tab, "throws-left") == "3 throws left"

  tab.click("Call the ship now")
  tab.press("down")
  expect are_disabled(tab)
  wait(3100ms)
  expect reading(tab, "pay") == "$50" and not tab.has_text(css("dialog"), "Throws")
}

test "pressing a disabled button isn't a hold or a release" {
  set_time_limit(2m)
  tab = start_flying(orbit: "weather")
  box = tab.bounding_box(css("#brake"))
  tab.finger_down(css("main"), box.x + 20.0, box.y + 20.0)
  wait(400ms)
  expect reading(tab, "advice").starts_with("Hold Space")
  tab.finger_up()
  expect reading(tab, "advice").starts_with("Hold Space")
}

test "a long press on a button throws once, and Space still works only the net" {
  set_time_limit(2m)
  tab = start_flying(orbit: "weather")
  let_go_at(tab, [3040, 5120])
  wait(400ms)
  tab.focus("Brake")
  tab.key_up("space")
  hold_for(tab, 400ms)
  expect reading(tab, "throws-left") == "3 throws left"

  wait(400ms)
  tab.point_at("Brake", 20.0, 20.0)
  tab.pointer_down()
  wait(800ms)
  tab.pointer_up()
  expect reading(tab, "advice") == "Threw a spent booster."
  expect reading(tab, "throws-left") == "2 throws left"
  hold_for(tab, 40ms)
  expect reading(tab, "advice") == "The net closed on nothing."
}

test "in any window, the buttons are big enough for a finger, and clear of the other instruments" {
  set_time_limit(4m)
  tab = start_flying(orbit: "crosstown", device: each(Device.all))
  let_go_at(tab, [1880])
  tab.press("escape")
  for (width, height) in window_sizes() {
    tab.resize(width, height)
    strip = BoundingBox { x: 0.0, y: F64(height - 70), width: F64(width), height: 70.0 }
    others = tab.bounding_boxes(css(".panel, #status-place")) + [strip]
    boxes = tab.bounding_boxes(css(".throws > *"))
    expect [boxes[0], boxes[2]].all(button => button.width >= 44.0 and button.height >= 44.0)
    for index, box in boxes {
      expect box.x >= 0.0 and box.x + box.width <= F64(width) and box.y + box.height <= strip.y
      expect not (others + boxes[..index]).any(other => other.overlaps(box))
    }

    expect not tab.overflows_horizontally(css(".throws > *"))
  }
}
