// In the first orbit, a radio dish is inside the open net from 2.3 to 2.9 seconds.
import test_tabs { css, role, wait }
import ./steps { hold_for, let_go_at, load_and_spin, make_frames_cheap, reading, start_flying }

with test_tabs

test "the instruments start with an empty net that's over the limit" {
  tab = start_flying()
  expect load_and_spin(tab) == "$0, 0 kg, 9.5 rpm"
  expect reading(tab, "limit") == "Over the 8.0 rpm limit"
  expect tab.attribute(css(".safe"), "stroke-dasharray") == "72 180"
  expect tab.attribute(css(".needle"), "style") == "rotate: 85.5deg;"
  expect tab.is_visible("The net is empty.") and tab.is_disabled("Call the ship now")
  wait(2500ms)
  expect tab.texts(role(:timer)) == ["0:43"]
}

test "doing as the advice says catches a piece" {
  tab = start_flying()
  expect reading(tab, "advice").starts_with("Hold Space")
  tab.key_down("space")
  expect reading(tab, "advice") == "Keep holding until a piece is wholly inside."
  wait(2600ms)
  expect reading(tab, "advice") == "Let go!" and reading(tab, "mass") == "0 kg"
  expect tab.attribute(css(".next"), "style") == "rotate: 78.3deg;"
  tab.key_up("space")
  expect reading(tab, "advice") == "Caught a radio dish."
  expect load_and_spin(tab) == "$120, 55 kg, 8.7 rpm"
  expect tab.texts(css("#pieces li")) == ["Radio dish 55 kg"]
}

test "letting go too soon catches nothing, and the page says why" {
  (time, why) = each(
    (200ms, "The net closed on nothing."),
    (2160ms, "It slipped out. A piece has to be wholly inside."),
  )
  tab = start_flying()
  tab.key_down("space")
  wait(time)
  tab.key_up("space")
  expect reading(tab, "advice") == why and reading(tab, "mass") == "0 kg"
}

test "a stray tap just after a catch isn't reported as a miss" {
  tab = start_flying()
  hold_for(tab, 2600ms)
  hold_for(tab, 80ms)
  expect reading(tab, "advice") == "Caught a radio dish."
}

test "the status line tells of a catch for 2.5 s, and then gives the orbit's briefing" {
  set_time_limit(2m)
  tab = start_flying(orbit: "weather")
  let_go_at(tab, [3800])
  expect load_and_spin(tab) == "$600, 130 kg, 7.7 rpm"
  expect reading(tab, "advice") == "Caught 2 pieces at once!"
  wait(2400ms)
  expect reading(tab, "advice") == "Caught 2 pieces at once!"
  wait(200ms)
  expect reading(tab, "advice") == "These satellites pay well, but their flywheels wind you up."
}

test "a goal that a load reaches while it's too fast isn't gold, before the refusal or after it" {
  set_time_limit(3m)
  tab = start_flying(orbit: "crosstown")
  let_go_at(tab, [1880, 2560, 3160])
  expect load_and_spin(tab) == "$920, 210 kg, 15.9 rpm"
  expect tab.texts(css(".met")).is_empty() and tab.texts(css(".too-fast")) == ["$700"]

  make_frames_cheap(tab)
  wait(61s)
  expect tab.is_visible("Too fast to take")
    and tab.name_of(css(".outcome .stars")) == "0 of 3 stars"
  expect tab.texts(css(".met")).is_empty() and tab.texts(css(".too-fast")) == ["$700"]
}
