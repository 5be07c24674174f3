import test_tabs { TestColor, css, role, wait }
import ./steps {
  catch_booster, color_round, is_green, load_and_spin, open_game, reading, sample_picture,
  start_flying,
}

with test_tabs

test "the Earth is below, and space is above" {
  tab = start_flying()
  wait(100ms)
  expect tab.color_at(css("#sky"), 330.0, 565.0).b > 150
  expect tab.color_at(css("#sky"), 330.0, 5.0).b < 40
}

test "the net and the craft are drawn on opposite sides, and turn at 9.5 turns a minute" {
  tab = start_flying()
  wait(1600ms)
  expect color_round(tab, 20.0, 0.25).a > 150 and color_round(tab, 3.5, 0.75).a == 255
  expect color_round(tab, 20.5, 0.0).a == 0
}

test "the net is spread while it's held, and is green while a piece is inside" {
  tab = start_flying()
  tab.key_down("space")
  wait(1600ms)
  expect color_round(tab, 26.5, 0.25).a > 0 and color_round(tab, 27.7, 0.25).a == 0
  expect not is_green(color_round(tab, 26.5, 0.25))
  wait(1s)
  expect is_green(color_round(tab, 26.5, 0.41))
  tab.key_up("space")
  wait(560ms)
  expect color_round(tab, 26.5, 0.5).a == 0
}

test "in the first orbit, time slows while a piece is inside the net" {
  tab = start_flying()
  tab.key_down("space")

  // At full speed, the dish would have gone by now, and the next piece wouldn't have come.
  wait(3160ms)
  tab.key_up("space")
  expect tab.is_visible("Caught a radio dish.")
}

test "below ten frames a second, the game slows down instead of jumping ahead" {
  set_time_limit(2m)
  (rate, clock) = each((5, "0:55"), (10, "0:50"))
  tab = start_flying(orbit: "weather", rate: rate)
  wait(10_500ms)
  expect tab.texts(role(:timer)) == [clock]
}

test "reduced motion stills the picture behind the menu, but not a flight" {
  set_time_limit(3m)
  is_reduced = each(true, false)
  tab = open_game(:desktop)
  tab.set_reduced_motion(is_reduced)
  tab.set_frame_rate(25)
  wait(1s)
  first = sample_picture(tab)
  wait(5s)
  expect (sample_picture(tab) == first) == is_reduced and first.any(color => color.a > 0)

  tab.click(css(".orbit-weather"))
  catch_booster(tab)
  expect load_and_spin(tab) == "$50, 380 kg, 6.1 rpm"
}

test "the net stays open while the window changes size" {
  set_time_limit(2m)
  tab = start_flying(orbit: "weather")
  tab.key_down("space")
  wait(2s)
  tab.resize(390, 844)
  expect reading(tab, "advice") == "Keep holding until a piece is wholly inside."
  wait(1040ms)
  tab.key_up("space")
  expect load_and_spin(tab) == "$50, 380 kg, 6.1 rpm"
}

test "after a heavy catch, the craft is drawn further from the balance point, and the net nearer" {
  tab = start_flying(orbit: "weather")
  catch_booster(tab)
  wait(1600ms)

  // It has made 0.557 turns at 11 rpm and 0.164 at 6.14. The booster moved the balance point from
  // 3 m to 5.4 m along the tether, and the craft's body lies from 1.1 m in to 2.3 m out from there.
  expect color_round(tab, 6.35, 0.221) == TestColor { r: 238, g: 242, b: 248, a: 255 }
  expect color_round(tab, 16.0, 0.727).a > 150
}
