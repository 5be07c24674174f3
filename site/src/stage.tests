import test_tabs { css, open_tab, wait }
import ./steps { color_round, is_green, start_flying }

with test_tabs

test "the Earth is below, and space is above" {
  tab = open_tab("/")
  wait(100ms)
  expect tab.color_at(css("#sky"), 330.0, 565.0).b > 150
  expect tab.color_at(css("#sky"), 330.0, 5.0).b < 40
}

test "the net and the craft are drawn on opposite sides, and turn at 9.5 turns a minute" {
  tab = start_flying()
  wait(1600ms)
  expect color_round(tab, 20.0, 0.25).a > 150 and color_round(tab, 3.5, 0.75).a == 255
  expect color_round(tab, 20.5, 0.75).a == 0
}

test "the net is spread while it's held, and is green while a piece is inside" {
  tab = start_flying()
  tab.key_down("space")
  wait(1600ms)
  expect color_round(tab, 26.5, 0.25).a > 0 and color_round(tab, 27.7, 0.25).a == 0
  expect not is_green(color_round(tab, 26.5, 0.25))
  wait(1s)
  expect is_green(color_round(tab, 26.5, 0.41))
  tab.key_up("space")
  wait(560ms)
  expect color_round(tab, 26.5, 0.5).a == 0
}
