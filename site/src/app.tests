import test_tabs { css, open_tab, wait }

with test_tabs

test "the Earth is below, and space is above" {
  tab = open_tab("/")
  wait(100ms)
  expect tab.color_at(css("#sky"), 330.0, 565.0).b > 150
  expect tab.color_at(css("#sky"), 330.0, 5.0).b < 40
}
