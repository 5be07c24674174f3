import ../rules/forecast { Forecast }

test "the first satellite in Crosstown is tagged with its value, and the rise from 12.0 to 16.1 rpm" {
  crosstown = Flight(:crosstown, 1)
  chance = Forecast(crosstown).chances[0]
  expect tag_words(chance, crosstown) == ("$500", "▲4.1")
  expect color_of(chance, crosstown) == ember
}

test "tags that would overlap are stacked, and the others stay put" {
  others = [point(100.0, 79.0), point(100.0, 100.0)]
  expect clear_of(others, point(130.0, 105.0)) == point(130.0, 58.0)
  expect clear_of(others, point(200.0, 105.0)) == point(200.0, 105.0)
}
