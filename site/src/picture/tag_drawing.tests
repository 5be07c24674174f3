import ../rules/forecast { Forecast }
import ./shapes { ember }

test "the first satellite in Crosstown is tagged with its value, and the rise from 12.0 to 16.1 rpm" {
  crosstown = Flight(:crosstown, 1)
  chance = Forecast(crosstown).chances[0]
  expect tag_words(chance, crosstown) == ("$500", "▲4.1")
  expect color_of(chance, crosstown) == ember
}
