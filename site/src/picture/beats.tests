test "tags that would overlap are stacked, and the others stay put" {
  others = [point(100.0, 79.0), point(100.0, 100.0)]
  expect clear_of(others, point(130.0, 105.0)) == point(130.0, 58.0)
  expect clear_of(others, point(200.0, 105.0)) == point(200.0, 105.0)
}
