import ./shapes { point }

test "a part's extent is the distance to its farthest paint" {
  expect Part.slab(-1.0, 3.0, 4.0, 2.0, "red", 0.0).extent() == 5.0
  expect Part.disc(point(3.0, -4.0), 2.0, "red").extent() == 7.0
  expect Part.arc(point(3.0, -4.0), 2.0, 0.0, tau, 1.0, "red").extent() == 7.5
  expect Part.line(point(1.0, 0.0), point(-3.0, 4.0), 1.0, "red").extent() == 5.5
  expect Part.line(point(-3.0, 4.0), point(1.0, 0.0), 1.0, "red").extent() == 5.5
  expect Part.polygon([(1.0, 0.0), (-5.0, 12.0), (0.0, 2.0)], "red").extent() == 13.0
  expect (Part.cells(1.94, -2.44, 2, 3, 1.0).extent() - 5.0).abs() < 1e-9
  expect Part.bowl(3.0, 1.0, 4.0, "red").extent() == 5.0
  expect Part.bowl(-3.0, 4.0, 1.0, "red").extent() == 7.0
}
