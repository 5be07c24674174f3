test "the camera fits the sweep to the shorter side, and centers its focus" {
  camera = Camera(Vector { x: 5000 }, point(0.0, 40.0), point(1000.0, 600.0))
  expect camera.show(Vector { x: 5000 }) == point(500.0, 320.0)
  expect camera.show(Vector { x: 6000, y: -28_000 }) == point(510.0, 40.0)
}
