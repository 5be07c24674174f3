import ./areas { Area }

test "the camera fits the sweep to the shorter side, and centers its focus" {
  room = Room { top_left: point(0.0, 40.0), bottom_right: point(1000.0, 600.0) }
  clearing = Clearing { window: Area { right: 1000, bottom: 600 }, instruments: [] }
  camera = Camera(Vector { x: 5000 }, room, clearing)
  expect camera.show(Vector { x: 5000 }) == point(500.0, 320.0)
  expect camera.show(Vector { x: 6000, y: -28_000 }) == point(510.0, 40.0)
}
