test "a piece drifts in a straight line from where it started" {
  velocity = Vector { x: 4000, y: -1000 }
  piece = Piece { id: 0, kind: :tank, start: Vector { x: 100 }, since: 1000, velocity }
  expect piece.position(3500) == Vector { x: 10_100, y: -2500 }
  expect piece.momentum() == Vector { x: 600_000, y: -150_000 }
}

test "a piece's spin momentum is its tumble's and its flywheel's together" {
  piece = Piece { id: 0, kind: :relay, start: Vector {}, turn: :counterclockwise, tumble: 2000 }

  // A disc of 90 kg and 3 m has 405 kg·m² of inertia, and this one turns at 2 radians a second.
  expect piece.spin_momentum() == -(810 + 125_000) * 1_000_000
  expect piece.angle(1500) == -3.0
}
