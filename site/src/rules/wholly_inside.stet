// The net tests a piece by its center alone. This proves that the test means what the brief says.
import ./junk { Piece, x_at, y_at }
import ./net { Mouth, is_wholly_inside, is_within }
import ./vector { Vector }

// If a piece counts as wholly inside, then every point of it is within the rim.
pub proof fn nothing_sticks_out(piece: Piece, mouth: Mouth, time: Int, point: Vector) {
  require is_wholly_inside(piece, mouth, time)
  require is_within(point.x - x_at(piece, time), point.y - y_at(piece, time), piece.kind.radius)
  claim is_within(point.x - mouth.center.x, point.y - mouth.center.y, mouth.radius)

  (x, y, size) = (x_at(piece, time), y_at(piece, time), piece.kind.radius)
  room = mouth.radius - size
  lengths_add(x - mouth.center.x, y - mouth.center.y, room, point.x - x, point.y - y, size)
}

// The triangle inequality, for a step (a, b) no longer than r and a step (c, d) no longer than s.
proof fn lengths_add(a: Int, b: Int, r: Int, c: Int, d: Int, s: Int) {
  require is_within(a, b, r), is_within(c, d, s)
  claim is_within(a + c, b + d, r + s)

  (dot, cross) = (a * c + b * d, a * d - b * c)

  // Lagrange's identity shows that the dot product is at most the product of the lengths.
  prove dot * dot + cross * cross == (a * a + b * b) * (c * c + d * d)
  mul_monotonic(a * a + b * b, r * r, c * c + d * d)
  mul_monotonic(c * c + d * d, s * s, r * r)
  roots_keep_order(dot, r * s)
}

proof fn roots_keep_order(a: Int, b: Int) {
  require b >= 0, a * a <= b * b
  claim a <= b
}
