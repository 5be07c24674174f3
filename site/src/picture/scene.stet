// Puts one frame together.
import browser
import ../rules/flight { Flight }
import ./camera { Camera }
import ./loose_junk { draw_piece }
import ./shapes { Pen, Point }

pub fn draw_scene(pen: Pen, size: Point, flight: Flight) {
  pen.clear_rect(0, 0, size.x, size.y)
  camera = Camera(flight.rig.balance_point(flight.time), Point {}, size)
  for piece in flight.junk { draw_piece(pen, camera, piece, flight.time) }
}
