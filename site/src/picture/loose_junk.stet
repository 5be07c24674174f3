// The pieces that are still adrift.
import math { tau }
import ../rules/flight { Flight }
import ../rules/junk { Piece }
import ./camera { Camera }
import ./shapes {
  Pen, Point, arc, ember, faded, glow, gold, ice, ink, placed, polygon, progress, ring,
}
import ./sprites { draw_sprite }

pub fn draw_piece(pen: Pen, camera: Camera, piece: Piece, flight: Flight) {
  time = flight.time
  (place, radius) = (camera.show(piece.position(time)), camera.pixels(piece.kind.radius))

  // A piece may set off within view, so it fades in. One that's thrown was in sight already.
  faded(pen, if piece.was_thrown { 1.0 } else { progress(time, piece.since, 1000) }, () => {
    if piece.kind == :probe { glow(pen, place, radius * 2.4, gold) }
    if piece.flywheel() > 0 { draw_flywheel(pen, place, radius, piece, flight) }
    placed(pen, place, piece.angle(time), radius, () => draw_sprite(pen, piece.kind))
  })
}

// A piece counts as its circle, so one that looks inside the net may still lie across the rim.
pub fn draw_clipped_circles(pen: Pen, camera: Camera, flight: Flight) {
  mouth = flight.mouth()
  for piece in flight.junk {
    if not mouth.clips(piece, flight.time) { continue }
    ring(pen, camera.show(piece.position(flight.time)), camera.pixels(piece.kind.radius), 2.0, ink)
  }
}

// Three arrows chase round the piece, the way that its flywheel turns. They're orange if the rig
// turns that way too.
fn draw_flywheel(pen: Pen, place: Point, radius: F64, piece: Piece, flight: Flight) {
  way = F64(piece.turn.sign)
  color = if piece.turn == flight.rig.turn() { "{ember}99" } else { "{ice}99" }
  for arrow in 0..3 {
    placed(pen, place, way * F64(flight.time) / 260.0 + F64(arrow) * tau / 3.0, radius, () => {
      arc(pen, Point {}, 1.14, -0.8 * way, -0.03 * way, 0.05, color)
      polygon(pen, [(1.03, 0.0), (1.25, 0.0), (1.12, 0.22 * way)], color)
    })
  }
}
