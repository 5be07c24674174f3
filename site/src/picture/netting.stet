// The net, and the load that's bundled at its middle. Both are drawn in meters from that middle.
import browser
import math { tau }
import ../rules/flight { Flight, Shutting }
import ../rules/junk { Piece }
import ../rules/load { Load }
import ../rules/net { cooldown }
import ../rules/vector { in_meters }
import ./shapes {
  Pen, Point, disc, ease_out, glow, ink, mint, night, placed, polar, progress, ring, stroke,
}
import ./sprites { draw_sprite }

const spokes = 14
const golden_angle = 2.39996

// Pieces are crushed to this share of their size.
const packed_scale = 0.7

pub fn draw_net(pen: Pen, flight: Flight, last_shutting: read Shutting?) {
  var radius = in_meters(flight.mouth().radius), twist = 0.0
  if last_shutting is some(shutting) and flight.time < shutting.time + cooldown {
    twist = ease_out(progress(flight.time, shutting.time, cooldown))
    radius = in_meters(shutting.mouth.radius) * (1.0 - twist)
  }

  if radius > 0.0 { draw_web(pen, radius, twist, not flight.inside().is_empty()) }
}

fn draw_web(pen: Pen, radius: F64, twist: F64, has_catch: Bool) {
  color = if has_catch { mint } else { ink }
  if has_catch { glow(pen, Point {}, radius * 1.7, mint) }
  disc(pen, Point {}, radius, "{color}10")
  pen.begin_path()
  for spoke in 0..spokes {
    pen.move_to(0, 0)
    for row in 1..=4 {
      (distance, angle) =
        (radius * F64(row) / 4.0, F64(spoke) / F64(spokes) * tau + twist * F64(row) * 0.3)
      knot = polar(distance, angle)
      sag = polar(distance * 0.9, angle + tau / F64(spokes * 2))
      next = polar(distance, angle + tau / F64(spokes))
      pen.line_to(knot.x, knot.y)
      pen.quadratic_curve_to(sag.x, sag.y, next.x, next.y)
      pen.move_to(knot.x, knot.y)
    }
  }

  stroke(pen, 0.07, "{color}80")
  ring(pen, Point {}, radius, if has_catch { 0.3 } else { 0.18 }, color)
  for spoke in 0..spokes {
    disc(pen, polar(radius, F64(spoke) / F64(spokes) * tau + twist * 1.2), 0.27, color)
  }
}

pub fn draw_bundle(pen: Pen, load: Load, time: Int, last_shutting: read Shutting?) {
  var radius = 1.0
  for index, piece in load.pieces {
    radius = max(radius, packing_distance(index) + in_meters(piece.kind.radius) * packed_scale)
  }

  disc(pen, Point {}, radius, "{night}b0")
  for index, piece in load.pieces { draw_packed(pen, piece, index, time, last_shutting) }
  pen.begin_path()
  for width in [0.3, 0.7] {
    for tilt in [tau / 8.0, -tau / 8.0] {
      start = polar(radius, tilt)
      pen.move_to(start.x, start.y)
      pen.ellipse(0, 0, radius, radius * width, tilt, 0, tau)
    }
  }

  stroke(pen, 0.06, "{ink}90")
  ring(pen, Point {}, radius, 0.16, ink)
}

// Pieces are packed like a sunflower's seeds, ever more tightly.
fn packing_distance(index: Int) -> F64 { 2.6 * (F64(index).sqrt() * 0.3).tanh() }

// A piece that's just been caught is pulled in from where it was.
fn draw_packed(pen: Pen, piece: Piece, index: Int, time: Int, last_shutting: read Shutting?) {
  var place = polar(packing_distance(index), F64(index) * golden_angle), scale = packed_scale
  var angle = F64(piece.id)
  if last_shutting is some(cinch) and cinch.caught().has(piece) {
    slack = 1.0 - ease_out(progress(time, cinch.time, cooldown))
    offset = piece.position(cinch.time).minus(cinch.mouth.center)
    net_angle = cinch.before.angle(cinch.time)
    caught_at = polar(in_meters(offset.length()), F64(offset.y).atan2(F64(offset.x)) - net_angle)
    place += (caught_at - place) * slack
    scale += (1.0 - scale) * slack
    angle += ((piece.angle(cinch.time) - net_angle - angle + tau / 2.0).floor_mod(tau) - tau / 2.0)
      * slack
  }

  placed(
    pen,
    place,
    angle,
    in_meters(piece.kind.radius) * scale,
    () => draw_sprite(pen, piece.kind),
  )
}
