// Puts one frame together.
import ../rules/flight { Flight, Haul }
import ../rules/net { full_radius }
import ../rules/rig { Rig }
import ../rules/vector { Vector, nearest }
import ./camera { Camera }
import ./loose_junk { draw_clipped_circles, draw_piece }
import ./netting { draw_bundle, draw_net }
import ./shapes { Pen, ease_out, faded, placed, progress }
import ./sparks { draw_sparks }
import ./tether { Pose, draw_sweep, draw_tether }
import ./ship { Ship }

// The camera follows the balance point, but takes a moment to catch up when a haul moves it.
pub fn focus_of(rig: Rig, hauls: [Haul], time: Int) -> Vector {
  var focus = rig.balance_point(time)
  for haul in hauls {
    lag = haul.before.balance_point(time).minus(haul.after.balance_point(time))
    share = 1.0 - ease_out(progress(time, haul.time, 1500).powi(2))
    focus = focus.plus(lag.times(nearest(share * 1000.0)).over(1000))
  }

  focus
}

// `hauls` are the latest few, oldest first.
pub fn draw_scene(pen: Pen, camera: Camera, flight: Flight, hauls: [Haul]) {
  collector = Ship(camera, flight)
  if flight.ending is none { collector.draw(pen) }

  // Junk passes behind the rig, unless it's in the net.
  inside = flight.inside()
  for piece in flight.junk {
    if not inside.has(piece) { draw_piece(pen, camera, piece, flight) }
  }

  if flight.ending is not none { collector.draw(pen) }
  pose = Pose(camera, flight.rig, flight.time)
  if flight.ending is some(ending) and ending.verdict == :taken {
    draw_delivery(pen, pose, collector, flight, ending.time)
  } else {
    draw_rig(pen, pose, flight, hauls.last())
  }

  for piece in inside { draw_piece(pen, camera, piece, flight) }
  draw_clipped_circles(pen, camera, flight)
  for haul in hauls { draw_sparks(pen, camera, haul, flight.time) }
}

fn draw_rig(pen: Pen, pose: Pose, flight: Flight, last_haul: read Haul?) {
  draw_sweep(pen, pose, flight.rig.radians_a_second())
  draw_tether(pen, pose, flight.rig.load)
  placed(pen, pose.net(), pose.angle, pose.scale, () => {
    draw_net(pen, flight, last_haul)

    // The load dims as the net opens, so that a loose piece stands out against it.
    opacity = 1.0 - 0.55 * F64(flight.mouth().radius) / F64(full_radius)
    faded(pen, opacity, () => draw_bundle(pen, flight.rig.load, flight.time, last_haul))
  })
}

// The ship's beam brings the rig to a stop, and then draws the load into the hold.
fn draw_delivery(pen: Pen, spinning: Pose, collector: Ship, flight: Flight, since: Int) {
  coasted = nearest(600.0 * ease_out(progress(flight.time, since, 1800)))
  pose = Pose { ..spinning, angle: flight.rig.angle(since + coasted) }
  draw_tether(pen, pose, flight.rig.load)

  drawn_in = progress(flight.time, since + 1300, 1300).powi(2)
  place = pose.net() + (collector.hold - pose.net()) * drawn_in
  faded(pen, (1.0 - drawn_in) * 6.0, () => {
    faded(pen, progress(flight.time, since + 300, 400), () => collector.draw_beam(pen, place))
    placed(pen, place, pose.angle, pose.scale * (1.0 - 0.5 * drawn_in), () => {
      draw_bundle(pen, flight.rig.load, flight.time, none)
    })
  })
}
