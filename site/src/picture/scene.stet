// Puts one frame together.
import ../rules/flight { Flight, Shutting }
import ../rules/net { full_radius }
import ../rules/rig { Rig }
import ../rules/vector { Vector, nearest }
import ./camera { Camera }
import ./loose_junk { draw_clipped_circles, draw_piece }
import ./netting { draw_bundle, draw_net }
import ./shapes { Pen, ease_out, faded, placed, progress }
import ./ship { Ship }
import ./sparks { draw_sparks }
import ./tether { Pose, draw_sweep, draw_tether }

// The camera follows the balance point, but lags for a moment when a catch or a throw moves it.
pub fn focus_of(rig: Rig, shuttings: [Shutting], time: Int) -> Vector {
  var focus = rig.balance_point(time)
  for shutting in shuttings {
    lag = shutting.before.balance_point(time).minus(shutting.after.balance_point(time))
    share = 1.0 - ease_out(progress(time, shutting.time, 1500).powi(2))
    focus = focus.plus(lag.times(nearest(share * 1000.0)).over(1000))
  }

  focus
}

// `shuttings` are the latest few, oldest first.
pub fn draw_scene(pen: Pen, camera: Camera, flight: Flight, shuttings: [Shutting]) {
  collector = Ship(camera, flight)
  if flight.ending is none { collector.draw(pen) }

  // Junk passes behind the rig, unless it's in the net.
  inside = flight.inside()
  for piece in flight.junk {
    if not inside.has(piece) { draw_piece(pen, camera, piece, flight) }
  }

  if flight.ending is not none { collector.draw(pen) }
  pose = Pose(camera, flight.rig, flight.time)
  if flight.ending is some(ending) and ending.verdict == :taken {
    draw_delivery(pen, pose, collector, flight, ending.time)
  } else {
    draw_rig(pen, pose, flight, shuttings.last())
  }

  for piece in inside { draw_piece(pen, camera, piece, flight) }
  draw_clipped_circles(pen, camera, flight)
  for shutting in shuttings { draw_sparks(pen, camera, shutting, flight.time) }
}

fn draw_rig(pen: Pen, pose: Pose, flight: Flight, last_shutting: read Shutting?) {
  draw_sweep(pen, pose, flight.rig.radians_a_second())
  draw_tether(pen, pose, flight.rig.load)
  placed(pen, pose.net(), pose.angle, pose.scale, () => {
    draw_net(pen, flight, last_shutting)

    // The load dims as the net opens, so that a loose piece stands out against it.
    opacity = 1.0 - 0.55 * F64(flight.mouth().radius) / F64(full_radius)
    faded(pen, opacity, () => draw_bundle(pen, flight.rig.load, flight.time, last_shutting))
  })
}

// The ship's beam brings the rig to a stop, and then draws the load into the hold.
fn draw_delivery(pen: Pen, spinning: Pose, collector: Ship, flight: Flight, since: Int) {
  coasted = nearest(600.0 * ease_out(progress(flight.time, since, 1800)))
  pose = Pose { ..spinning, angle: flight.rig.angle(since + coasted) }
  draw_tether(pen, pose, flight.rig.load)

  drawn_in = progress(flight.time, since + 1300, 1300).powi(2)
  place = pose.net() + (collector.hold - pose.net()) * drawn_in
  faded(pen, (1.0 - drawn_in) * 6.0, () => {
    faded(pen, progress(flight.time, since + 300, 400), () => collector.draw_beam(pen, place))
    placed(pen, place, pose.angle, pose.scale * (1.0 - 0.5 * drawn_in), () => {
      draw_bundle(pen, flight.rig.load, flight.time, none)
    })
  })
}
