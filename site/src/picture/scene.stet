// Puts one frame together.
import ../rules/flight { Flight, Haul }
import ../rules/vector { Vector, nearest }
import ./camera { Camera }
import ./loose_junk { draw_piece }
import ./netting { draw_bundle, draw_net }
import ./shapes { Pen, ease_out, placed, progress }
import ./sparks { draw_sparks }
import ./tether { Pose, draw_sweep, draw_tether }

// The camera follows the balance point, but takes a moment to catch up when a catch moves it.
pub fn focus_of(flight: Flight, hauls: [Haul]) -> Vector {
  var focus = flight.rig.balance_point(flight.time)
  for haul in hauls {
    lag = haul.before.balance_point(flight.time).minus(haul.after.balance_point(flight.time))
    share = 1.0 - ease_out(progress(flight.time, haul.time, 1500).powi(2))
    focus = focus.plus(lag.times(nearest(share * 1000.0)).over(1000))
  }

  focus
}

// `hauls` are the latest few, oldest first.
pub fn draw_scene(pen: Pen, camera: Camera, flight: Flight, hauls: [Haul]) {
  (rig, time) = (flight.rig, flight.time)
  pose = Pose(camera, rig, time)
  draw_sweep(pen, pose, rig.radians_a_second())
  inside = flight.inside()
  for piece in flight.junk {
    if not inside.has(piece) { draw_piece(pen, camera, piece, time) }
  }

  draw_tether(pen, pose, rig.load)
  placed(pen, pose.net(), pose.angle, pose.scale, () => {
    draw_net(pen, flight, hauls.last())
    draw_bundle(pen, rig.load, time, hauls.last())
  })

  // Junk passes behind the rig, unless it's in the net.
  for piece in inside { draw_piece(pen, camera, piece, time) }
  for haul in hauls { draw_sparks(pen, camera, haul, time) }
}
