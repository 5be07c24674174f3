// The collection ship, which closes in as the time runs out, and then takes the load or leaves.
import ../rules/flight { Flight }
import ./camera { Camera }
import ./shapes {
  Pen, Point, disc, ease_out, ember, faded, glow, gold, ice, mint, placed, point, polar, polygon,
  progress, slab,
}

// These are in meters from the middle of the view.
const far_off = point(64.0, 3.0)
const standing_by = point(33.0, 8.0)
const alongside = point(14.0, 14.0)

const approach = 12_000

// The mouth of the ship's hold is at `hold`, and `scale` is smaller while it's far behind the rig.
pub data Ship { hold: Point, scale: F64, opacity: F64, lamp: Str }

pub fn Ship.new(camera: Camera, flight: Flight) -> Ship {
  near = 1.0 - progress(flight.time_left(), 0, approach)
  var arrived = 0.0, lamp: Str = gold
  if flight.ending is some(ending) {
    arrived = ease_out(progress(flight.time, ending.time, 1100))
    lamp = if ending.verdict == :taken { mint } else { ember }
    if ending.verdict != :taken {
      arrived -= progress(flight.time, ending.time + 1500, 1500).powi(2)
    }
  }

  waiting = far_off + (standing_by - far_off) * near
  Ship {
    hold: camera.center + (waiting + (alongside - waiting) * arrived) * camera.scale,
    scale: (0.2 + 0.3 * max(near, arrived) + 0.5 * arrived) * camera.scale,
    opacity: max(min(near * 3.0, 0.8), arrived * 2.0),
    lamp,
  }
}

pub fn Ship.draw(self, pen: Pen) {
  faded(pen, @opacity, () => placed(pen, @hold, 0.0, @scale, () => draw_hull(pen, @lamp)))
}

// A beam from the hold to the load.
pub fn Ship.draw_beam(self, pen: Pen, load: Point) {
  reach = load - @hold
  side = polar(@scale, reach.x.atan2(-reach.y))
  corners = [@hold + side, load + side * 4.0, load - side * 4.0, @hold - side]
  polygon(pen, corners.map(corner => (corner.x, corner.y)), "{mint}30")
  glow(pen, load, @scale * 9.0, mint)
}

fn draw_hull(pen: Pen, lamp: Str) {
  for side in [-1.0, 1.0] {
    glow(pen, point(27.0, 1.8 * side), 4.5, ice)
    slab(pen, 25.0, 1.8 * side, 3.0, 2.4, "#65728a", round: 0.5)
    jaw = [(4.0, 4.6), (-1.0, 5.6), (-4.0, 3.6), (-0.6, 4.0), (2.0, 2.4)]
    polygon(pen, jaw.map(((x, y)) => (x, y * side)), "#ff7a45")
    glow(pen, point(-3.6, 3.7 * side), 2.4, lamp)
    disc(pen, point(-3.6, 3.7 * side), 0.4, lamp)
  }

  slab(pen, 14.0, 0.0, 16.0, 1.4, "#aab6c8")
  for index, color in ["#c8622e", "#3f78c9", "#d9a441", "#3a9a86", "#8793a8", "#b8493f"] {
    (x, y) = (10.4 + F64(index % 3) * 3.7, if index < 3 { -2.2 } else { 2.2 })
    slab(pen, x, y, 3.3, 3.0, color, round: 0.25)
    for rib in [-0.9, 0.0, 0.9] { slab(pen, x + rib, y, 0.2, 2.3, "#0a102440") }
  }

  slab(pen, 22.2, 0.0, 4.4, 7.4, "#dfe6f2", round: 1.2)
  slab(pen, 4.6, 0.0, 7.0, 9.4, "#eef2f8", round: 2.0)
  slab(pen, 1.7, 0.0, 1.5, 5.0, "#12264d", round: 0.4)
  slab(pen, 5.6, 0.0, 1.7, 5.6, "#12264d", round: 0.8)
  for y in [-1.6, 0.0, 1.6] { disc(pen, point(5.6, y), 0.4, lamp) }
}
