// The craft, the tether and the balance point that they turn about.
import browser
import math { pi }
import ../rules/load { Load }
import ../rules/rig { Rig, reach_with, tether_length }
import ../rules/vector { in_meters }
import ./camera { Camera }
import ./shapes { Pen, Point, arc, disc, gold, ink, line, night, placed, point, polar, ring }
import ./sprites { draw_craft }

// The rig as it's seen, in pixels.
pub data Pose { center: Point, angle: F64, reach: F64, craft_reach: F64, scale: F64 }

pub fn Pose.new(camera: Camera, rig: Rig, time: Int) -> Pose {
  Pose {
    center: camera.show(rig.balance_point(time)),
    angle: rig.angle(time),
    reach: camera.pixels(rig.reach()),
    craft_reach: camera.pixels(tether_length - rig.reach()),
    scale: camera.scale,
  }
}

pub fn Pose.net(self) -> Point { @center + polar(@reach, @angle) }
pub fn Pose.craft(self) -> Point { @center - polar(@craft_reach, @angle) }

// The circles that the net and the craft travel, each with a wake that's longer at a faster spin.
pub fn draw_sweep(pen: Pen, pose: Pose, radians_a_second: F64) {
  for (reach, angle) in [(pose.reach, pose.angle), (pose.craft_reach, pose.angle + pi)] {
    pen.set_line_dash([1, 8])
    ring(pen, pose.center, reach, 1.5, "{ink}48")
    pen.set_line_dash(List<Int>())
    for part in 1..=12 {
      tail = angle - radians_a_second * F64(part) * 0.1
      arc(pen, pose.center, reach, tail, angle, 3.0, "{ink}0e")
    }
  }
}

pub fn draw_tether(pen: Pen, pose: Pose, load: Load) {
  line(pen, pose.craft(), pose.net(), 4.5, "{night}90")
  line(pen, pose.craft(), pose.net(), 2.0, "#d6e2f7")
  placed(pen, pose.craft(), pose.angle, pose.scale, () => draw_craft(pen))
  placed(pen, pose.net(), pose.angle, pose.scale, () => draw_notches(pen, load))
  placed(pen, pose.center, pose.angle, pose.scale * 0.7, () => draw_balance_mark(pen))
}

// Each piece in the load has a notch, where the rig would balance with just the earlier ones.
fn draw_notches(pen: Pen, load: Load) {
  var mass = 0
  for piece in load.pieces {
    x = -in_meters(reach_with(mass))
    line(pen, point(x, -0.35), point(x, 0.35), 0.1, gold)
    mass += piece.kind.mass
  }
}

// The quartered circle that engineers put at a center of mass.
fn draw_balance_mark(pen: Pen) {
  disc(pen, Point {}, 1.0, gold)
  pen.fill_style = night
  for from in [0.0, pi] {
    pen.begin_path()
    pen.move_to(0, 0)
    pen.arc(0, 0, 0.8, from, from + pi / 2.0)
    pen.fill()
  }
}
