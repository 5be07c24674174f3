// Where things in the sky are on the screen.
import ../rules/net { full_radius }
import ../rules/rig { Rig }
import ../rules/vector { Vector, in_meters }
import ./areas { Circle, Clearing }
import ./shapes { Point, point }

// An empty rig's open net just fits in a circle of this many meters.
const view_radius = 28.0

// No rig's open net reaches further from the balance point than this, with the knots on its rim.
const sweep_radius = 27_500

pub proof fn no_load_widens_the_sweep(rig: Rig) {
  claim rig.reach() + full_radius + 300 <= sweep_radius
}

// The place `focus` is shown at `center`, and `scale` is in pixels to a meter.
pub data Camera { focus: Vector, center: Point, scale: F64 }

// Fits the rig's sweep between two corners of the window.
pub fn Camera.new(focus: Vector, top_left: Point, bottom_right: Point) -> Camera {
  room = bottom_right - top_left
  scale = max(min(room.x, room.y) / 2.0 / view_radius, 1.0)
  Camera { focus, center: (top_left + bottom_right) / 2.0, scale }
}

// Moves the sweep out from under the instruments.
pub fn Camera.kept_in(self, clearing: Clearing) -> Camera {
  sweep = clearing.fit(@circle(@focus, sweep_radius))
  scale = max(F64(sweep.radius) / in_meters(sweep_radius), 1.0)
  Camera { focus: @focus, center: point(F64(sweep.x), F64(sweep.y)), scale }
}

pub fn Camera.circle(self, place: Vector, radius: Int) -> Circle {
  Circle.rounded(@show(place), @pixels(radius))
}

pub fn Camera.show(self, place: Vector) -> Point {
  @center + point(@pixels(place.x - @focus.x), @pixels(place.y - @focus.y))
}

pub fn Camera.pixels(self, length: Int) -> F64 { in_meters(length) * @scale }
