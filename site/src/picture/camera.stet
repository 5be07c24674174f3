// Where things in the sky are on the screen.
import ../rules/net { full_radius }
import ../rules/rig { Rig }
import ../rules/vector { Vector, in_meters }
import ./areas { Circle, Clearing }
import ./shapes { Point, point }

// No rig's open net reaches further from the balance point than this, with the knots on its rim.
const sweep_radius = 27_500

// The sweep's room is drawn as this many meters to each side, which leaves half a meter round it.
const room_radius = 28.0

pub proof fn no_load_widens_the_sweep(rig: Rig) {
  claim rig.reach() + full_radius + 300 <= sweep_radius
}

// The place `focus` is shown at `center`, and `scale` is in pixels to a meter.
pub data Camera { focus: Vector, center: Point, scale: F64 }

// The part of the window that the rig's sweep would fill if no instrument were in the way.
pub data Room { top_left: Point, bottom_right: Point }

// The sweep fills its room, and is moved or shrunk as far as it has to be to lie in the clearing.
pub fn Camera.new(focus: Vector, room: Room, clearing: Clearing) -> Camera {
  (middle, size) = ((room.top_left + room.bottom_right) / 2.0, room.bottom_right - room.top_left)
  wanted_radius = in_meters(sweep_radius) * scale_for(min(size.x, size.y) / 2.0, room_radius)
  sweep = clearing.fit(Circle.rounded(middle, wanted_radius))
  scale = scale_for(F64(sweep.radius), in_meters(sweep_radius))
  Camera { focus, center: point(F64(sweep.x), F64(sweep.y)), scale }
}

// However small the window is, a meter gets a pixel.
fn scale_for(pixels: F64, meters: F64) -> F64 { max(pixels / meters, 1.0) }

pub fn Camera.circle(self, place: Vector, radius: Int) -> Circle {
  Circle.rounded(@show(place), @pixels(radius))
}

pub fn Camera.show(self, place: Vector) -> Point {
  @center + point(@pixels(place.x - @focus.x), @pixels(place.y - @focus.y))
}

pub fn Camera.pixels(self, length: Int) -> F64 { in_meters(length) * @scale }
