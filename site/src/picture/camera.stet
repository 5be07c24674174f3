// Where things in the sky are on the screen.
import ../rules/vector { Vector, in_meters }
import ./shapes { Point, point }

// An empty rig's open net just fits in a circle of this many meters.
const view_radius = 28.0

// The place `focus` is shown at `center`, and `scale` is in pixels to a meter.
pub data Camera { focus: Vector, center: Point, scale: F64 }

// Fits the rig's sweep between two corners of the window.
pub fn Camera.new(focus: Vector, top_left: Point, bottom_right: Point) -> Camera {
  room = bottom_right - top_left
  scale = max(min(room.x, room.y) / 2.0 / view_radius, 1.0)
  Camera { focus, center: (top_left + bottom_right) / 2.0, scale }
}

pub fn Camera.show(self, place: Vector) -> Point {
  @center + point(@pixels(place.x - @focus.x), @pixels(place.y - @focus.y))
}

pub fn Camera.pixels(self, length: Int) -> F64 { in_meters(length) * @scale }
