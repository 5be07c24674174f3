// Parts of the screen, in whole pixels, for keeping one thing clear of another.
import ../rules/vector { Vector, nearest }
import ./shapes { Point, point }

pub data Area { left: Int = 0, top: Int = 0, right: Int, bottom: Int }
pub data Circle { x: Int, y: Int, radius: Int }

// The smallest area that has all of a box whose edges may lie between pixels.
pub fn Area.around(x: F64, y: F64, width: F64, height: F64) -> Area {
  Area {
    left: nearest(x.floor()),
    top: nearest(y.floor()),
    right: nearest((x + width).ceil()),
    bottom: nearest((y + height).ceil()),
  }
}

pub fn Area.middle(self) -> Point { point(F64(@left + @right), F64(@top + @bottom)) / 2.0 }
pub fn Area.size(self) -> Point { point(F64(@right - @left), F64(@bottom - @top)) }

pub fn Area.grown(self, margin: Int) -> Area {
  Area {
    left: @left - margin,
    top: @top - margin,
    right: @right + margin,
    bottom: @bottom + margin,
  }
}

pub fn Area.contains(self, other: Area) -> Bool {
  @left <= other.left and other.right <= @right and @top <= other.top and other.bottom <= @bottom
}

pub fn Area.overlaps(self, other: Area) -> Bool {
  @left < other.right and other.left < @right and @top < other.bottom and other.top < @bottom
}

// Whether the straight line between two points passes through the area.
pub fn Area.is_crossed(self, from: Vector, to: Vector) -> Bool {
  if max(from.x, to.x) <= @left or min(from.x, to.x) >= @right { return false }
  if max(from.y, to.y) <= @top or min(from.y, to.y) >= @bottom { return false }
  corners = [(@left, @top), (@right, @top), (@left, @bottom), (@right, @bottom)]
  sides = corners.map(((x, y)) => to.minus(from).cross(Vector { x, y }.minus(from)))
  sides.any(side => side > 0) and sides.any(side => side < 0)
}

// The square of the distance to the nearest point of the area.
pub fn Area.gap_squared(self, x: Int, y: Int) -> Int {
  (across, down) = (max(max(@left - x, x - @right), 0), max(max(@top - y, y - @bottom), 0))
  across * across + down * down
}

pub fn Circle.rounded(center: Point, radius: F64) -> Circle {
  Circle { x: nearest(center.x), y: nearest(center.y), radius: nearest(radius) }
}

pub fn Circle.center(self) -> Vector { Vector { x: @x, y: @y } }

// The nearest circle of the same size whose center is in the area.
pub fn Circle.held_in(self, area: Area) -> Circle {
  Circle { x: @x.clamp(area.left, area.right), y: @y.clamp(area.top, area.bottom), radius: @radius }
}

pub fn Circle.bounds(self) -> Area {
  Area { left: @x - @radius, top: @y - @radius, right: @x + @radius, bottom: @y + @radius }
}

pub fn Circle.overlaps(self, area: Area) -> Bool { area.gap_squared(@x, @y) < @radius * @radius }

// What the player can see of the sky: the window, less the instruments that lie over it.
pub data Clearing { window: Area, instruments: List<Area> }

pub fn Clearing.shows(self, area: Area) -> Bool {
  @window.contains(area) and not @instruments.any(instrument => instrument.overlaps(area))
}

pub fn Clearing.shows_circle(self, circle: Circle) -> Bool {
  @window.contains(circle.bounds()) and not @instruments.any(area => circle.overlaps(area))
}

// Moves a circle up or down until all of it can be seen, and shrinks it only if it has to.
pub fn Clearing.fit(self, wanted: Circle) -> Circle {
  require wanted.radius >= 0
  claim result.x == wanted.x and 0 <= result.radius <= wanted.radius
  claim result.radius == 0 or @shows_circle(result)
  claim if @shows_circle(wanted) { result == wanted }

  if @shows_circle(wanted) { return wanted }
  var best = Circle { ..wanted, radius: 0 }
  for shift in 0..@window.bottom {
    for y in [wanted.y + shift, wanted.y - shift] {
      while best.radius < wanted.radius {
        larger = Circle { x: wanted.x, y, radius: best.radius + 1 }
        if not @shows_circle(larger) { break }
        best = larger
      }
    }
  }

  best
}

// The claims about tags and the sweep go by the tests above. These say what those tests mean.
spec fn has_point(area: Area, x: Int, y: Int) -> Bool {
  area.left < x < area.right and area.top < y < area.bottom
}

pub proof fn a_shared_point_is_an_overlap(a: Area, b: Area, x: Int, y: Int) {
  claim if has_point(a, x, y) and has_point(b, x, y) { a.overlaps(b) }
}

pub proof fn all_of_a_shown_area_is_in_sight(clearing: Clearing, area: Area, x: Int, y: Int) {
  require clearing.shows(area), has_point(area, x, y)
  claim has_point(clearing.window, x, y)
  claim every instrument in clearing.instruments { not has_point(instrument, x, y) }
}

pub proof fn all_of_a_shown_circle_is_in_sight(clearing: Clearing, circle: Circle, x: Int, y: Int) {
  require clearing.shows_circle(circle), circle.radius >= 0
  require (x - circle.x) * (x - circle.x) + (y - circle.y) * (y - circle.y)
    < circle.radius * circle.radius
  claim has_point(clearing.window, x, y)
  claim every instrument in clearing.instruments { not has_point(instrument, x, y) }
}
