// What a piece of junk's drawing is made of. The parts are values, so that they can be measured.
import browser
import math { tau }
import ./shapes { Pen, Point, arc, disc, line, polygon, slab }

pub type Part =
  | slab(x: F64, y: F64, width: F64, height: F64, color: Literal, round: F64)
  | disc(center: Point, radius: F64, color: Literal)
  | arc(center: Point, radius: F64, from: F64, to: F64, width: F64, color: Literal)
  | line(from: Point, to: Point, width: F64, color: Literal)
  | polygon(corners: List<(F64, F64)>, color: Literal)
  | cells(x: F64, y: F64, columns: Int, rows: Int, cell: F64)
  // The left half of an ellipse that's centered on (x, 0).
  | bowl(x: F64, depth: F64, radius: F64, color: Literal)

// A frame adds this share of one cell to the width and the height of its solar cells.
const frame = 0.12

// None of the part's paint is further than this from the origin.
pub fn Part.extent(self) -> F64 {
  match self {
    :slab(x, y, width, height, _, _) => farthest_corner(x, y, width, height)
    :disc(center, radius, _) => distance(center) + radius
    :arc(center, radius, _, _, width, _) => distance(center) + radius + width / 2.0
    :line(from, to, width, _) => max(distance(from), distance(to)) + width / 2.0
    :polygon(corners, _) => corners.map(((x, y)) => distance(Point { x, y })).max() else 0.0
    :cells(x, y, columns, rows, cell) =>
      farthest_corner(x, y, (F64(columns) + frame) * cell, (F64(rows) + frame) * cell)
    :bowl(x, depth, radius, _) if x >= 0.0 => distance(Point { x, y: max(depth, radius) })
    :bowl(x, depth, radius, _) => max(depth, radius) - x
  }
}

fn distance(place: Point) -> F64 { (place.x * place.x + place.y * place.y).sqrt() }

fn farthest_corner(x: F64, y: F64, width: F64, height: F64) -> F64 {
  distance(Point { x: x.abs() + width.abs() / 2.0, y: y.abs() + height.abs() / 2.0 })
}

pub fn Part.draw(self, pen: Pen) {
  match self {
    :slab(x, y, width, height, color, round) => slab(pen, x, y, width, height, color, round: round)
    :disc(center, radius, color) => disc(pen, center, radius, color)
    :arc(center, radius, from, to, width, color) => arc(pen, center, radius, from, to, width, color)
    :line(from, to, width, color) => line(pen, from, to, width, color)
    :polygon(corners, color) => polygon(pen, corners, color)
    :cells(x, y, columns, rows, cell) => draw_cells(pen, x, y, columns, rows, cell)
    :bowl(x, depth, radius, color) => {
      pen.begin_path()
      pen.ellipse(x, 0, depth, radius, 0, tau / 4.0, tau * 3.0 / 4.0)
      pen.fill_style = color
      pen.fill()
    }
  }
}

// Solar cells in a frame that's centered on (x, y).
pub fn draw_cells(pen: Pen, x: F64, y: F64, columns: Int, rows: Int, cell: F64) {
  (width, height) = (F64(columns) * cell, F64(rows) * cell)
  slab(pen, x, y, width + cell * frame, height + cell * frame, "#9db9ee")
  for index in 0..columns * rows {
    left = x - width / 2.0 + (F64(index % columns) + 0.07) * cell
    top = y - height / 2.0 + (F64(index / columns) + 0.07) * cell
    pen.fill_style = if index % 5 == 1 { "#4a80ea" } else { "#2853bd" }
    pen.fill_rect(left, top, cell * 0.86, cell * 0.86)
  }
}
