// A drawing of each kind of junk, and of the craft.
import math { tau }
import ../rules/junk { Kind }
import ./parts { Part, draw_cells }
import ./shapes { Pen, Point, gold, line, point, polygon, slab }

const white = "#eef2f8"
const steel = "#aab6c8"
const slate = "#65728a"
const soot = "#2b3448"
const foil = "#e9ae3f"
const bronze = "#b47a26"
const rust = "#c8623e"

const sprites = Kind.all.map(parts_of)
const oversized = Kind.all.filter(kind => not sprites[Int(kind)].all(part => part.extent() <= 1.0))

// Each drawing fits in a circle of radius 1, so a piece that counts as wholly inside the net looks
// it too.
claim oversized.is_empty()

pub fn draw_sprite(pen: Pen, kind: Kind) {
  for part in sprites[Int(kind)] { part.draw(pen) }
}

fn parts_of(kind: Kind) -> List<Part> {
  match kind {
    :panel => [
      :line(point(-0.94, 0.14), point(-0.6, 0.0), 0.09, steel),
      :cells(-0.08, 0.0, 3, 2, 0.38),
      :cells(0.68, -0.19, 1, 1, 0.38),
      :polygon([(0.52, 0.04), (0.8, 0.04), (0.52, 0.34)], "#2853bd"),
    ]
    :tank => [
      :slab(0.0, 0.0, 1.94, 0.3, slate, 0.06),
      :disc(Point {}, 0.8, slate),
      :disc(point(-0.07, -0.07), 0.7, steel),
      :slab(0.0, 0.0, 0.24, 1.6, rust, 0.06),
      :arc(Point {}, 0.54, 3.3, 4.1, 0.1, white),
    ]
    :booster => [
      :polygon([(-0.55, -0.12), (-0.94, -0.3), (-0.94, 0.3), (-0.55, 0.12)], slate),
      :slab(0.13, 0.0, 1.5, 0.72, steel, 0.1),
      :slab(0.5, 0.0, 0.24, 0.72, rust, 0.0),
      :slab(-0.4, 0.0, 0.08, 0.72, soot, 0.0),
      :slab(0.86, 0.0, 0.1, 0.6, soot, 0.03),
      :slab(0.11, 0.25, 1.42, 0.22, "#0a102455", 0.06),
      :slab(0.1, -0.2, 1.3, 0.07, "#ffffff77", 0.03),
    ]
    :cubesat => [
      :line(point(-0.67, -0.67), point(0.67, 0.67), 0.08, steel),
      :line(point(0.67, -0.67), point(-0.67, 0.67), 0.08, steel),
      :slab(0.0, 0.0, 1.06, 1.06, foil, 0.1),
      :cells(0.0, 0.0, 2, 2, 0.36),
    ]
    :dish => [
      :slab(-0.6, 0.0, 0.56, 0.52, foil, 0.08),
      :line(point(0.12, -0.72), point(0.8, 0.0), 0.06, steel),
      :line(point(0.12, 0.72), point(0.8, 0.0), 0.06, steel),
      :bowl(0.14, 0.6, 0.92, white),
      :slab(0.14, 0.0, 0.12, 1.86, steel, 0.06),
      :disc(point(0.8, 0.0), 0.14, rust),
    ]
    :weather => [
      :cells(-0.48, 0.0, 3, 3, 0.25),
      :line(point(0.34, -0.85), point(0.34, 0.8), 0.06, steel),
      :disc(point(0.34, 0.78), 0.11, white),
      :slab(0.36, 0.0, 0.88, 0.96, foil, 0.18),
      :disc(point(0.36, 0.0), 0.31, white),
      :disc(point(0.36, 0.0), 0.2, "#14628a"),
    ]
    :relay => [
      :line(point(-0.5, 0.0), point(0.5, 0.0), 0.07, steel),
      :cells(-0.64, 0.0, 3, 3, 0.19),
      :cells(0.64, 0.0, 3, 3, 0.19),
      :slab(0.0, 0.0, 0.52, 0.76, foil, 0.06),
      :slab(0.14, 0.0, 0.22, 0.72, bronze, 0.04),
      :disc(point(0.0, -0.58), 0.27, white),
      :arc(point(0.0, -0.58), 0.11, 0.0, tau, 0.05, slate),
      :disc(point(0.0, 0.58), 0.27, white),
      :arc(point(0.0, 0.58), 0.11, 0.0, tau, 0.05, slate),
    ]
    :telescope => [
      :line(point(-0.2, -0.5), point(-0.2, 0.5), 0.05, steel),
      :cells(-0.2, -0.58, 5, 2, 0.165),
      :cells(-0.2, 0.58, 5, 2, 0.165),
      :slab(0.28, 0.0, 1.04, 0.5, white, 0.03),
      :slab(-0.54, 0.0, 0.76, 0.64, foil, 0.08),
      :slab(-0.05, 0.17, 1.68, 0.16, "#0a102440", 0.0),
      :slab(0.3, 0.0, 0.07, 0.5, gold, 0.0),
      :slab(0.78, 0.0, 0.1, 0.5, soot, 0.04),
      :line(point(0.74, -0.26), point(0.8, -0.53), 0.07, white),
    ]
    :probe => [
      :line(Point {}, point(0.84, 0.0), 0.09, foil),
      :disc(point(0.84, 0.0), 0.15, gold),
      :line(Point {}, point(-0.42, 0.72), 0.09, foil),
      :disc(point(-0.42, 0.72), 0.15, gold),
      :line(Point {}, point(-0.42, -0.72), 0.09, foil),
      :disc(point(-0.42, -0.72), 0.15, gold),
      :disc(Point {}, 0.58, gold),
      :arc(Point {}, 0.36, 0.0, tau, 0.07, bronze),
      :disc(Point {}, 0.14, "#fffbe8"),
    ]
  }
}

// The cleanup craft, in meters, with its tether leaving along the x axis.
pub fn draw_craft(pen: Pen) {
  line(pen, point(-0.6, -2.4), point(-0.6, 2.4), 0.24, steel)
  for side in [-3.1, 3.1] { draw_cells(pen, -0.6, side, 2, 3, 0.85) }
  polygon(pen, [(-2.0, -0.5), (-3.1, -0.95), (-3.1, 0.95), (-2.0, 0.5)], slate)
  polygon(pen, [(0.8, -0.9), (1.8, -0.35), (1.8, 0.35), (0.8, 0.9)], steel)
  slab(pen, -0.6, 0.0, 3.4, 2.9, white, round: 1.0)
  slab(pen, -1.45, 0.0, 0.5, 2.84, "#ff7a45", round: 0.1)
  slab(pen, 0.0, 0.0, 1.3, 1.9, "#12264d", round: 0.6)
  for side in [-0.4, 0.4] { slab(pen, 0.1, side, 0.55, 0.3, "#7ff5e0", round: 0.15) }
}
