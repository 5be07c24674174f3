// A drawing of each kind of junk. Each fits in a circle of radius 1, so that a piece which counts
// as wholly inside the net looks it too.
import browser
import ../rules/junk { Kind }
import ./shapes { Pen, Point, arc, disc, gold, line, point, polygon, ring, slab }

const white = "#eef2f8"
const steel = "#aab6c8"
const slate = "#65728a"
const soot = "#2b3448"
const foil = "#e9ae3f"
const bronze = "#b47a26"
const rust = "#c8623e"

pub fn draw_sprite(pen: Pen, kind: Kind) {
  match kind {
    :panel => draw_panel(pen)
    :tank => draw_tank(pen)
    :booster => draw_booster(pen)
    :cubesat => draw_cubesat(pen)
    :dish => draw_dish(pen)
    :weather => draw_weather_satellite(pen)
    :relay => draw_relay(pen)
    :telescope => draw_telescope(pen)
    :probe => draw_probe(pen)
  }
}

// Solar cells in a frame that's centered on (x, y).
pub fn draw_cells(pen: Pen, x: F64, y: F64, columns: Int, rows: Int, cell: F64) {
  (width, height) = (F64(columns) * cell, F64(rows) * cell)
  slab(pen, x, y, width + cell * 0.12, height + cell * 0.12, "#9db9ee")
  for index in 0..columns * rows {
    left = x - width / 2.0 + (F64(index % columns) + 0.07) * cell
    top = y - height / 2.0 + (F64(index / columns) + 0.07) * cell
    pen.fill_style = if index % 5 == 1 { "#4a80ea" } else { "#2853bd" }
    pen.fill_rect(left, top, cell * 0.86, cell * 0.86)
  }
}

fn draw_panel(pen: Pen) {
  line(pen, point(-0.94, 0.14), point(-0.6, 0.0), 0.09, steel)
  draw_cells(pen, -0.08, 0.0, 3, 2, 0.38)
  draw_cells(pen, 0.68, -0.19, 1, 1, 0.38)
  polygon(pen, [(0.52, 0.04), (0.8, 0.04), (0.52, 0.34)], "#2853bd")
}

fn draw_tank(pen: Pen) {
  slab(pen, 0.0, 0.0, 1.94, 0.3, slate, round: 0.06)
  disc(pen, Point {}, 0.8, slate)
  disc(pen, point(-0.07, -0.07), 0.7, steel)
  slab(pen, 0.0, 0.0, 0.24, 1.6, rust, round: 0.06)
  arc(pen, Point {}, 0.54, 3.3, 4.1, 0.1, white)
}

fn draw_booster(pen: Pen) {
  polygon(pen, [(-0.55, -0.12), (-0.94, -0.3), (-0.94, 0.3), (-0.55, 0.12)], slate)
  slab(pen, 0.13, 0.0, 1.5, 0.72, steel, round: 0.1)
  slab(pen, 0.5, 0.0, 0.24, 0.72, rust)
  slab(pen, -0.4, 0.0, 0.08, 0.72, soot)
  slab(pen, 0.86, 0.0, 0.1, 0.6, soot, round: 0.03)
  slab(pen, 0.11, 0.25, 1.42, 0.22, "#0a102455", round: 0.06)
  slab(pen, 0.1, -0.2, 1.3, 0.07, "#ffffff77", round: 0.03)
}

fn draw_cubesat(pen: Pen) {
  line(pen, point(-0.67, -0.67), point(0.67, 0.67), 0.08, steel)
  line(pen, point(0.67, -0.67), point(-0.67, 0.67), 0.08, steel)
  slab(pen, 0.0, 0.0, 1.06, 1.06, foil, round: 0.1)
  draw_cells(pen, 0.0, 0.0, 2, 2, 0.36)
}

fn draw_dish(pen: Pen) {
  slab(pen, -0.6, 0.0, 0.56, 0.52, foil, round: 0.08)
  for side in [-0.72, 0.72] { line(pen, point(0.12, side), point(0.8, 0.0), 0.06, steel) }
  pen.begin_path()
  pen.ellipse(0.14, 0, 0.6, 0.92, 0, 1.57, 4.71)
  pen.fill_style = white
  pen.fill()
  slab(pen, 0.14, 0.0, 0.12, 1.86, steel, round: 0.06)
  disc(pen, point(0.8, 0.0), 0.14, rust)
}

fn draw_weather_satellite(pen: Pen) {
  draw_cells(pen, -0.48, 0.0, 3, 3, 0.25)
  line(pen, point(0.34, -0.85), point(0.34, 0.8), 0.06, steel)
  disc(pen, point(0.34, 0.78), 0.11, white)
  slab(pen, 0.36, 0.0, 0.88, 0.96, foil, round: 0.18)
  disc(pen, point(0.36, 0.0), 0.31, white)
  disc(pen, point(0.36, 0.0), 0.2, "#14628a")
}

fn draw_relay(pen: Pen) {
  line(pen, point(-0.5, 0.0), point(0.5, 0.0), 0.07, steel)
  for side in [-0.64, 0.64] { draw_cells(pen, side, 0.0, 3, 3, 0.19) }
  slab(pen, 0.0, 0.0, 0.52, 0.76, foil, round: 0.06)
  slab(pen, 0.14, 0.0, 0.22, 0.72, bronze, round: 0.04)
  for side in [-0.58, 0.58] {
    disc(pen, point(0.0, side), 0.27, white)
    ring(pen, point(0.0, side), 0.11, 0.05, slate)
  }
}

fn draw_telescope(pen: Pen) {
  line(pen, point(-0.2, -0.5), point(-0.2, 0.5), 0.05, steel)
  for side in [-0.58, 0.58] { draw_cells(pen, -0.2, side, 5, 2, 0.165) }
  slab(pen, 0.28, 0.0, 1.04, 0.5, white, round: 0.03)
  slab(pen, -0.54, 0.0, 0.76, 0.64, foil, round: 0.08)
  slab(pen, -0.05, 0.17, 1.68, 0.16, "#0a102440")
  slab(pen, 0.3, 0.0, 0.07, 0.5, gold)
  slab(pen, 0.78, 0.0, 0.1, 0.5, soot, round: 0.04)
  line(pen, point(0.74, -0.26), point(0.8, -0.53), 0.07, white)
}

fn draw_probe(pen: Pen) {
  for tip in [point(0.84, 0.0), point(-0.42, 0.72), point(-0.42, -0.72)] {
    line(pen, Point {}, tip, 0.09, foil)
    disc(pen, tip, 0.15, gold)
  }

  disc(pen, Point {}, 0.58, gold)
  ring(pen, Point {}, 0.36, 0.07, bronze)
  disc(pen, Point {}, 0.14, "#fffbe8")
}

// The cleanup craft, in meters, with its tether leaving along the x axis.
pub fn draw_craft(pen: Pen) {
  line(pen, point(-0.6, -2.4), point(-0.6, 2.4), 0.24, steel)
  for side in [-3.1, 3.1] { draw_cells(pen, -0.6, side, 2, 3, 0.85) }
  polygon(pen, [(-2.0, -0.5), (-3.1, -0.95), (-3.1, 0.95), (-2.0, 0.5)], slate)
  polygon(pen, [(0.8, -0.9), (1.8, -0.35), (1.8, 0.35), (0.8, 0.9)], steel)
  slab(pen, -0.6, 0.0, 3.4, 2.9, white, round: 1.0)
  slab(pen, -1.45, 0.0, 0.5, 2.84, "#ff7a45", round: 0.1)
  slab(pen, 0.0, 0.0, 1.3, 1.9, "#12264d", round: 0.6)
  for side in [-0.4, 0.4] { slab(pen, 0.1, side, 0.55, 0.3, "#7ff5e0", round: 0.15) }
}
