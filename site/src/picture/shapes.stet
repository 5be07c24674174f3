// The shapes and colors that all of the drawings share.
import browser
import math { tau }

pub type Pen = CanvasRenderingContext2D

// These match the variables in style.css.
pub const ink = "#eaf1ff"
pub const night = "#070b18"
pub const gold = "#ffd166"
pub const mint = "#5cf2b0"
pub const ember = "#ff8a5c"
pub const ice = "#6cc7ff"

pub data Point { x: F64 = 0.0, y: F64 = 0.0 }
pub Point is vector

pub fn point(x: F64, y: F64) -> Point { Point { x, y } }
pub fn polar(length: F64, angle: F64) -> Point { point(angle.cos(), angle.sin()) * length }

// Goes from 0 to 1 as `part` does, quickly at first, and stays there.
pub fn ease_out(part: F64) -> F64 { 1.0 - (1.0 - part.clamp(0.0, 1.0)).powi(3) }

// How far `time` is through something that lasts for `length` from `start`, from 0 to 1.
pub fn progress(time: Int, start: Int, length: Int) -> F64 {
  (F64(time - start) / F64(length)).clamp(0.0, 1.0)
}

// Runs `draw` with the origin moved to `place`, and then puts the pen back as it was.
pub fn placed(pen: Pen, place: Point, angle: F64, scale: F64, draw: fn()) {
  pen.save()
  pen.translate(place.x, place.y)
  pen.rotate(angle)
  pen.scale(scale, scale)
  draw()
  pen.restore()
}

pub fn faded(pen: Pen, opacity: F64, draw: fn()) {
  if opacity <= 0.0 { return }
  pen.save()
  pen.global_alpha = pen.global_alpha * min(opacity, 1.0)
  draw()
  pen.restore()
}

pub fn disc(pen: Pen, center: Point, radius: F64, color: Str) {
  pen.begin_path()
  pen.arc(center.x, center.y, radius, 0, tau)
  pen.fill_style = color
  pen.fill()
}

pub fn arc(pen: Pen, center: Point, radius: F64, from: F64, to: F64, width: F64, color: Str) {
  pen.begin_path()
  pen.arc(center.x, center.y, radius, from, to, to < from)
  stroke(pen, width, color)
}

pub fn ring(pen: Pen, center: Point, radius: F64, width: F64, color: Str) {
  arc(pen, center, radius, 0.0, tau, width, color)
}

pub fn line(pen: Pen, from: Point, to: Point, width: F64, color: Str) {
  pen.begin_path()
  pen.move_to(from.x, from.y)
  pen.line_to(to.x, to.y)
  stroke(pen, width, color)
}

pub fn stroke(pen: Pen, width: F64, color: Str) {
  pen.line_width = width
  pen.stroke_style = color
  pen.stroke()
}

// A rectangle that's centered on (x, y).
pub fn slab(pen: Pen, x: F64, y: F64, width: F64, height: F64, color: Str, round: F64 = 0.0) {
  pen.begin_path()
  pen.round_rect(x - width / 2.0, y - height / 2.0, width, height, round)
  pen.fill_style = color
  pen.fill()
}

pub fn polygon(pen: Pen, corners: [(F64, F64)], color: Str) {
  pen.begin_path()
  for (x, y) in corners { pen.line_to(x, y) }
  pen.fill_style = color
  pen.fill()
}

// A soft light. Its color has to be written as #rrggbb.
pub fn glow(pen: Pen, center: Point, radius: F64, color: Str) {
  light = pen.create_radial_gradient(center.x, center.y, 0, center.x, center.y, radius)
  light.add_color_stop(0, "{color}aa")
  light.add_color_stop(0.4, "{color}38")
  light.add_color_stop(1, "{color}00")
  pen.fill_style = light
  pen.fill_rect(center.x - radius, center.y - radius, radius * 2.0, radius * 2.0)
}

// Centered text, with a dark edge so that it can be read over anything.
pub fn label(pen: Pen, text: Str, center: Point, size: Int, color: Str) {
  pen.font = "700 {size}px system-ui, sans-serif"
  pen.text_align = :center
  pen.text_baseline = :middle
  pen.line_width = 4
  pen.stroke_style = "{night}cc"
  pen.stroke_text(text, center.x, center.y)
  pen.fill_style = color
  pen.fill_text(text, center.x, center.y)
}
