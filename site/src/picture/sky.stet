// The stars and the Earth, which are only scenery.
import browser
import math { tau }
import random { Rng }
import ../rules/orbits { Orbit }
import ./shapes { Pen, Point, disc, night, placed, point, polar, polygon }

// `size` is the Earth's radius, as a multiple of the window's longer side.
table Light | space: Str | haze: Str | sea: Str  | land: Str | cloud: Str | cities: F64 | size: F64 {
  day       | "#10285a"  | "#62b8ff" | "#134b96" | "#2f7660" | "#e4f1ff"  | 0.0         | 1.1
  monsoon   | "#0b3048"  | "#6fe3e8" | "#0e5573" | "#2c7457" | "#e0fbff"  | 0.0         | 0.9
  dusk      | "#35194f"  | "#ff9a76" | "#2c2a6b" | "#51386a" | "#ffc0b0"  | 0.6         | 1.2
  far       | "#141730"  | "#8ea6ff" | "#1c3478" | "#355a66" | "#ccd6ff"  | 0.2         | 0.3
  ember     | "#40141f"  | "#ff6b5c" | "#2a1738" | "#4d2836" | "#e58f86"  | 0.9         | 1.5
  aurora    | "#092a33"  | "#4df0b0" | "#091d38" | "#14353f" | "#5f9fa8"  | 1.0         | 0.8
}

table light_of(orbit: Orbit) -> Light {
  :parking   => :day
  :weather   => :monsoon
  :crosstown => :dusk
  :graveyard => :far
  :storm     => :ember
  :uncharted => :aurora
}

pub fn draw_sky(pen: Pen, size: Point, orbit: Orbit) {
  light = light_of(orbit)
  space = pen.create_linear_gradient(0, 0, 0, size.y)
  space.add_color_stop(0, night)
  space.add_color_stop(1, light.space)
  pen.fill_style = space
  pen.fill_rect(0, 0, size.x, size.y)
  draw_stars(pen, size, light)

  radius = max(size.x, size.y) * light.size
  center = point(size.x * 0.26, size.y * 0.7 + radius)
  placed(pen, center, 0.0, radius, () => draw_earth(pen, light))
}

fn draw_stars(pen: Pen, size: Point, light: Light) {
  var rng = random.new(Int(light))
  for index in 0..(size.x * size.y / 1200.0).to_int_clamped() {
    // Most of them crowd along the Milky Way.
    x = rng.float()
    y = if index % 5 < 2 { rng.float() } else { x * 0.7 - 0.05 + rng.normal() * 0.07 }
    brightness = rng.float().powi(5)
    color = "rgb(223 233 255 / {0.2 + brightness * 0.7})"
    disc(pen, point(x * size.x, y * size.y), 0.6 + brightness * 0.7, color)
  }
}

fn draw_earth(pen: Pen, light: Light) {
  var rng = random.new(Int(light))
  disc(pen, Point {}, 1.0, light.sea)
  for _ in 0..18 {
    (place, size) = (anywhere(edit rng), 0.02 + 0.12 * rng.float().powi(2))
    draw_patch(pen, place, point(size * 1.3, size), light.land, edit rng)
    for _ in 0..(size * 900.0).to_int_clamped() {
      city = on_globe(place + point(rng.normal(), rng.normal()) * size * 0.36)
      disc(pen, city, 0.0007, "rgb(255 217 138 / {light.cities * rng.float()})")
    }
  }

  for _ in 0..34 {
    front = anywhere(edit rng)
    for _ in 0..16 {
      size = 0.003 + 0.016 * rng.float().powi(2)
      place = front + point(rng.normal() * 0.05, rng.normal() * 0.013)
      draw_patch(pen, place, point(size * 3.0, size), "{light.cloud}30", edit rng)
    }
  }

  draw_air(pen, light)
}

// A place on the globe is an angle round its upper edge, and then an angle in from that edge.
fn anywhere(edit rng: Rng) -> Point { point(-0.4 - rng.float() * 2.2, 0.08 + rng.float() * 0.85) }
fn on_globe(place: Point) -> Point { polar(max(place.y, 0.0).cos(), place.x) }

// A ragged oval, whose outline is the sum of ever smaller ripples.
fn draw_patch(pen: Pen, center: Point, size: Point, color: Str, edit rng: Rng) {
  var ripples = List<(F64, F64)>()
  for count in [2.0, 3.0, 5.0, 8.0, 13.0, 21.0, 34.0] { ripples.push((count, rng.float() * tau)) }
  corners = List.filled_by(160, index => {
    angle = F64(index) / 160.0 * tau
    swell = ripples.sum(((count, phase)) => (angle * count + phase).sin() * 0.5 / count)
    edge = polar(1.0 + swell, angle)
    corner = on_globe(center + point(edge.x * size.x, edge.y * size.y))
    (corner.x, corner.y)
  })

  polygon(pen, corners, color)
}

fn draw_air(pen: Pen, light: Light) {
  // The middle is shaded so that junk shows against it, and the air glows at the edge.
  air = pen.create_radial_gradient(0, 0, 0.7, 0, 0, 1.1)
  air.add_color_stop(0, "{night}d0")
  air.add_color_stop(0.35, "{night}a0")
  air.add_color_stop(0.66, "{light.sea}30")
  air.add_color_stop(0.73, "{light.haze}70")
  air.add_color_stop(0.752, "{light.haze}f0")
  air.add_color_stop(0.775, "{light.haze}50")
  air.add_color_stop(0.84, "{light.haze}18")
  air.add_color_stop(1, "{light.haze}00")
  pen.fill_style = air
  pen.begin_path()
  pen.arc(0, 0, 1.1, 0, tau)
  pen.fill()
}
