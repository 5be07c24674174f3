// Draws the tags at the places that tags.stet has found, each joined to a ring round its piece.
import ../rules/flight { Flight }
import ../rules/forecast { Chance }
import ../rules/vector { Vector }
import ../words { dollars, spin_change }
import ./areas { Area }
import ./camera { Camera }
import ./chance_color { color_of }
import ./outlook { notice }
import ./shapes {
  Pen, Point, faded, gold, label, line, night, placed, point, polar, polygon, progress, ring, slab,
  stroke,
}
import ./tags { Tag, line_end }

// A ring closes in on a piece for this long, and meets it as the piece enters the net.
const approach = 1100

const arrowhead = [(0.0, 0.0), (12.0, -6.0), (12.0, 6.0)]

// The rings and the lines come first, so that none of them crosses a tag's words.
pub fn draw_tags(pen: Pen, camera: Camera, flight: Flight, tags: [Tag]) {
  for tag in tags {
    faded(pen, opacity_of(tag, flight), () => draw_pointer(pen, camera, flight, tag))
  }

  for tag in tags {
    faded(pen, opacity_of(tag, flight), () => draw_words(pen, flight, tag))
  }
}

fn opacity_of(tag: Tag, flight: Flight) -> F64 {
  progress(flight.time, tag.chance.from - notice, 400)
}

// A ring round the piece, and a line from that to its tag. While the piece is off the screen, the
// line ends in an arrow at the edge.
fn draw_pointer(pen: Pen, camera: Camera, flight: Flight, tag: Tag) {
  (piece, color) = (tag.chance.piece, color_of(tag.chance, flight))
  (place, radius) = (camera.show(piece.position(flight.time)), camera.pixels(piece.kind.radius))
  near = progress(flight.time, tag.chance.from - approach, approach)
  closing_radius = radius + (1.0 - near) * camera.scale * 4.5
  ring(pen, place, radius, 2.0, color)
  faded(pen, near * 0.8, () => ring(pen, place, closing_radius, 1.5, color))

  (anchor, end) = (point_at(tag.anchor.center()), point_at(line_end(tag.anchor, tag.place.offset)))
  is_off_screen = not tag.anchor.overlaps(Area.around(place.x, place.y, 0.0, 0.0))
  step = end - if is_off_screen { anchor } else { place }
  angle = step.y.atan2(step.x)
  start = if is_off_screen { anchor } else { place + polar(radius, angle) }
  line(pen, start, end - polar(tag.area().size().y / 2.0, angle), 2.0, color)
  if is_off_screen {
    placed(pen, anchor, angle, 1.0, () => polygon(pen, arrowhead, color))
  }
}

fn point_at(pixel: Vector) -> Point { point(F64(pixel.x), F64(pixel.y)) }

fn draw_words(pen: Pen, flight: Flight, tag: Tag) {
  (middle, size) = (tag.area().middle(), tag.area().size() - point(2.0, 2.0))
  color = color_of(tag.chance, flight)
  (value, change) = tag_words(tag.chance, flight)
  slab(pen, middle.x, middle.y, size.x, size.y, "{night}d8", round: size.y / 2.0)
  stroke(pen, 1.0, color)
  label(pen, value, middle - point(23.0, 0.0), 13, gold)
  label(pen, change, middle + point(20.0, 0.0), 13, color)
}

pub fn tag_words(chance: Chance, flight: Flight) -> (Text, Text) {
  (dollars(chance.piece.kind.value), spin_change(flight.rig.spin(), chance.spin))
}
