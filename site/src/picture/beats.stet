// Shows the forecast in two ways: as a tag on each piece, and as notes on a moving strip.
import ../rules/flight { Flight }
import ../rules/forecast { Chance, look_ahead }
import ../rules/vector { Vector }
import ../words { dollars, spin_change }
import ./areas { Area }
import ./camera { Camera }
import ./notes { Note, stack_notes }
import ./outlook { notice }
import ./shapes {
  Pen, Point, ember, faded, gold, ice, ink, label, line, mint, night, placed, point, polar, polygon,
  progress, ring, slab, stroke,
}
import ./sprites { draw_sprite }
import ./tags { Tag, line_end }

// A ring closes in on a piece for this long, and meets it as the piece enters the net.
const approach = 1100

const arrowhead = [(0.0, 0.0), (12.0, -6.0), (12.0, 6.0)]
const note_height = 42.0

fn color_of(chance: Chance, flight: Flight) -> Str {
  if flight.mouth().surrounds(chance.piece, flight.time) { return mint }
  if chance.spin > flight.rig.spin() { ember } else { ice }
}

// The rings and the lines come first, so that none of them crosses a tag's words.
pub fn draw_tags(pen: Pen, camera: Camera, flight: Flight, tags: [Tag]) {
  for tag in tags {
    faded(pen, opacity_of(tag, flight), () => draw_pointer(pen, camera, flight, tag))
  }

  for tag in tags {
    faded(pen, opacity_of(tag, flight), () => draw_words(pen, flight, tag))
  }
}

fn opacity_of(tag: Tag, flight: Flight) -> F64 {
  progress(flight.time, tag.chance.from - notice, 400)
}

// A ring round the piece, and a line from that to its tag. While the piece is off the screen, the
// line ends in an arrow at the edge.
fn draw_pointer(pen: Pen, camera: Camera, flight: Flight, tag: Tag) {
  (piece, color) = (tag.chance.piece, color_of(tag.chance, flight))
  (place, radius) = (camera.show(piece.position(flight.time)), camera.pixels(piece.kind.radius))
  near = progress(flight.time, tag.chance.from - approach, approach)
  closing_radius = radius + (1.0 - near) * camera.scale * 4.5
  ring(pen, place, radius, 2.0, color)
  faded(pen, near * 0.8, () => ring(pen, place, closing_radius, 1.5, color))

  (anchor, end) = (point_at(tag.anchor.center()), point_at(line_end(tag.anchor, tag.place.offset)))
  is_off_screen = not tag.anchor.overlaps(Area.around(place.x, place.y, 0.0, 0.0))
  step = end - if is_off_screen { anchor } else { place }
  angle = step.y.atan2(step.x)
  start = if is_off_screen { anchor } else { place + polar(radius, angle) }
  line(pen, start, end - polar(tag.area().size().y / 2.0, angle), 2.0, color)
  if is_off_screen {
    placed(pen, anchor, angle, 1.0, () => polygon(pen, arrowhead, color))
  }
}

fn point_at(pixel: Vector) -> Point { point(F64(pixel.x), F64(pixel.y)) }

fn draw_words(pen: Pen, flight: Flight, tag: Tag) {
  (middle, size) = (tag.area().middle(), tag.area().size() - point(2.0, 2.0))
  color = color_of(tag.chance, flight)
  (value, change) = tag_words(tag.chance, flight)
  slab(pen, middle.x, middle.y, size.x, size.y, "{night}d8", round: size.y / 2.0)
  stroke(pen, 1.0, color)
  label(pen, value, middle - point(23.0, 0.0), 13, gold)
  label(pen, change, middle + point(20.0, 0.0), 13, color)
}

pub fn tag_words(chance: Chance, flight: Flight) -> (Text, Text) {
  (dollars(chance.piece.kind.value), spin_change(flight.rig.spin(), chance.spin))
}

// Time runs from right to left along the strip, and the present is at `now`.
data Strip { now: Point, length: F64, time: Int }

fn Strip.place(self, time: Int) -> Point {
  @now + point(@length * F64(time - @time) / F64(look_ahead), 0.0)
}

pub fn strip_area(window: Area) -> Area {
  left = max((window.right - 680) / 2, 8)
  Area { left, top: window.bottom - 70, right: window.right - left, bottom: window.bottom - 14 }
}

pub fn draw_strip(pen: Pen, window: Area, flight: Flight, chances: [Chance]) {
  area = strip_area(window)
  (middle, size) = (area.middle(), area.size())
  strip = Strip {
    now: point(F64(area.left) + 56.0, middle.y),
    length: size.x - 80.0,
    time: flight.time,
  }

  slab(pen, middle.x, middle.y, size.x, size.y, "{night}d8", round: 28.0)
  draw_bar_lines(pen, strip, flight)

  // A piece's picture may be wider than its note, so the bars go on top of all of those.
  notes = stack_notes(chances)
  for note in reverse notes { draw_note(pen, strip, note, color_of(note.chance, flight)) }
  for note in notes { draw_bar(pen, strip, note, color_of(note.chance, flight)) }
  line(pen, strip.now - point(0.0, 22.0), strip.now + point(0.0, 22.0), 3.0, ink)
  label(pen, "NOW", strip.now - point(28.0, 0.0), 11, ink)
}

// There's a line for each quarter turn, so they spread or crowd together when the spin changes.
fn draw_bar_lines(pen: Pen, strip: Strip, flight: Flight) {
  first = strip.time / 10 * 10
  for time in first..first + look_ahead by 10 {
    if flight.rig.quarter_turns(time) == flight.rig.quarter_turns(time + 10) { continue }
    line(
      pen,
      strip.place(time) - point(0.0, 10.0),
      strip.place(time) + point(0.0, 10.0),
      2.0,
      "{ink}38",
    )
  }
}

// A note's middle and size. It's as long as the time that its piece will be wholly inside the net.
fn Strip.extent_of(self, note: Note) -> (Point, Point) {
  left = @place(max(note.chance.from, @time))
  right = @place(min(note.chance.until, @time + look_ahead))
  height = note_height / F64(note.rows)
  down = (F64(note.row) + 0.5) * height - note_height / 2.0
  ((left + right) / 2.0 + point(0.0, down), point(right.x - left.x, height))
}

fn Strip.opacity_of(self, note: Note) -> F64 { progress(@time + look_ahead, note.chance.from, 300) }

fn draw_note(pen: Pen, strip: Strip, note: Note, color: Str) {
  (middle, size) = strip.extent_of(note)
  faded(pen, strip.opacity_of(note), () => {
    slab(pen, middle.x, middle.y, size.x, size.y, "{color}48", round: size.y / 6.0)
    placed(pen, middle - point(0.0, 2.0), -0.5, 16.0 / F64(note.rows), () => {
      draw_sprite(pen, note.chance.piece.kind)
    })
  })
}

// The solid bar along the foot of a note.
fn draw_bar(pen: Pen, strip: Strip, note: Note, color: Str) {
  (middle, size) = strip.extent_of(note)
  height = min(size.y / 2.0, 4.0)
  faded(pen, strip.opacity_of(note), () => {
    slab(pen, middle.x, middle.y + (size.y - height) / 2.0, size.x, height, color, round: 2.0)
  })
}
