// The strip along the bottom, on which each chance is a note that moves toward the present.
import ../rules/flight { Flight }
import ../rules/forecast { Chance, look_ahead }
import ./areas { Area }
import ./chance_color { color_of }
import ./notes { Note, stack_notes }
import ./shapes { Pen, Point, faded, ink, label, line, night, placed, point, progress, slab }
import ./sprites { draw_sprite }

// The strip's top is this many pixels above the window's bottom. The throw buttons' `bottom` in
// throws.css has to clear that.
pub const strip_top = 70
const strip_height = 56
const widest_strip = 680
const side_margin = 8

const note_height = 42.0

// Time runs from right to left along the strip, and the present is at `now`.
data Strip { now: Point, length: F64, time: Int }

fn Strip.place(self, time: Int) -> Point {
  @now + point(@length * F64(time - @time) / F64(look_ahead), 0.0)
}

pub fn strip_area(window: Area) -> Area {
  left = max((window.right - widest_strip) / 2, side_margin)
  top = window.bottom - strip_top
  Area { left, top, right: window.right - left, bottom: top + strip_height }
}

pub fn draw_strip(pen: Pen, window: Area, flight: Flight, chances: [Chance]) {
  area = strip_area(window)
  (middle, size) = (area.middle(), area.size())
  strip = Strip {
    now: point(F64(area.left) + 56.0, middle.y),
    length: size.x - 80.0,
    time: flight.time,
  }

  slab(pen, middle.x, middle.y, size.x, size.y, "{night}d8", round: 28.0)
  draw_bar_lines(pen, strip, flight)

  // A piece's picture may be wider than its note, so the bars go on top of all of those.
  notes = stack_notes(chances)
  for note in reverse notes { draw_note(pen, strip, note, color_of(note.chance, flight)) }
  for note in notes { draw_bar(pen, strip, note, color_of(note.chance, flight)) }
  line(pen, strip.now - point(0.0, 22.0), strip.now + point(0.0, 22.0), 3.0, ink)
  label(pen, "NOW", strip.now - point(28.0, 0.0), 11, ink)
}

// There's a line for each quarter turn, so they spread or crowd together when the spin changes.
fn draw_bar_lines(pen: Pen, strip: Strip, flight: Flight) {
  first = strip.time / 10 * 10
  for time in first..first + look_ahead by 10 {
    if flight.rig.quarter_turns(time) == flight.rig.quarter_turns(time + 10) { continue }
    line(
      pen,
      strip.place(time) - point(0.0, 10.0),
      strip.place(time) + point(0.0, 10.0),
      2.0,
      "{ink}38",
    )
  }
}

// A note's middle and size. It's as long as the time that its piece will be wholly inside the net.
fn Strip.extent_of(self, note: Note) -> (Point, Point) {
  left = @place(max(note.chance.from, @time))
  right = @place(min(note.chance.until, @time + look_ahead))
  height = note_height / F64(note.rows)
  down = (F64(note.row) + 0.5) * height - note_height / 2.0
  ((left + right) / 2.0 + point(0.0, down), point(right.x - left.x, height))
}

fn Strip.opacity_of(self, note: Note) -> F64 { progress(@time + look_ahead, note.chance.from, 300) }

fn draw_note(pen: Pen, strip: Strip, note: Note, color: Str) {
  (middle, size) = strip.extent_of(note)
  faded(pen, strip.opacity_of(note), () => {
    slab(pen, middle.x, middle.y, size.x, size.y, "{color}48", round: size.y / 6.0)
    placed(pen, middle - point(0.0, 2.0), -0.5, 16.0 / F64(note.rows), () => {
      draw_sprite(pen, note.chance.piece.kind)
    })
  })
}

// The solid bar along the foot of a note.
fn draw_bar(pen: Pen, strip: Strip, note: Note, color: Str) {
  (middle, size) = strip.extent_of(note)
  height = min(size.y / 2.0, 4.0)
  faded(pen, strip.opacity_of(note), () => {
    slab(pen, middle.x, middle.y + (size.y - height) / 2.0, size.x, height, color, round: 2.0)
  })
}
