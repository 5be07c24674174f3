// Where the rig and the pieces that are due a tag will be on the screen, over the next moments.
import ../rules/flight { Flight, Shutting }
import ../rules/forecast { Chance }
import ./areas { Area, Circle }
import ./camera { Camera }
import ./scene { focus_of }
import ./tether { Pose }

// A piece gets its tag this long before it enters the net.
pub const notice = 3200

// Moment 0 is now, and the others are this many milliseconds apart.
pub const moment_length = 50
pub const moments = 40

// These are a little wider than the craft's solar panels, and than the knots on the open net's rim.
const craft_radius = 5000
const net_radius = 7800

// A piece's circle at each moment for which it needs a tag, held at the window's edge while it's
// beyond that.
pub data Track { chance: Chance, anchors: List<Circle> }

// The tracks are in the order that their pieces will enter the net. `rig` has the craft's circle
// and the net's at each moment. The net counts as open, so that opening it moves no tag.
pub data Outlook { time: Int, tracks: List<Track>, rig: List<(Circle, Circle)> }

pub fn Outlook.new(
  camera: Camera,
  window: Area,
  flight: Flight,
  shuttings: [Shutting],
  chances: [Chance],
) -> Outlook {
  var outlook = Outlook { time: flight.time, tracks: [], rig: [] }
  for chance in chances.sorted_by(it => it.from) {
    // A piece that the net will pass twice is tagged for the first pass.
    is_tagged = outlook.tracks.any(track => track.chance.piece.id == chance.piece.id)
    if not is_tagged and flight.time > chance.from - notice {
      outlook.tracks.push(Track { chance, anchors: [] })
    }
  }

  for moment in 0..moments {
    time = flight.time + moment * moment_length
    later = Camera { ..camera, focus: focus_of(flight.rig, shuttings, time) }
    craft = Circle.rounded(Pose(later, flight.rig, time).craft(), later.pixels(craft_radius))
    outlook.rig.push((craft, later.circle(flight.rig.net_position(time), net_radius)))
    for edit track in outlook.tracks {
      piece = track.chance.piece

      // The tag stays on for any later pass.
      is_due = chances.any(it => it.piece.id == piece.id and time < it.until + moment_length)
      if moment > 0 and not is_due { continue }
      track.anchors.push(later.circle(piece.position(time), piece.kind.radius).held_in(window))
    }
  }

  outlook
}
