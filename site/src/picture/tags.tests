import ../rules/flight { Flight, Shutting }
import ../rules/forecast { Forecast }
import ../rules/junk { Kind, Piece }
import ../rules/orbits { Orbit, seed_of }
import ../rules/rig { Aim }
import ./camera { Camera, Room }
import ./scene { focus_of }
import ./shapes { point }
import ./strip { strip_area }

type WindowShape = wall | desktop | square | phone | small_phone | phone_on_its_side

// These tests fly too many frames for a browser, so they use boxes that were measured in Chromium.
// They're right to within a few pixels, with no touch screen and eight kinds in the Load panel. If
// the instruments change, measure each shape again with `stet eval site/src/app.stet`:
//
//   tab = start_flying(orbit: "storm", rate: 10)
//     steps.let_go_at(tab, List.filled_by(70, count => 750 * (count + 1)))
//       tab.resize(1280, 800); tab.bounding_boxes(css(".panel, #status-place, .throws > *"))
//
// That gives the Spin panel, Brake, the next piece, Spin up, the status line and the Load panel.

// The window's size, and the left, top, right and bottom of the two panels and the status line.
table layout(shape: WindowShape) -> (Int, Int, [(Int, Int, Int, Int); 3]) {
  :wall              => (3840, 2160, [(16, 16, 266, 260), (3574, 16, 3824, 430), (1635, 16, 2205, 45)])
  :desktop           => (1280, 800, [(16, 16, 266, 260), (1014, 16, 1264, 430), (355, 16, 925, 45)])
  :square            => (900, 850, [(16, 16, 232, 242), (668, 16, 884, 430), (240, 16, 660, 68)])
  :phone             => (390, 844, [(8, 8, 191, 187), (199, 8, 382, 187), (8, 195, 382, 241)])
  :small_phone       => (320, 568, [(8, 8, 156, 184), (164, 8, 312, 184), (8, 192, 312, 238)])
  :phone_on_its_side => (568, 320, [(8, 8, 145, 183), (423, 8, 560, 151), (423, 158, 560, 230)])
}

// The same for Brake, the next piece and Spin up.
table throw_layout(shape: WindowShape) -> [(Int, Int, Int, Int); 3] {
  :wall or :desktop  => [(16, 268, 103, 345), (107, 268, 175, 345), (179, 268, 266, 345)]
  :square            => [(16, 249, 86, 326), (90, 249, 158, 326), (162, 249, 232, 326)]
  :phone             => [(8, 724, 58, 770), (120, 750, 270, 770), (332, 724, 382, 770)]
  :small_phone       => [(8, 448, 58, 494), (85, 474, 235, 494), (262, 448, 312, 494)]
  :phone_on_its_side => [(8, 200, 58, 246), (60, 200, 110, 246), (112, 200, 162, 246)]
}

// A flight as it's shown, a frame at a time, with the net held open.
type Show {
  flight: Flight,
  forecast: Forecast,
  shuttings: List<Shutting> = [],
  clearing: Clearing,
  camera: Camera,
  tags: List<Tag> = [],
}

fn Show.new(orbit: Orbit, seed: Int, shape: WindowShape) -> Show {
  (width, height, edges) = layout(shape)
  window = Area { right: width, bottom: height }
  panels = (edges[..] + throw_layout(shape)).map(((left, top, right, bottom)) => Area {
    left,
    top,
    right,
    bottom,
  })

  clearing = Clearing { window, instruments: panels + [strip_area(window)] }

  // Every shape starts from a wide window's room, and the camera fits that to its instruments.
  room = Room { top_left: point(0.0, 40.0), bottom_right: window.size() - point(0.0, 88.0) }
  flight = Flight(orbit, seed)
  Show { flight, forecast: Forecast(flight), clearing, camera: Camera(Vector {}, room, clearing) }
}

fn Show.next_frame(edit self) {
  @flight.open_net()
  _ = @flight.play(40)
  @forecast.follow(@flight)
  @camera.focus = focus_of(@flight.rig, @shuttings, @flight.time)
  @tags = place_tags(
    Outlook(@camera, @clearing.window, @flight, @shuttings, @forecast.chances),
    @clearing,
    @tags,
  )
}

fn Show.catch_from(edit self, cheapest: Kind) {
  if @flight.inside().any(piece => piece.kind.value >= cheapest.value) {
    @shuttings.push(@flight.cinch() else panic("the net wasn't open"))
  }
}

fn Show.circle_of(self, tag: Tag) -> Circle {
  @camera.circle(tag.chance.piece.position(@flight.time), tag.chance.piece.kind.radius)
}

// The craft's solar panels reach 4.7 m from its middle.
fn Show.is_on_the_rig(self, tag: Tag) -> Bool {
  (rig, time) = (@flight.rig, @flight.time)
  craft = rig.balance_point(time).minus(Vector.polar(23_000 - rig.reach(), rig.angle(time)))
  @camera.circle(craft, 4700).overlaps(tag.area())
    or @camera.circle(rig.net_position(time), 7200).overlaps(tag.area())
}

fn are_apart(a: Area, b: Area) -> Bool {
  a.right <= b.left or b.right <= a.left or a.bottom <= b.top or b.bottom <= a.top
}

test "every piece that's due has a tag, which is in plain sight and off the rig" (
  orbit: Orbit,
  seed: u32,
  shape: WindowShape,
  cheapest: Kind,
  throws: List<(u8, Aim)>,
) {
  var show = Show(orbit, seed, shape)
  while show.flight.time < 20_000 {
    show.next_frame()
    due = show.forecast.chances.filter(chance => chance.from - show.flight.time < 3200)
    expect due.all(chance => show.tags.count(tag => tag.chance.piece == chance.piece) == 1)
    for index, tag in show.tags {
      expect show.clearing.window.contains(tag.area())
      expect show.clearing.instruments.all(area => are_apart(area, tag.area()))
      expect show.tags[..index].all(other => are_apart(other.area(), tag.area()))
      expect not show.is_on_the_rig(tag) and not show.circle_of(tag).overlaps(tag.area())
    }

    show.catch_from(cheapest)
    for (moment, aim) in throws {
      if show.flight.time == Int(moment) * 80 and show.flight.throw(aim) is some(shutting) {
        show.shuttings.push(shutting)
      }
    }
  }
}

test "in the charted orbits, a tag keeps each place for a while, and seldom covers a tagged piece" {
  shape = each(WindowShape.all)
  var tags = 0, moves = 0, frames = 0, frames_on_a_piece = 0
  for orbit in Orbit.all {
    var show = Show(orbit, seed_of(orbit) else continue, shape)
    while show.flight.ending is none {
      last = copy show.tags
      show.next_frame()
      for tag in show.tags {
        frames += 1
        if show.tags.any(other => show.circle_of(other).overlaps(tag.area())) {
          frames_on_a_piece += 1
        }

        was = last.first_where(it => it.chance.piece == tag.chance.piece) else {
          tags += 1
          continue
        }

        if was.place.offset == tag.place.offset { continue }
        moves += 1

        // A catch changes where everything is headed.
        has_caught = show.shuttings.any(shutting => shutting.time >= was.place.since)
        expect has_caught or show.flight.time - was.place.since >= 300
      }

      show.catch_from(:dish)
    }
  }

  expect moves < tags * 2 and frames_on_a_piece < frames / 30
}

test "a thrown satellite has no tag as it leaves, and gets one before it comes round again" {
  var show = Show(:weather, 5, :desktop), first_tagged: Int? = none
  while show.flight.time < 13_360 {
    show.next_frame()
    if show.tags.any(tag => tag.chance.piece.was_thrown and tag.chance.piece.kind == :weather) {
      first_tagged = first_tagged else show.flight.time
    }

    shutting = match show.flight.time {
      3960 | 6520 => show.flight.cinch()
      7000 => show.flight.throw(:brake)
      8000 => show.flight.throw(:spin_up)
      else => continue
    }

    show.shuttings.push(shutting else panic("nothing happened"))
  }

  expect first_tagged is some(time) and 9500 < time < 10_500
}

test "if the tags can't all fit, the soonest pieces keep theirs" {
  var show = Show(:weather, 5, :small_phone)
  crowd = List.filled_by(60, id => {
    piece = Piece { id, kind: :dish, start: Vector { x: id * 900 - 27_000 } }
    Chance { piece, from: 3000 - id * 20, until: 3100, spin: 0 }
  })

  // The latest pieces had tags before the others were due.
  for due in [crowd[..10], crowd[..]] {
    outlook = Outlook(show.camera, show.clearing.window, show.flight, [], due)
    show.tags = place_tags(outlook, show.clearing, show.tags)
  }

  expect 12 <= show.tags.size < 50
  expect show.tags.map(tag => tag.chance) == crowd.reversed()[..show.tags.size]
}
