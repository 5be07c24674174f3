import test_tabs { BrowserTab, css, wait }
import ../rules/flight { Flight, Shutting }
import ../rules/junk { Kind, Turn }
import ../rules/orbits { Orbit, seed_of }
import ../rules/replay { flown }
import ../rules/vector { Vector }
import ../steps {
  balance_pixel, color_on_stage, hue_of, let_go_at, load_and_spin, pixels_a_meter, reading,
  start_flying,
}
import ./scene { focus_of }
import ./shapes { point, polar }

fn in_pixels(length: Int) -> F64 { F64(length) / 1000.0 * pixels_a_meter }

// Where a place that's measured from the balance point is drawn.
fn pixel_at(place: Vector) -> Point {
  balance_pixel + point(in_pixels(place.x), in_pixels(place.y))
}

// The number of a piece of each kind, and a time when it has no neighbor and no forecast ring.
table specimen(kind: Kind) -> (Orbit, Int, Duration) {
  :panel     => (:crosstown, 4, 0s)
  :tank      => (:weather, 2, 0s)
  :booster   => (:weather, 4, 0s)
  :cubesat   => (:weather, 0, 0s)
  :dish      => (:weather, 10, 0s)
  :weather   => (:crosstown, 1, 0s)
  :relay     => (:crosstown, 6, 0s)
  :telescope => (:graveyard, 8, 0s)
  :probe     => (:storm, 11, 4s)
}

test "each kind is drawn where the rules have it, and nearly fills its circle" with test_tabs {
  set_time_limit(3m)
  kind = each(Kind.all)
  (orbit, id, time) = specimen(kind)
  piece = Flight(orbit, seed_of(orbit) else panic("the orbit has no seed")).junk[id]
  expect piece.kind == kind

  tab = start_flying(orbit: orbit.name)
  wait(time)
  tab.press("escape")
  tab.resize(2600, 800)
  wait(100ms)

  // The wider window has the balance point further to the right, at the same scale.
  center = pixel_at(piece.position(time.ms())) + point((2600.0 - 1280.0) / 2.0, 0.0)
  radius = in_pixels(kind.radius)
  var inside = 0, outside = 0
  for step in 0..48 {
    angle = piece.angle(time.ms()) + F64(step) / 48.0 * tau
    (near, far) = (center + polar(radius * 0.85, angle), center + polar(radius + 1.5, angle))
    inside = max(inside, color_on_stage(tab, near).a)
    outside = max(outside, color_on_stage(tab, far).a)
  }

  // A flywheel's arrows and a probe's glow lie outside the circle, and can be seen through.
  expect outside <= if kind.flywheel > 0 { 0x99 } else if kind == :probe { 0x38 } else { 0 }
  expect inside > 0x99
}

// Where the piece with this number is in a test's window, and its radius there.
fn circle_of(flight: Flight, id: Int) -> (Point, F64) {
  piece = flight.junk.first_where(it => it.id == id) else panic("the piece isn't in the sky")
  place = piece.position(flight.time).minus(flight.rig.balance_point(flight.time))
  (pixel_at(place), in_pixels(piece.kind.radius))
}

// There's only an arrowhead at this spot if the arrows have been running the way that's given.
fn arrow_color(tab: BrowserTab, flight: Flight, id: Int, way: Turn) -> Str {
  (center, radius) = circle_of(flight, id)
  head = center + polar(radius * 1.14, F64(way.sign) * (F64(flight.time) / 260.0 + 0.06))
  hue_of(color_on_stage(tab, head))
}

test "arrows are orange with the rig and blue against it, so they swap when it reverses"
    with test_tabs {
  set_time_limit(3m)
  tab = start_flying(orbit: "crosstown")
  let_go_at(tab, [9560, 13_280, 22_160])
  wait(9840ms)
  before = flown(:crosstown, [9560, 13_280, 22_160], 32_000)
  expect arrow_color(tab, before, 40, :clockwise) == "orange"
  expect arrow_color(tab, before, 41, :counterclockwise) == "blue"

  wait(680ms)
  tab.key_up("space")
  wait(1720ms)
  expect load_and_spin(tab) == "$1,100, 940 kg, 2.1 rpm"
  expect tab.texts(css(".met")) == ["$700"]
  after = flown(:crosstown, [9560, 13_280, 22_160, 32_680], 34_400)
  expect arrow_color(tab, after, 45, :clockwise) == "blue"
  expect arrow_color(tab, after, 41, :counterclockwise) == "orange"
}

// The colors all the way round a piece's circle.
fn ring_colors(tab: BrowserTab, flight: Flight, id: Int) -> List<Str> {
  (center, radius) = circle_of(flight, id)
  List.filled_by(12, step => {
    spot = center + polar(radius, F64(step) / 12.0 * tau)
    hue_of(color_on_stage(tab, spot))
  })
}

test "a piece with no tag shows its circle while it lies across the rim, and then slips out"
    with test_tabs {
  set_time_limit(2m)
  tab = start_flying(orbit: "weather")
  tab.key_down("space")
  wait(4s)
  expect not ring_colors(tab, flown(:weather, [], 4000), 17).all(hue => hue == "white")
  wait(920ms)
  expect ring_colors(tab, flown(:weather, [], 4920), 17).all(hue => hue == "white")
  tab.key_up("space")
  expect reading(tab, "advice") == "It slipped out. A piece has to be wholly inside."
  expect reading(tab, "mass") == "0 kg"
}

test "no circle across the rim is green, with a tag or without, even while the net is"
    with test_tabs {
  set_time_limit(3m)
  tab = start_flying(orbit: "weather")
  tab.key_down("space")
  var seen_in_green_net = 0
  for time in 200..=8000 by 200 {
    wait(200ms)
    flight = flown(:weather, [], time)
    for piece in flight.junk.filter(it => flight.mouth().clips(it, time)) {
      hues = ring_colors(tab, flight, piece.id)
      expect not hues.has("green")

      // A tag may lie over part of it.
      expect hues.count(hue => hue is "white" | "orange" | "blue") >= 9
      if not flight.inside().is_empty() { seen_in_green_net += 1 }
    }
  }

  expect seen_in_green_net > 0
}

fn camera_after(throw: Shutting, time: Int) -> Camera {
  Camera {
    focus: focus_of(throw.after, [throw], time),
    center: balance_pixel,
    scale: pixels_a_meter,
  }
}

test "a thrown satellite leaves in a puff, with no fade and no arrows, and the rig doesn't jump"
    with test_tabs {
  set_time_limit(2m)
  tab = start_flying(orbit: "weather")
  let_go_at(tab, [3960])
  wait(3040ms)
  tab.press("up")
  var flight = flown(:weather, [3960], 7000)
  throw = flight.throw(:spin_up) else panic("there was no throw")
  :throw(piece) = throw.cause else panic("nothing was thrown")
  expect piece.kind == :weather
  expect focus_of(flight.rig, [throw], 7000) == throw.before.balance_point(7000)

  // The puff is white, where a cinch that missed would leave only an orange ring.
  wait(200ms)
  puff = camera_after(throw, 7200).show(piece.start) + point(22.0, 0.0)
  cloud = color_on_stage(tab, puff)
  expect cloud.a > 60 and cloud.b > 200

  // Now the puff has gone, and any other piece would still be fading in.
  wait(520ms)
  center = camera_after(throw, 7720).show(piece.position(7720))
  expect color_on_stage(tab, center).a == 255

  // There's a cubesat just above it, but any half of a ring of arrows would have one.
  for step in 0..=12 {
    spot = center + polar(in_pixels(piece.kind.radius) * 1.14, F64(step) / 24.0 * tau)
    expect hue_of(color_on_stage(tab, spot)) == "faint"
  }
}
