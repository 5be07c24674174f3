import ./flight { Flight }
import ./net { full_radius }
import ./orbits { Orbit }

fn first_minute(orbit: Orbit, seed: Int) -> List<Piece> {
  var traffic = Traffic(orbit.stream(), seed)
  traffic.launch_until(60 * second, Rig(100))
}

test "the same junk comes whatever the frame rate" (orbit: Orbit, seed: u8, frame: u8) {
  var traffic = Traffic(orbit.stream(), seed), pieces = List<Piece>(), time = 0
  while time < 60 * second {
    time = min(time + 1 + frame, 60 * second)
    pieces.append(traffic.launch_until(time, Rig(100)))
  }

  expect pieces == first_minute(orbit, seed)
}

test "a piece sets off well out of the net's reach, and inside the horizon" (
  orbit: Orbit,
  seed: u8,
) {
  for piece in first_minute(orbit, seed) { expect 30 * meter < piece.start.length() < horizon }
}

// Catching everything soon has the rig drifting along with the traffic.
fn expect_distant_starts_in_greedy_play(orbit: Orbit, seed: Int) {
  var flight = Flight(orbit, seed)
  var seen = flight.junk.size
  while flight.ending is none {
    flight.open_net()
    flight.advance(50)
    center = flight.rig.balance_point(flight.time)
    sweep = flight.mouth().center.minus(center).length() + full_radius
    for piece in flight.junk.filter(piece => piece.since > flight.time - 50) {
      distance = piece.position(flight.time).minus(center).length()
      expect distance > 34 * meter and distance - piece.kind.radius > sweep + 3 * meter

      // A piece that set off over the horizon would leave a gap in the numbers.
      expect piece.id == seen
      seen += 1
    }

    if not flight.inside().is_empty() { _ = flight.cinch() }
  }
}

test "a piece sets off out of reach of a rig that's loaded and drifting" (orbit: Orbit, seed: u32) {
  expect_distant_starts_in_greedy_play(orbit, seed)
}

test "the Weather Belt's pieces that once appeared 27.4 m and 15.8 m away keep their distance" {
  expect_distant_starts_in_greedy_play(:weather, each(5, 8))
}

test "every third piece meets the net, even when the rig keeps pace with the traffic" (seed: u8) {
  var rig = Rig(100), traffic = Traffic(Orbit.weather.stream(), seed)
  rig.absorb(Piece { id: -1, kind: :booster, start: Vector {}, velocity: Vector { x: -58_000 } }, 0)
  expect rig.velocity() == Vector { x: -7019 }
  for piece in traffic.launch_until(60 * second, rig) {
    arrival = piece.since + longest_approach
    miss = piece.position(arrival).minus(rig.net_position(arrival)).length()

    // It's aimed to within 2 m, and a speed in whole mm/s can lose 16 mm on the way.
    expect piece.id % 3 != 0 or miss <= 2016
    expect piece.velocity.x < 0
  }
}

test "an orbit has the junk that its briefing promises" {
  expect first_minute(:weather, 1).all(piece => piece.velocity.x < 0)
  expect first_minute(:weather, 1).any(piece => piece.kind == :weather)
  expect first_minute(:crosstown, 1).any(piece => piece.velocity.x > 0)
  expect first_minute(:graveyard, 1).any(piece => piece.kind == :booster)
  expect first_minute(:storm, 1).any(piece => piece.kind == :probe)
  expect first_minute(:storm, 1).any(piece => piece.velocity.y > piece.velocity.x.abs())
}
