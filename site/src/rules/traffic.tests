import ./orbits { Orbit }

fn first_minute(orbit: Orbit, seed: Int) -> List<Piece> {
  var traffic = Traffic(orbit.stream(), seed)
  traffic.launch_until(60 * second, Rig(100))
}

test "the same junk comes whatever the frame rate" (orbit: Orbit, seed: u8, frame: u8) {
  var traffic = Traffic(orbit.stream(), seed), pieces = List<Piece>(), time = 0
  while time < 60 * second {
    time = min(time + 1 + frame, 60 * second)
    pieces.append(traffic.launch_until(time, Rig(100)))
  }

  expect pieces == first_minute(orbit, seed)
}

test "a piece sets off well out of the net's reach, and inside the horizon" (
  orbit: Orbit,
  seed: u8,
) {
  for piece in first_minute(orbit, seed) { expect 30 * meter < piece.start.length() < horizon }
}

test "an orbit has the junk that its briefing promises" {
  expect first_minute(:weather, 1).all(piece => piece.velocity.x < 0)
  expect first_minute(:weather, 1).any(piece => piece.kind == :weather)
  expect first_minute(:crosstown, 1).any(piece => piece.velocity.x > 0)
  expect first_minute(:graveyard, 1).any(piece => piece.kind == :booster)
  expect first_minute(:storm, 1).any(piece => piece.kind == :probe)
  expect first_minute(:storm, 1).any(piece => piece.velocity.y > piece.velocity.x.abs())
}
