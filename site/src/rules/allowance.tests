import ./flight { Flight, Shutting }
import ./junk { Kind }
import ./orbits { Orbit }
import ./replay { flown }

// Lets go, and plays on for 0.2 s or more in frames of this length. Returns every cinch.
fn let_go_and_play(edit flight: Flight, frame: Size) -> List<Shutting> {
  var cinches = List<Shutting>()
  if flight.let_go() is some(cinch) { cinches.push(cinch) }
  until = flight.time + 200
  while flight.time < until {
    if flight.play(frame) is some(cinch) { cinches.push(cinch) }
  }

  cinches
}

// When the net closes, what it catches, and the spin that's left.
fn outcome(take flight: Flight, frame: Size = 40) -> (Int, List<Kind>, Int) {
  [cinch] = let_go_and_play(edit flight, frame) else panic("there wasn't just one cinch")
  (cinch.time, flight.rig.load.pieces.map(piece => piece.kind), flight.rig.spin())
}

test "the net closes at the first millisecond at which the piece is inside, at any frame rate" {
  expect outcome(flown(:weather, [], 2800), frame: each(1, 20, 40, 99, 100, 1000))
    == (2899, [:booster], 61)
}

test "the net closes at once if it's let go much too early, on time or late" {
  expect outcome(flown(:weather, [], 2760)) == (2760, [], 110)
  expect outcome(flown(:weather, [], 3040)) == (3040, [:booster], 61)
  expect outcome(flown(:weather, [], 3200)) == (3200, [], 110)
}

test "exactly 0.1 s early counts, and a millisecond more doesn't" {
  expect outcome(flown(:graveyard, [], 4000)) == (4100, [:booster], 48)
  expect outcome(flown(:graveyard, [], 3999)) == (3999, [], 110)
}

test "the net waits only for the first piece to arrive, and brings in a green one with it" {
  expect outcome(flown(:weather, [], 3720)) == (3736, [:weather], 127)
  expect outcome(flown(:weather, [], 3760)) == (3800, [:weather, :weather], 77)
}

test "the net doesn't wait if a green piece would leave before the next one arrived" {
  flight = flown(:storm, [], 2240)
  ([green], [next]) = (flight.inside(), flown(:storm, [], 2340).inside())
    else panic("one piece should be inside at each time")
  expect next != green
  expect outcome(flight) == (2240, [green.kind], flight.rig.spin_with([green], 2240))
}

test "a net that's still opening goes on opening while it waits" {
  var flight = Flight(:weather, 5)
  flight.advance(2720)
  flight.open_net()
  flight.advance(160)
  expect outcome(flight).0 == 2954 and outcome(flight).1 == [:booster]
  expect flight.let_go() is none and flight.play(40) is none and flight.mouth().radius == 5400
}

test "pressing, letting go or losing a touch meanwhile doesn't change when the net closes" {
  // The second satellite is within 0.1 s too, and mustn't be waited for.
  var flight = flown(:weather, [], 3720)
  expect flight.let_go() is none and flight.play(10) is none
  flight.open_net()
  if each(true, false) { flight.furl_net() }
  expect outcome(flight) == (3736, [:weather], 127)
}

test "a net that's held again starts to open 0.3 s after it closes, and is open 0.4 s later" {
  expect flown(:weather, [2800], 2899).net == :open(3199)
  expect [3199, 3219, 3579, 3599].map(time => flown(:weather, [2800], time).mouth().radius)
    == [0, 702, 7182, 7200]
}

test "a loaded net waits for a piece in the same way" {
  expect outcome(flown(:weather, [3040], 4280)) == (4359, [:booster, :weather], 77)
}

test "a net that has gone slack waits for nothing" {
  var slack = flown(:weather, [], 2840)
  slack.furl_net()
  expect let_go_and_play(edit slack, 40).is_empty()
}

// The flight as it is when the net should close, found by holding on a millisecond at a time.
fn at_closing(released: Flight) -> Flight {
  var held = copy released
  for _ in 0..100 {
    held.advance(1)
    is_costly = not released.inside().all(piece => held.inside().has(piece))
    if held.ending is not none or is_costly { break }
    if held.inside().size > released.inside().size { return held }
  }

  released
}

test "in any flight, a release makes the one cinch that holding on a little would have" (
  orbit: Orbit,
  seed: u32,
  releases: [(u8, u8); 12],
) {
  var flight = Flight(orbit, seed)
  for (early, frame) in releases {
    // It's let go shortly before a piece comes in, where the allowance matters.
    flight.open_net()
    flight.advance(300)
    var ahead = copy flight
    while ahead.ending is none and ahead.inside().size <= flight.inside().size { ahead.advance(20) }
    flight.advance(max(ahead.time - Int(early) - flight.time, 0))
    if flight.ending is not none { break }

    var model = at_closing(flight)
    (green, released_at) = (flight.inside(), flight.time)
    [cinch] = let_go_and_play(edit flight, Int(frame) + 1) else panic("there wasn't just one cinch")
    expect model.cinch() == cinch
    expect cinch.time <= released_at + 100 and green.all(piece => cinch.caught().has(piece))
    model.advance(flight.time - model.time)
    expect (flight.junk, flight.net, flight.ending) == (model.junk, model.net, model.ending)
  }
}
