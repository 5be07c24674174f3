// A release that's a blink early is forgiven: the net waits for a piece that's about to fit.
import ./junk { Piece }
import ./net { Mouth, Net, is_wholly_inside }
import ./rig { Rig }
import ./traffic { is_inside_horizon }

// The claims write this number out, so that a slip in it fails a proof.
const allowance = 100

pub spec fn fits(piece: Piece, rig: Rig, net: Net, time: Int) -> Bool {
  is_wholly_inside(piece, Mouth.at(rig, net, time), time)
}

// Whether a piece is over the horizon in the 0.1 s up to `time`. None that's in the net can be, but
// the prover doesn't know that a cosine is at most 1, so the claims have to allow for it.
pub spec fn is_far_off(piece: Piece, rig: Rig, time: Int) -> Bool {
  any moment in time - 100..=time { not is_inside_horizon(piece, rig, moment) }
}

// Whether a piece that wasn't inside at `now` is inside at `time`.
pub spec fn has_arrival(junk: [Piece], rig: Rig, net: Net, now: Int, time: Int) -> Bool {
  any piece in junk {
    fits(piece, rig, net, time) and not fits(piece, rig, net, now)
  }
}

// Whether all that's inside at `now` stays inside, up to and including `time`.
pub spec fn keeps_green(junk: [Piece], rig: Rig, net: Net, now: Int, time: Int) -> Bool {
  every moment in now + 1..=time {
    every piece in junk {
      not fits(piece, rig, net, now) or fits(piece, rig, net, moment)
    }
  }
}

// Whether `choice` is the first arrival that's within 0.1 s, before the ship, and costs no green
// piece, or is none if there's no such arrival.
pub spec fn is_fair_wait(
  choice: Int?,
  junk: [Piece],
  rig: Rig,
  net: Net,
  now: Int,
  deadline: Int,
) -> Bool {
  match choice {
    some(time) => now < time <= now + 100
      and time < deadline
      and has_arrival(junk, rig, net, now, time)
      and keeps_green(junk, rig, net, now, time)
      and every sooner in now + 1..time { not has_arrival(junk, rig, net, now, sooner) }
    none => every time in now + 1..=now + 100 {
      time >= deadline
        or not has_arrival(junk, rig, net, now, time)
        or not keeps_green(junk, rig, net, now, time)
    }
  }
}

// When a net that's let go at `now` should close, or none if that's at once. The ship comes at
// `deadline`.
pub fn time_to_wait_for(junk: [Piece], rig: Rig, net: Net, now: Int, deadline: Int) -> Int? {
  claim is_fair_wait(result, junk, rig, net, now, deadline)

  released = Mouth.at(rig, net, now)
  for time in now + 1..=min(now + allowance, deadline - 1) {
    invariant keeps_green(junk, rig, net, now, time - 1)
    invariant every sooner in now + 1..time { not has_arrival(junk, rig, net, now, sooner) }

    mouth = Mouth.at(rig, net, time)

    // Only what's wholly inside can be caught, so waiting any longer would lose a green piece.
    if junk.any(it => released.surrounds(it, now) and not mouth.surrounds(it, time)) { return none }
    if junk.any(it => mouth.surrounds(it, time) and not released.surrounds(it, now)) { return time }
  }

  none
}
