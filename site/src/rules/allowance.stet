// A release that's a blink early is forgiven: the net waits for a piece that's about to fit.
import ./junk { Piece }
import ./net { Mouth, Net }
import ./rig { Rig }

const allowance = 100

// When a net that's let go at `now` should close, or none if that's at once. The ship comes at
// `deadline`.
pub fn time_to_wait_for(junk: [Piece], rig: Rig, net: Net, now: Int, deadline: Int) -> Int? {
  released = Mouth.at(rig, net, now)
  for time in now + 1..=min(now + allowance, deadline - 1) {
    mouth = Mouth.at(rig, net, time)

    // Only what's wholly inside can be caught, so waiting any longer would lose a green piece.
    if junk.any(it => released.surrounds(it, now) and not mouth.surrounds(it, time)) { return none }
    if junk.any(it => mouth.surrounds(it, time) and not released.surrounds(it, now)) { return time }
  }

  none
}
