// Sends junk toward the rig. A seed always gives the same junk to a player who does the same
// things.
import math { pi, tau }
import random { Rng }
import ./junk { Kind, Piece, Turn }
import ./orbits { Flow, Stream }
import ./rig { Rig }
import ./vector { Vector, meter, second }

// Pieces set off from about this far away, and are forgotten once they're over the horizon.
const launch_distance = 78 * meter
pub const horizon = 115 * meter

// The first pieces set off this long before the flight, so that it starts in the thick of them.
const head_start = 20 * second
const longest_approach = 16 * second

pub type Traffic { stream: Stream, rng: Rng, next_id: Int = 0, next_time: Int = -head_start }

pub fn Traffic.new(take stream: Stream, seed: Int) -> Traffic {
  Traffic { stream, rng: random.new(seed) }
}

// Returns the pieces that have set off since the last call.
pub fn Traffic.launch_until(edit self, time: Int, rig: Rig) -> List<Piece> {
  var pieces = List<Piece>()
  while @next_time <= time {
    pieces.push(@launch(rig))
    @next_id += 1
    @next_time += @stream.gap / 2 + @rng.below(@stream.gap)
  }

  pieces
}

fn Traffic.launch(edit self, rig: Rig) -> Piece {
  speed = @stream.speed * (75 + @rng.below(50)) / 100
  velocity = Vector.polar(speed, @heading())
  closing_speed = max(velocity.minus(rig.velocity()).length(), 1)
  approach = min(launch_distance * second / closing_speed, longest_approach)
  target = @target(rig, @next_time + approach)
  Piece {
    id: @next_id,
    kind: @kind(),
    start: target.minus(velocity.times(approach).over(second)),
    since: @next_time,
    velocity,
    // Most flywheels turn the way that the rig does, so greed winds it up.
    turn: if @rng.chance(0.88) { :clockwise } else { :counterclockwise },
    tumble: 300 + @rng.below(1100),
  }
}

// The player can't steer, so every third piece heads for where the net is going to be. That leaves
// something to catch even for a rig that has stopped turning.
fn Traffic.target(edit self, rig: Rig, arrival: Int) -> Vector {
  direction = @rng.float() * tau
  if @next_id % 3 == 0 {
    rig.net_position(arrival).plus(Vector.polar(@rng.below(2 * meter), direction))
  } else {
    rig.balance_point(arrival).plus(Vector.polar(8 * meter + @rng.below(22 * meter), direction))
  }
}

fn Traffic.heading(edit self) -> F64 {
  slant = (@rng.float() - 0.5) * 0.3
  match @stream.flow {
    :one_way => pi + slant
    :two_way => if @rng.chance(0.5) { pi + slant } else { slant }
    :every_way => @rng.float() * tau
  }
}

fn Traffic.kind(edit self) -> Kind {
  Kind.all[@rng.weighted(@stream.mix) else panic("the stream has no junk")]
}
