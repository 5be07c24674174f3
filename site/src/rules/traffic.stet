// Sends junk toward the rig. A seed always gives the same junk to a player who does the same
// things.
import math { pi, tau }
import random { Rng }
import ./junk { Kind, Piece, Turn, count_with_id, x_at, y_at }
import ./orbits { Flow, Stream }
import ./rig { Rig, balance_x, balance_y }
import ./vector { Vector, meter, second }

// Pieces set off from about this far away, and are forgotten once they're over the horizon.
const launch_distance = 78 * meter
const horizon = 115 * meter

// No piece sets off nearer to the balance point than this. The open net sweeps out to 27.2 m, and
// the widest piece has a radius of 3.4 m.
const clearance = 35 * meter

// The first pieces set off this long before the flight, so that it starts in the thick of them.
const head_start = 20 * second
const longest_approach = 16 * second

pub type Traffic {
  stream: Stream,
  rng: Rng,
  pub readonly next_id: Int = 0,
  pub readonly next_time: Int = -head_start,
}

pub fn Traffic.new(take stream: Stream, seed: Int) -> Traffic {
  Traffic { stream, rng: random.new(seed) }
}

pub spec fn is_inside_horizon(piece: Piece, rig: Rig, time: Int) -> Bool {
  opaque

  (x, y) = (x_at(piece, time) - balance_x(rig, time), y_at(piece, time) - balance_y(rig, time))
  x * x + y * y < 115_000 * 115_000
}

pub fn forget_distant(edit junk: List<Piece>, rig: Rig, time: Int) {
  claim junk == (old junk).filter(piece => is_inside_horizon(piece, rig, time))
  claim every id: Int { count_with_id(junk, id) <= count_with_id(old junk, id) }

  center = rig.balance_point(time)
  var near = List<Piece>()
  for piece in junk {
    is_near = piece.position(time).minus(center).length_squared() < horizon * horizon
    prove is_near == is_inside_horizon(piece, rig, time)
    if is_near { near.push(piece) }
  }

  junk = near
}

pub spec fn sets_off_out_of_reach(piece: Piece, rig: Rig) -> Bool {
  opaque

  x = piece.start.x - balance_x(rig, piece.since)
  y = piece.start.y - balance_y(rig, piece.since)
  x * x + y * y >= 35_000 * 35_000
}

// Returns the pieces that have set off since the last call.
pub fn Traffic.launch_until(edit self, time: Int, rig: Rig) -> List<Piece> {
  claim result.is_empty() == (old @next_time > time) and @next_time > time
  claim every piece in result {
    old @next_time <= piece.since <= time and sets_off_out_of_reach(piece, rig)
  }

  // Each gets a number that no piece has had.
  claim @next_id == old @next_id + result.size
  claim every id: Int {
    count_with_id(result, id) == if old @next_id <= id < @next_id { 1 } else { 0 }
  }

  var pieces = List<Piece>()
  while @next_time <= time {
    pieces.push(@launch(rig))
    @next_id += 1
    @next_time += @stream.gap / 2 + @rng.below(@stream.gap)
  }

  pieces
}

fn Traffic.launch(edit self, rig: Rig) -> Piece {
  claim result.id == @next_id and result.since == @next_time and sets_off_out_of_reach(result, rig)

  speed = @stream.speed * (75 + @rng.below(50)) / 100
  velocity = Vector.polar(speed, @heading())
  closing_speed = max(velocity.minus(rig.velocity()).length(), 1)
  approach = min(launch_distance * second / closing_speed, longest_approach)
  target = @target(rig, @next_time + approach)
  planned_start = target.minus(velocity.times(approach).over(second))
  start = clear_of(rig.balance_point(@next_time), planned_start)
  Piece {
    id: @next_id,
    kind: @kind(),
    start,
    since: @next_time,
    // A piece whose start was moved still gets to its target on time.
    velocity: velocity.plus(planned_start.minus(start).times(second).over(approach)),
    // Most flywheels turn the way that the rig does, so greed winds it up.
    turn: if @rng.chance(0.88) { :clockwise } else { :counterclockwise },
    tumble: 300 + @rng.below(1100),
  }
}

// A rig that drifts along with the traffic is hard to catch up with, so a piece that's aimed at it
// would have to start right beside it. This moves such a start out to the left or the right.
fn clear_of(center: Vector, start: Vector) -> Vector {
  if start.minus(center).length_squared() >= clearance * clearance { return start }
  Vector {
    ..start,
    x: if start.x < center.x { center.x - clearance } else { center.x + clearance },
  }
}

// The player can't steer, so every third piece heads for where the net is going to be. That leaves
// something to catch even for a rig that has stopped turning.
fn Traffic.target(edit self, rig: Rig, arrival: Int) -> Vector {
  direction = @rng.float() * tau
  if @next_id % 3 == 0 {
    rig.net_position(arrival).plus(Vector.polar(@rng.below(2 * meter), direction))
  } else {
    rig.balance_point(arrival).plus(Vector.polar(8 * meter + @rng.below(22 * meter), direction))
  }
}

fn Traffic.heading(edit self) -> F64 {
  slant = (@rng.float() - 0.5) * 0.3
  match @stream.flow {
    :one_way => pi + slant
    :two_way => if @rng.chance(0.5) { pi + slant } else { slant }
    :every_way => @rng.float() * tau
  }
}

fn Traffic.kind(edit self) -> Kind {
  Kind.all[@rng.weighted(@stream.mix) else panic("the stream has no junk")]
}
