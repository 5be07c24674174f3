// The craft, the tether and the net turn as one rigid body, which is called the rig. It stores its
// momentum and its spin momentum, and its drift and its spin are worked out from those.
import math { tau }
import ./junk { Piece, Turn, x_at, y_at }
import ./load { Load, is_next_to_throw }
import ./vector { Vector, fits_a_float, meter, nearest, second }

pub const craft_mass = 2400
pub const net_mass = 360
pub const tether_length = 23 * meter

// The inertia of the craft and of the net, each about its own center.
const own_inertia = 14_000 * meter * meter

// A thrown piece gains this many mm/s.
const throw_speed = 20 * meter

// A piece is thrown ahead of the net to brake, and behind it to spin up.
pub table Aim | label: Str | sign: Int {
  brake       | "Brake"    | 1
  spin_up     | "Spin up"  | -1
}

pub type Rig {
  pub readonly load: Load,
  // In kg·mm/s.
  pub readonly momentum: Vector,
  // About the balance point, in kg·mm²/s.
  pub readonly spin_momentum: Int,
  // The time of the last catch or throw, and where the balance point was and the net pointed then.
  since: Int,
  start: Vector,
  start_angle: F64,
}
  claim not @start_angle.is_nan()

// An empty rig that turns on the spot. Like every spin, `spin` is in tenths of a turn a minute.
pub fn Rig.new(spin: Int) -> Rig {
  claim result.load.pieces.is_empty()

  spin_momentum = nearest(F64(spin) / 600.0 * tau * F64(inertia_with(0)))
  Rig {
    load: Load(),
    momentum: Vector {},
    spin_momentum,
    since: 0,
    start: Vector {},
    start_angle: 0.0,
  }
}

// How far the net is from the balance point. The load is packed at the middle of the net.
pub fn reach_with(load_mass: Int) -> Int {
  require load_mass >= 0

  // The craft and the loaded net balance there like a seesaw, to within a millimeter.
  spec net_end = net_mass + load_mass
  claim 0 <= craft_mass * (tether_length - result) - net_end * result < craft_mass + net_end
  claim 0 <= result <= 20_000

  tether_length * craft_mass / (craft_mass + net_mass + load_mass)
}

fn inertia_with(load_mass: Int) -> Int {
  claim result >= own_inertia

  // Two masses on a rod have the inertia of their reduced mass at the rod's full length.
  spec net_end = net_mass + load_mass
  spec mass = craft_mass + net_end
  spec exact = craft_mass * net_end * tether_length * tether_length
  claim 0 <= mass * (result - own_inertia) - exact < mass * mass

  reach = reach_with(load_mass)
  craft_reach = tether_length - reach
  (net_mass + load_mass) * reach * reach + craft_mass * craft_reach * craft_reach + own_inertia
}

pub fn Rig.mass(self) -> Int { craft_mass + net_mass + @load.mass }
pub fn Rig.reach(self) -> Int { reach_with(@load.mass) }
pub fn Rig.velocity(self) -> Vector { @momentum.over(@mass()) }

pub fn Rig.radians_a_second(self) -> F64 {
  claim -1e20 <= result <= 1e20  // This only serves to keep the angle a number.

  proof fits_a_float(@spin_momentum)
  F64(@spin_momentum) / F64(inertia_with(@load.mass))
}

// How fast the rig turns, whichever way that is. The gauge shows this figure and the ship judges
// it, so those two can't disagree.
pub fn Rig.spin(self) -> Int {
  // It's the spin momentum over the inertia, to the nearest tenth. A radian a second is 9.549 rpm.
  spec exact = (F64(@spin_momentum) / F64(inertia_with(@load.mass))).abs() * 95.4929658551372
  claim (F64(result) - exact).abs() <= 0.501

  nearest(@radians_a_second().abs() / tau * 600.0)
}

// Which way the rig turns. One with no spin momentum counts as clockwise.
pub fn Rig.turn(self) -> Turn {
  claim result.sign * @spin_momentum >= 0
  claim if @spin_momentum == 0 { result == :clockwise }

  if @spin_momentum < 0 { :counterclockwise } else { :clockwise }
}

// The spin that the rig would have if it caught these pieces.
pub fn Rig.spin_with(self, pieces: [Piece], time: Int) -> Int {
  var rig = copy self
  rig.absorb_all(pieces, time)
  rig.spin()
}

// The direction from the balance point to the net.
pub fn Rig.angle(self, time: Int) -> F64 {
  claim not result.is_nan()
  claim if time == @since { result == @start_angle }

  if time == @since { return @start_angle }
  turned = @radians_a_second() * F64(time - @since) / F64(second)
  proof fits_a_float(time - @since)
  prove turned.abs() <= 1e40
  @start_angle + turned
}

pub fn Rig.quarter_turns(self, time: Int) -> Int { nearest((@angle(time) / tau * 4.0).floor()) }

// Where the balance point is, for claims to use. It drifts at the momentum over the mass.
pub spec fn balance_x(rig: Rig, time: Int) -> Int {
  rig.start.x + rig.momentum.x * (time - rig.since) / (mass_of(rig) * 1000)
}

pub spec fn balance_y(rig: Rig, time: Int) -> Int {
  rig.start.y + rig.momentum.y * (time - rig.since) / (mass_of(rig) * 1000)
}

spec fn mass_of(rig: Rig) -> Int { craft_mass + net_mass + rig.load.mass }

pub fn Rig.balance_point(self, time: Int) -> Vector {
  claim result.x == balance_x(self, time) and result.y == balance_y(self, time)

  @start.plus(@momentum.times(time - @since).over(@mass() * second))
}

pub fn Rig.net_position(self, time: Int) -> Vector {
  @balance_point(time).plus(Vector.polar(@reach(), @angle(time)))
}

// A body's spin momentum about a point is its own, plus what it has from moving past that point.
spec fn rig_spin_about(rig: Rig, point: Vector, time: Int) -> Int {
  (x, y) = (balance_x(rig, time) - point.x, balance_y(rig, time) - point.y)
  rig.spin_momentum + x * rig.momentum.y - y * rig.momentum.x
}

spec fn piece_spin_about(piece: Piece, point: Vector, time: Int) -> Int {
  opaque

  (mass, radius) = (piece.kind.mass, piece.kind.radius)
  flywheel = if piece.was_thrown { 0 } else { piece.kind.flywheel }
  own = mass * radius * radius / 2 * piece.tumble / 1000 + flywheel * 1_000_000
  (x, y) = (x_at(piece, time) - point.x, y_at(piece, time) - point.y)
  piece.turn.sign * own + x * (piece.velocity.y * mass) - y * (piece.velocity.x * mass)
}

// Whether `after` has just the momentum that `before` and the pieces had between them, and just
// their spin momentum, whichever point that's measured about.
pub spec fn conserves(before: Rig, pieces: [Piece], after: Rig, time: Int) -> Bool {
  after.momentum.x == before.momentum.x + pieces.sum(piece => piece.kind.mass * piece.velocity.x)
    and after.momentum.y
      == before.momentum.y + pieces.sum(piece => piece.kind.mass * piece.velocity.y)
    and every point: Vector {
      rig_spin_about(after, point, time)
        == rig_spin_about(before, point, time)
          + pieces.sum(piece => piece_spin_about(piece, point, time))
    }
}

// Whether `after` balances at the center of mass that `before` and the pieces had between them. On
// each axis, rounding may cost a millimeter for each piece.
pub spec fn balances(before: Rig, pieces: [Piece], after: Rig, time: Int) -> Bool {
  opaque

  mass = mass_of(before) + pieces.sum(piece => piece.kind.mass)
  moment_x = mass_of(before) * balance_x(before, time)
    + pieces.sum(piece => piece.kind.mass * x_at(piece, time))
  moment_y = mass_of(before) * balance_y(before, time)
    + pieces.sum(piece => piece.kind.mass * y_at(piece, time))
  slack = mass * pieces.size
  mass_of(after) == mass
    and -slack <= mass * balance_x(after, time) - moment_x <= slack
    and -slack <= mass * balance_y(after, time) - moment_y <= slack
}

pub fn Rig.absorb_all(edit self, pieces: [Piece], time: Int) {
  claim @load.pieces == old @load.pieces + pieces
  claim conserves(old self, pieces, self, time)
  claim balances(old self, pieces, self, time)
  claim @angle(time) == old @angle(time)
  claim if pieces.is_empty() { identical(self, old self) }

  for done, piece in pieces {
    invariant conserves(old self, pieces[..done], self, time)

    // Each piece adds a millimeter of rounding at most.
    invariant balances(old self, pieces[..done], self, time)
    invariant @angle(time) == old @angle(time)

    spec so_far = self
    @absorb(piece, time)
    proof balances_one_more(old self, pieces[..done], so_far, piece, self, time)
  }
}

proof fn balances_one_more(
  first: Rig,
  pieces: [Piece],
  so_far: Rig,
  piece: Piece,
  last: Rig,
  time: Int,
) {
  require balances(first, pieces, so_far, time), balances(so_far, [piece], last, time)
  claim balances(first, pieces + [piece], last, time)

  unfold balances(first, pieces, so_far, time)
  unfold balances(so_far, [piece], last, time)
  unfold balances(first, pieces + [piece], last, time)
  mul_monotonic(mass_of(so_far), mass_of(last), pieces.size)
}

// Makes a piece part of the rig, as in a collision where the two stick together.
pub fn Rig.absorb(edit self, piece: Piece, time: Int) {
  claim @load.pieces == old @load.pieces + [piece]
  claim @momentum.x == old @momentum.x + piece.kind.mass * piece.velocity.x
  claim @momentum.y == old @momentum.y + piece.kind.mass * piece.velocity.y
  claim every point: Vector {
    rig_spin_about(self, point, time)
      == rig_spin_about(old self, point, time) + piece_spin_about(piece, point, time)
  }

  // The tether keeps its direction.
  claim @angle(time) == old @angle(time)

  // The new balance point is the center of mass that the two had, to within a millimeter.
  spec was = old @balance_point(time)
  spec moment_x = old @mass() * was.x + piece.kind.mass * piece.position(time).x
  spec moment_y = old @mass() * was.y + piece.kind.mass * piece.position(time).y
  claim -@mass() < @mass() * @balance_point(time).x - moment_x < @mass()
  claim -@mass() < @mass() * @balance_point(time).y - moment_y < @mass()
  claim balances(old self, [piece], self, time)

  rig_at = @balance_point(time)
  piece_at = piece.position(time)
  shift = piece_at.minus(rig_at).times(piece.kind.mass).over(@mass() + piece.kind.mass)
  center = rig_at.plus(shift)

  @start_angle = @angle(time)
  @start = center
  @since = time
  @spin_momentum += rig_at.minus(center).cross(@momentum)
  @spin_momentum += piece_at.minus(center).cross(piece.momentum()) + piece.spin_momentum()
  @momentum = @momentum.plus(piece.momentum())
  @load.add(piece)
}

// Whether `piece` is the one from the rig's load that's next to go, just setting off from the net's
// middle without a tumble or a flywheel, and `rest` is the load without it.
pub spec fn is_thrown_from(rig: Rig, piece: Piece, rest: [Piece], time: Int) -> Bool {
  pieces = rig.load.pieces
  is_next = any index in 0..pieces.size {
    is_next_to_throw(pieces, index)
      and (piece.id, piece.kind) == (pieces[index].id, pieces[index].kind)
      and rest == pieces[..index] + pieces[index + 1..]
  }

  is_next
    and piece.start == rig.net_position(time)
    and piece.since == time
    and piece.tumble == 0
    and piece.was_thrown
}

// The piece that a throw would set loose, and the rig that it would leave.
pub fn Rig.after_throw(self, aim: Aim, time: Int) -> (Piece, Rig)? {
  claim (result is none) == @load.pieces.is_empty()
  claim if result is some((piece, after)) { is_thrown_from(self, piece, after.load.pieces, time) }

  // It's a catch run backward.
  claim if result is some((piece, after)) { conserves(after, [piece], self, time) }

  // Nothing jumps.
  claim if result is some((_, after)) {
    after.angle(time) == @angle(time) and after.net_position(time) == @net_position(time)
  }

  var load = copy @load
  packed = load.remove(try @load.next_to_throw())
  (angle, net_at) = (@angle(time), @net_position(time))
  speed = nearest(@radians_a_second() * F64(@reach())) + aim.sign * @turn().sign * throw_speed
  velocity = @velocity().plus(Vector.polar(speed, angle + tau / 4.0))
  piece = Piece {
    id: packed.id,
    kind: packed.kind,
    start: net_at,
    since: time,
    velocity,
    was_thrown: true,
  }

  center = net_at.minus(Vector.polar(reach_with(load.mass), angle))
  spin_momentum = @spin_momentum
    + @balance_point(time).minus(center).cross(@momentum)
    - net_at.minus(center).cross(piece.momentum())
  momentum = @momentum.minus(piece.momentum())
  (piece, Rig { load, momentum, spin_momentum, since: time, start: center, start_angle: angle })
}
