// The things that drift past.
import ./vector { Vector, meter, second }

// A piece fits in a circle of its `radius`. The satellites that are worth the most have a flywheel
// still running inside, and `flywheel` is its spin momentum in kg·m²/s.
pub table Kind | label: Str          | mass: Mass | radius: Int | value: Int | flywheel: Int {
  panel        | "Solar panel"       | 40         | 2200        | 40         | 0
  tank         | "Fuel tank"         | 150        | 1900        | 20         | 0
  booster      | "Spent booster"     | 380        | 3400        | 50         | 0
  cubesat      | "Cubesat"           | 12         | 1300        | 80         | 0
  dish         | "Radio dish"        | 55         | 2000        | 120        | 0
  weather      | "Weather satellite" | 65         | 2200        | 300        | 75_000
  relay        | "Relay satellite"   | 90         | 3000        | 500        | 125_000
  telescope    | "Space telescope"   | 140        | 3400        | 900        | 220_000
  probe        | "Golden probe"      | 28         | 1700        | 700        | 0
}

pub type Mass = Int where it > 0

pub table Turn     | sign: Int {
  clockwise        | 1
  counterclockwise | -1
}

// A loose piece moves in a straight line, from `start` at the time `since`. Its velocity is in
// mm/s, and it tumbles at `tumble` milliradians a second, the same way as its flywheel turns.
pub data Piece {
  key id: Int,
  kind: Kind,
  start: Vector,
  since: Int = 0,
  velocity: Vector = Vector {},
  turn: Turn = :clockwise,
  tumble: Int = 0,
  was_thrown: Bool = false,
}

pub spec fn count_with_id(pieces: [Piece], id: Int) -> Int { pieces.count(piece => piece.id == id) }

// Where a piece is, for claims to use. Unlike the code's arithmetic, theirs can't overflow.
pub spec fn x_at(piece: Piece, time: Int) -> Int {
  piece.start.x + piece.velocity.x * (time - piece.since) / 1000
}

pub spec fn y_at(piece: Piece, time: Int) -> Int {
  piece.start.y + piece.velocity.y * (time - piece.since) / 1000
}

pub fn Piece.position(self, time: Int) -> Vector {
  claim result.x == x_at(self, time) and result.y == y_at(self, time)

  @start.plus(@velocity.times(time - @since).over(second))
}

pub fn Piece.angle(self, time: Int) -> F64 {
  F64(@id) + F64(@turn.sign * @tumble * (time - @since)) / 1e6
}

pub fn Piece.momentum(self) -> Vector { @velocity.times(@kind.mass) }

// A flywheel stops for good when it's first caught.
pub fn Piece.flywheel(self) -> Int {
  if @was_thrown { 0 } else { @kind.flywheel }
}

// The moment of inertia of an even disc, in kg·mm².
pub fn Kind.inertia(self) -> Int { @mass * @radius * @radius / 2 }

// The spin momentum about the piece's own center, in kg·mm²/s.
pub fn Piece.spin_momentum(self) -> Int {
  @turn.sign * (@kind.inertia() * @tumble / 1000 + @flywheel() * meter * meter)
}
