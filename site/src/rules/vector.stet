// The rules count in whole millimeters, kilograms and milliseconds, so that what they conserve is
// conserved exactly. The y axis points down, which makes a positive turn clockwise on the screen.

pub const meter = 1000
pub const second = 1000

pub data Vector { x: Int = 0, y: Int = 0 }

pub fn Vector.polar(length: Int, angle: F64) -> Vector {
  Vector { x: nearest(F64(length) * angle.cos()), y: nearest(F64(length) * angle.sin()) }
}

pub fn Vector.plus(self, other: Vector) -> Vector { Vector { x: @x + other.x, y: @y + other.y } }
pub fn Vector.minus(self, other: Vector) -> Vector { Vector { x: @x - other.x, y: @y - other.y } }
pub fn Vector.times(self, factor: Int) -> Vector { Vector { x: @x * factor, y: @y * factor } }

pub fn Vector.over(self, divisor: Int) -> Vector {
  require divisor > 0

  Vector { x: @x / divisor, y: @y / divisor }
}

pub fn Vector.cross(self, other: Vector) -> Int { @x * other.y - @y * other.x }
pub fn Vector.length_squared(self) -> Int { @x * @x + @y * @y }
pub fn Vector.length(self) -> Int { nearest(F64(@length_squared()).sqrt()) }

pub fn nearest(number: F64) -> Int {
  number.round().to_int() else panic("the number isn't finite")
}

pub fn in_meters(length: Int) -> F64 { F64(length) / F64(meter) }

// The prover only follows floats that it has a range for.
pub proof fn fits_a_float(number: Int) {
  require -9_223_372_036_854_775_808 <= number <= 9_223_372_036_854_775_807
  claim -1e19 <= F64(number) <= 1e19
}
