// Whole-number vectors, so that momentum adds up exactly. The orbit lies in the plane of x and y,
// and the craft turns about z.
part proofs/vector

pub data Vector { x: Int = 0, y: Int = 0, z: Int = 0 }

const scale = 100_000
const cosines: List<Int> = List.filled_by(360, degrees => scaled_cosine(degrees))

fn scaled_cosine(degrees: Int) -> Int {
  (F64(degrees).to_radians().cos() * F64(scale)).round().to_int_clamped()
}

// The cosine and the sine, both scaled.
fn direction(degrees: Int) -> (Int, Int) {
  (cosines[degrees.floor_mod(360)], cosines[(degrees.floor_mod(360) + 270) % 360])
}

pub fn Vector.plus(self, other: Vector) -> Vector {
  Vector { x: @x + other.x, y: @y + other.y, z: @z + other.z }
}

pub fn Vector.minus(self, other: Vector) -> Vector {
  Vector { x: @x - other.x, y: @y - other.y, z: @z - other.z }
}

// Turns counterclockwise about z, and rounds toward zero.
pub fn Vector.rotated(self, degrees: Int) -> Vector {
  claim result.z == @z

  (cosine, sine) = direction(degrees)
  Vector { x: (@x * cosine - @y * sine) / scale, y: (@x * sine + @y * cosine) / scale, z: @z }
}

// A rotation and its opposite cancel, but for rounding, so neither can make or lose momentum. The
// error grows with the length, and 12,000 is the most that two opposite wheels can hold.
pub proof fn rotates_back(vector: Vector, degrees: Int, turned: Vector) {
  require turned.x == vector.rotated(-degrees).x and turned.y == vector.rotated(-degrees).y
  require turned.x.abs() <= 12_000 and turned.y.abs() <= 12_000
  claim (turned.rotated(degrees).x - vector.x).abs() <= 3
  claim (turned.rotated(degrees).y - vector.y).abs() <= 3

  table_is_sound(degrees)
  (cosine, sine) = direction(degrees)
  rounding_is_small(vector.x, vector.y, cosine, sine, turned.x, turned.y)
  rounding_is_small(vector.y, -vector.x, cosine, sine, turned.y, -turned.x)
}

pub fn Vector.length(self) -> F64 { F64(@x).hypot(F64(@y)).hypot(F64(@z)) }

expect Vector { x: 100, z: 7 }.rotated(90) == Vector { y: 100, z: 7 }
expect Vector { x: 1000 }.rotated(-60) == Vector { x: 500, y: -866 }
expect Vector { x: 2, y: -3, z: 6 }.length().is_near(7.0, 1e-9)
