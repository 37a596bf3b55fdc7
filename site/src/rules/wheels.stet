// Four wheels, whose axles lean out from the z axis like the edges of a pyramid. Any three of them
// can hold momentum in every direction.
import ./vector { Vector }

pub const limit_rpm = 6000

// `bearing` is the way that the axle leans, in degrees from the camera.
pub table Wheel | label: Str | bearing: Int {
  a             | "A"        | 0
  b             | "B"        | 90
  c             | "C"        | 180
  d             | "D"        | 270
}

// In revolutions per minute.
pub data Speeds { a: Int = 0, b: Int = 0, c: Int = 0, d: Int = 0 }

pub fn Speeds.of(self, wheel: Wheel) -> Int {
  match wheel {
    :a => @a
    :b => @b
    :c => @c
    :d => @d
  }
}

// What the wheels hold together, along the craft's own axes.
pub fn Speeds.momentum(self) -> Vector { Vector { x: @a - @c, y: @b - @d, z: @a + @b + @c + @d } }

// How fast the fastest wheel spins, in either direction.
pub fn Speeds.peak(self) -> Int {
  claim every wheel: Wheel { @of(wheel).abs() <= result }
  claim any wheel: Wheel { @of(wheel).abs() == result }

  max(max(@a.abs(), @b.abs()), max(@c.abs(), @d.abs()))
}

// Unlike `peak`, this can't overflow, so a claim can ask it of any flight.
pub spec fn Speeds.reach_limit(self) -> Bool {
  @a.abs() >= limit_rpm or @b.abs() >= limit_rpm or @c.abs() >= limit_rpm or @d.abs() >= limit_rpm
}

pub fn Speeds.fastest(self) -> Wheel {
  claim @of(result).abs() == @peak()

  Wheel.all.first_where(wheel => @of(wheel).abs() == @peak()) else panic("no wheel is fastest")
}

// Spreads momentum evenly over the wheels. Whole speeds can miss z by a little.
pub fn share(momentum: Vector) -> Speeds {
  claim result.momentum().x == momentum.x and result.momentum().y == momentum.y
  claim (result.momentum().z - momentum.z).abs() <= 5

  a = momentum.z / 4 + momentum.x / 2
  b = momentum.z / 4 + momentum.y / 2
  Speeds { a, b, c: a - momentum.x, d: b - momentum.y }
}

// Holds the same momentum with one wheel at a given speed. That's possible because speeding up A
// and C cancels slowing down B and D.
pub fn Speeds.with_wheel_at(self, wheel: Wheel, rpm: Int) -> Speeds {
  claim result.of(wheel) == rpm
  claim result.momentum() == @momentum()

  change = if wheel is :a | :c { rpm - @of(wheel) } else { @of(wheel) - rpm }
  Speeds { a: @a + change, b: @b - change, c: @c + change, d: @d - change }
}

pub fn Speeds.limited(self) -> Speeds {
  Speeds { a: within_limit(@a), b: within_limit(@b), c: within_limit(@c), d: within_limit(@d) }
}

fn within_limit(rpm: Int) -> Int { rpm.clamp(-limit_rpm, limit_rpm) }

expect share(Vector { x: 1000, y: -200, z: 400 }) == Speeds { a: 600, b: 0, c: -400, d: 200 }

expect Speeds { a: 600, c: -400, d: 200 }.with_wheel_at(:a, 0)
  == Speeds { b: 600, c: -1000, d: 800 }

expect Speeds { a: 600, c: -700 }.fastest() == :c
