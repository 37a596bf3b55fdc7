// What the thrusters do to the wheels, and what that costs.
import ./craft { Craft }
import ./vector { Vector }

pub type Grams = Decimal(1)

pub const burn_minutes = 5

// Heating and pressurizing the thrusters costs the same for any firing, so fewer firings are
// cheaper.
pub const warm_up: Grams = 15.0
const momentum_per_decigram = 40
const decigrams_per_meter = 2

// `impulse` changes the craft's momentum, and `nudge` shifts the center of its orbit, in meters.
pub data Burn { impulse: Vector = Vector {}, fuel: Grams = 0.0, nudge: Vector = Vector {} }

// One minute of an unloading that began `elapsed` minutes ago. The burn leaves no momentum behind.
pub fn burn(craft: Craft, elapsed: Int) -> Burn {
  if not (0 <= elapsed < burn_minutes) { return Burn {} }
  impulse = impulse_for(craft.momentum, elapsed)
  decigrams = decigrams_for(impulse, craft.heading)

  Burn {
    impulse,
    fuel: Grams.units(decigrams) + if elapsed == 0 { warm_up } else { 0.0 },
    nudge: Vector { x: decigrams / decigrams_per_meter }.rotated(craft.heading - 90),
  }
}

pub fn impulse_for(held: Vector, elapsed: Int) -> Vector {
  require 0 <= elapsed < burn_minutes

  left = burn_minutes - elapsed
  Vector { x: -held.x / left, y: -held.y / left, z: -held.z / left }
}

// Each of the craft's axes has thrusters of its own, so the cost depends on how it's facing.
pub fn decigrams_for(impulse: Vector, heading: Int) -> Int {
  along_axes = impulse.rotated(-heading)
  effort = along_axes.x.abs() + along_axes.y.abs() + along_axes.z.abs()
  effort.ceil_div(momentum_per_decigram)
}

test "a burn is cheapest when the momentum lies along one of the craft's axes" {
  expect burn(Craft(0, Vector { x: 8000 }), 0).fuel == 19.0
  expect burn(Craft(45, Vector { x: 8000 }), 0).fuel == 20.7
}
