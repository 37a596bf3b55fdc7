// The orbiter, as a store of angular momentum. One unit of it is what one wheel holds along z for
// each rpm.
import ./vector { Vector }
import ./wheels { Speeds, Wheel, limit_rpm }

// What the body holds while it turns at one degree a minute.
const inertia = 160

// `heading` is where the camera points, in degrees. `body` is the momentum that the wheels don't
// hold, along axes that are fixed to the stars.
pub type Craft {
  pub readonly heading: Int,
  pub readonly speeds: Speeds = Speeds {},
  pub readonly body: Vector = Vector {},
}
  claim @speeds.peak() <= limit_rpm

pub fn Craft.new(heading: Int, momentum: Vector) -> Craft {
  claim result.momentum() == momentum

  var craft = Craft { heading, body: momentum }
  craft.turn(heading, 0, none)
  craft
}

// The momentum of the wheels and the body together, along axes that are fixed to the stars.
pub fn Craft.momentum(self) -> Vector { @body.plus(@speeds.momentum().rotated(@heading)) }

pub fn Craft.is_at_limit(self) -> Bool { @speeds.peak() >= limit_rpm }

// Takes a push from outside, which the body holds until the next turn hands it to the wheels.
pub fn Craft.push(edit self, impulse: Vector) {
  claim @momentum() == (old @momentum()).plus(impulse)
  claim @speeds == old @speeds and @heading == old @heading

  @body = @body.plus(impulse)
}

// Points the craft, which is then turning at `rate` degrees a minute. The wheels take all the
// momentum that the body doesn't need for that, as far as their limit allows.
pub fn Craft.turn(edit self, heading: Int, rate: Int, failed: Wheel?) {
  claim @momentum() == old @momentum()
  claim @heading == heading

  // The body isn't a place to hide momentum that the wheels have room for.
  claim @is_at_limit() or (@body.z - rate * inertia).abs() <= 5

  // A failed wheel can only run down.
  claim if failed is some(wheel) {
    @speeds.of(wheel) == 0 or @speeds.of(wheel).abs() < old @speeds.of(wheel).abs()
  }

  total = @momentum()
  var wanted = wheels.share(total.minus(Vector { z: rate * inertia }).rotated(-heading))
  if failed is some(wheel) {
    wanted = wanted.with_wheel_at(wheel, coasted(@speeds.of(wheel)))
  }

  @heading = heading
  @speeds = wanted.limited()
  @body = total.minus(@speeds.momentum().rotated(heading))
}

// Friction takes a fifth of an unpowered wheel's speed each minute.
fn coasted(rpm: Int) -> Int { rpm * 4 / 5 }
