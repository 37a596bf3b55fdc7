// The orbiter, as a store of angular momentum. One unit of it is what one wheel holds along z for
// each rpm.
import ./vector { Vector }
import ./wheels { Speeds, Wheel, limit_rpm }

// What the body holds while it turns at one degree a minute.
const inertia = 160

// `heading` is where the camera points, in degrees. `momentum` is the whole craft's and `body` is
// the body's share of it, both along axes that are fixed to the stars.
pub type Craft {
  pub readonly heading: Int,
  pub readonly momentum: Vector,
  pub readonly body: Vector,
  pub readonly speeds: Speeds = Speeds {},
}
  // All of the momentum is in the wheels and the body.
  claim @momentum == @body.plus(@speeds.momentum().rotated(@heading))
  claim @speeds.peak() <= limit_rpm
  claim every wheel: Wheel { @speeds.of(wheel).abs() <= limit_rpm }

pub fn Craft.new(heading: Int, momentum: Vector) -> Craft {
  claim result.momentum == momentum and result.heading == heading
  claim result.holds_just_its_turn(0)

  var craft = Craft { heading, momentum, body: momentum }
  craft.turn(heading, 0, none)
  craft
}

pub fn Craft.is_at_limit(self) -> Bool { @speeds.peak() >= limit_rpm }

// The body isn't a place to hide momentum that the wheels have room for, along any axis. All that
// it keeps is what it needs to turn at this rate, and a little rounding.
pub spec fn Craft.holds_just_its_turn(self, rate: Int) -> Bool {
  @speeds.peak() == limit_rpm
    or (@body.x.abs() <= 3 and @body.y.abs() <= 3 and (@body.z - rate * inertia).abs() <= 5)
}

// A failed wheel can only slow down, until it stops.
pub spec fn Craft.has_run_down(self, wheel: Wheel, before: Craft) -> Bool {
  @speeds.of(wheel) == 0 or @speeds.of(wheel).abs() < before.speeds.of(wheel).abs()
}

// How it slows depends on nothing but its own speed.
pub spec fn Craft.has_coasted(self, wheel: Wheel, before: Craft) -> Bool {
  @speeds.of(wheel) == coasted(before.speeds.of(wheel))
}

// Takes a push from outside, which the body holds until the next turn hands it to the wheels.
pub fn Craft.push(edit self, impulse: Vector) {
  claim @momentum == (old @momentum).plus(impulse)
  claim @speeds == old @speeds and @heading == old @heading

  @momentum = @momentum.plus(impulse)
  @body = @body.plus(impulse)
}

// Points the craft, which is then turning at `rate` degrees a minute. The wheels take all the
// momentum that the body doesn't need for that, as far as their limit allows.
pub fn Craft.turn(edit self, heading: Int, rate: Int, failed: Wheel?) {
  claim @momentum == old @momentum
  claim @heading == heading
  claim @holds_just_its_turn(rate)
  claim if failed is some(wheel) { @has_run_down(wheel, old self) }
  claim if failed is some(wheel) { @has_coasted(wheel, old self) }

  failed_rpm = if failed is some(wheel) { coasted(@speeds.of(wheel)) } else { 0 }
  @heading = heading
  @speeds = Pose { heading, rate, failed, failed_rpm }.speeds_for(@momentum)
  @body = @momentum.minus(@speeds.momentum().rotated(heading))
  prove if not @is_at_limit() { @body.x.abs() <= 3 and @body.y.abs() <= 3 } by {
    vector.rotates_back(@momentum.minus(Vector { z: rate * inertia }), heading, @speeds.momentum())
  }
}

// All that the wheels' speeds depend on, apart from the momentum. `failed` is a wheel with no
// power, and the speed that it has run down to.
pub data Pose { heading: Int, rate: Int = 0, failed: Wheel? = none, failed_rpm: Int = 0 }

pub fn Pose.speeds_for(self, momentum: Vector) -> Speeds {
  claim if @failed is some(wheel) and @failed_rpm.abs() <= limit_rpm {
    result.of(wheel) == @failed_rpm
  }

  var wanted = wheels.share(momentum.minus(Vector { z: @rate * inertia }).rotated(-@heading))
  if @failed is some(wheel) { wanted = wanted.with_wheel_at(wheel, @failed_rpm) }
  wanted.limited()
}

pub spec fn Craft.holds(self, pose: Pose) -> Bool {
  opaque
  @heading == pose.heading
    and pose.speeds_for(@momentum) returns _
    and @speeds == pose.speeds_for(@momentum)
}

// Friction takes a fifth of an unpowered wheel's speed each minute.
fn coasted(rpm: Int) -> Int { rpm * 4 / 5 }
