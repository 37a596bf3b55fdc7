import ./helpers { look, plan_with, steady_climb }
import ./mission { Mission }
import ./missions
import ./timing { Span }
import ./wheels { Speeds, Wheel }

test "left alone, the wheels climb to their limit and the craft goes into safe mode" {
  flight = fly(Plan(steady_climb([])))
  expect flight.at(59).craft.speeds.peak() == 5900 and flight.at(59).mode == :steady
  expect flight.next_limit(0) == 60
  expect flight.at(104).mode == :safe(60) and flight.at(105).mode == :steady

  // The burn leaves just its last minute's sunlight.
  expect flight.at(65).craft.speeds.peak() == 100
}

test "a firing in the dark stops the wheels, for its warm-up and a gram for each 400 units" {
  flight = fly(plan_with(Mission { ..steady_climb([]), sunlight: Vector { z: 200 } }, [80]))
  expect flight.at(80).craft.speeds.peak() == 3700
  expect flight.at(85).craft.speeds == Speeds {}

  // 74 sunlit minutes have added 14,800 units.
  expect flight.at(80).fuel == 0.0 and flight.at(90).fuel == 52.0
  expect flight.at(89).mode == :firing(80) and flight.at(90).mode == :steady
}

test "a firing that starts a minute before the limit is in time, and one at the limit is too late" {
  expect fly(plan_with(steady_climb([]), [59])).next_limit(0) != 60
  late = fly(plan_with(steady_climb([]), [60]))
  expect late.next_limit(0) == 60
  expect late.unloadings().all(it => it.kind == :safe_mode)
}

test "a wheel that reaches its limit as the shift ends is a touch, though it's not a coming limit" {
  // There are 528 sunlit minutes, each of which adds 10 rpm.
  mission = Mission { ..steady_climb([]), momentum: Vector { z: 2880 }, sunlight: Vector { z: 40 } }
  flight = fly(Plan(mission))
  expect flight.next_limit(0) is none and flight.next_touch(0) == 720
}

test "safe mode costs twice what a firing would" {
  full = Mission { ..steady_climb([]), momentum: Vector { z: 24_000 }, sunlight: Vector {} }
  [only] = fly(Plan(full)).unloadings() else panic("expected one unloading")
  expect only.span == Span { start: 0, end: 45 } and only.peak_rpm == 6000
  expect only.fuel == 150.0
}

test "a turn in the dark swings the wheels and leaves the momentum alone" {
  mission = Mission { ..steady_climb([look(86, 96, tilt: 60)]), sunlight: Vector { x: 60, z: 40 } }
  flight = fly(Plan(mission))
  for minute in 74..=106 {
    expect flight.at(minute).craft.momentum == Vector { x: 4440, z: 2960 }
  }

  expect flight.at(83).craft.body.z > 2000
  expect flight.at(90).craft.body.z.abs() <= 5
}

test "nudges on opposite sides of the Moon cancel" {
  mission = Mission { ..steady_climb([]), sunlight: Vector { z: 100 } }
  flight = fly(plan_with(mission, [60, 180, 240]))
  lengths = [70, 190, 250].map(minute => flight.at(minute).nudge.length())
  expect lengths[1] > 2.0 * lengths[0]
  expect lengths[2] < lengths[1] - 30.0
}

test "a failed wheel stops, and brings the limit nearer" {
  var plan = Plan(steady_climb([]))
  expect plan.fail_wheel(:c, 0)
  flight = fly(plan)
  expect flight.at(10).craft.speeds == Speeds { b: 2000, d: 2000 }
  expect flight.next_limit(0) == 30
}

test "the unloadings account for all of the fuel" {
  for mission in missions.all {
    flight = fly(plan_with(mission, [100]))
    expect flight.unloadings().sum(it => it.fuel) == flight.at(shift_minutes).fuel
  }
}

// A plain version in floating point, for four working wheels. It takes only the modes from the
// flight, since a rounding either way can move a limit by a minute.
fn model_speeds(mission: Mission, flight: Flight) -> List<[F64; 4]> {
  var held = [F64(mission.momentum.x), F64(mission.momentum.y), F64(mission.momentum.z)]
  sunlight = [F64(mission.sunlight.x), F64(mission.sunlight.y), F64(mission.sunlight.z)]
  var speeds = List<[F64; 4]>()
  for minute in 0..720 {
    tilt = F64(mission.tilt_at(minute))
    spin = 160.0 * (tilt - F64(mission.tilt_at(minute - 1)))
    var row = [0.0; 4]
    for wheel in 0..4 {
      angle = (270.0 + 3.0 * F64(minute) + tilt + 90.0 * F64(wheel)).to_radians()
      row[wheel] = (held[2] - spin) / 4.0 + (held[0] * angle.cos() + held[1] * angle.sin()) / 2.0
    }

    speeds.push(row)
    for axis in 0..3 {
      if flight.at(minute).mode is :firing(since) | :safe(since) and minute - since < 5 {
        held[axis] -= held[axis] / F64(5 - (minute - since))
      }

      if not (74 <= minute % 120 < 106) { held[axis] += sunlight[axis] }
    }
  }

  speeds
}

type Start = Int where 0 <= it <= 710

test "the wheels' speeds match a plain model's, to within rounding" (starts: List<Start>) {
  for mission in missions.all {
    var plan = Plan(mission)
    for start in starts { _ = plan.add(start, 0) }
    flight = fly(plan)
    for minute, row in model_speeds(mission, flight) {
      for wheel in Wheel.all {
        expected = row[Int(wheel)].clamp(-6000.0, 6000.0)
        expect (F64(flight.at(minute).craft.speeds.of(wheel)) - expected).abs() < 4.0
      }
    }
  }
}

// Opposite wheels change together, and against the other two, so that the momentum is the same. Two
// of the model's speeds go into each answer, which doubles the rounding.
test "with a failed wheel, the other three match the model's too" (
  starts: List<Start>,
  failed: Wheel,
  failed_at: Start,
) {
  for mission in missions.all {
    var plan = Plan(mission)
    for start in starts { _ = plan.add(start, 0) }
    expect plan.fail_wheel(failed, failed_at)
    flight = fly(plan)
    for minute, row in model_speeds(mission, flight) {
      if minute <= failed_at { continue }
      speeds = flight.at(minute).craft.speeds
      change = F64(speeds.of(failed)) - row[Int(failed)]
      for wheel in Wheel.all {
        sign = if Int(wheel) % 2 == Int(failed) % 2 { 1.0 } else { -1.0 }
        expected = (row[Int(wheel)] + sign * change).clamp(-6000.0, 6000.0)
        expect (F64(speeds.of(wheel)) - expected).abs() < 8.0
      }
    }
  }
}
