import ./helpers { look, steady_climb }

fn sample_plan() -> Plan {
  Plan(steady_climb([look(20, 40, is_protected: true), look(60, 80)]))
}

test "a firing may touch a protected observation, but not overlap it" {
  plan = sample_plan()
  expect plan.has_room(10) and not plan.has_room(11)
  expect plan.has_room(40) and not plan.has_room(39)
  expect plan.has_room(65)
}

test "a firing has to fit in the shift, and beside the others" {
  var plan = sample_plan()
  expect plan.has_room(0) and not plan.has_room(-1)
  expect plan.has_room(710) and not plan.has_room(711)
  expect plan.add(100, 0) and not plan.add(100, 0) and not plan.add(109, 0) and plan.add(110, 0)
  expect plan.move(0, 99, 0) and not plan.move(0, 101, 0)
  expect plan.firings == [99, 110]
}

test "a firing that has begun can't be changed, and none can be put in the past" {
  var plan = sample_plan()
  expect not plan.add(100, 101) and plan.add(100, 100)
  expect not plan.move(0, 200, 101) and not plan.cancel(0, 101) and not plan.move(0, 90, 95)
  expect plan.cancel(0, 100) and not plan.cancel(0, 100)
}

test "protection can be given up for a firing, and can't come back until the firing goes" {
  var plan = sample_plan()
  expect plan.set_protected(0, false, 25) and plan.add(30, 25)
  expect not plan.set_protected(0, true, 25)
  expect plan.cancel(0, 25) and plan.set_protected(0, true, 25)
  expect not plan.set_protected(0, false, 40)
}

test "only one wheel fails" {
  var plan = sample_plan()
  expect plan.fail_wheel(:b, 50) and not plan.fail_wheel(:c, 60)
  expect plan.failed_wheel(49) is none and plan.failed_wheel(50) == Wheel.b
}
