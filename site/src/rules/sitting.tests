import ./helpers { look, plan_with, steady_climb }

fn new_sitting() -> Sitting { Sitting(steady_climb([look(20, 40, is_protected: true)])) }

test "a plan isn't adopted if it has another past, other protections or another failure" {
  var sitting = new_sitting()
  expect sitting.shift.add_firing(0)
  sitting.shift.run(1)
  var other = copy sitting.shift.plan
  match each(0..3) {
    0 => other.cancel_from(0)
    1 => expect other.set_protected(0, false, 1)
    else => expect other.fail_wheel(:a, 1)
  }

  before = copy sitting
  sitting.adopt(other)
  expect sitting == before
}

test "a shift is as adopted whatever the order of its firings, until another plan is adopted" {
  var it = new_sitting()
  expect it.shift.add_firing(40) and it.shift.add_firing(600) and not it.is_as_adopted()
  it.adopt(copy it.shift.plan)
  it.shift.cancel_firing(0)
  expect not it.is_as_adopted()
  expect it.shift.add_firing(40) and it.shift.plan.firings == [600, 40] and it.is_as_adopted()

  it.shift.cancel_firing(0)
  it.adopt(copy it.shift.plan)
  expect it.is_as_adopted() and it.shift.add_firing(600) and not it.is_as_adopted()
  it.shift.cancel_firing(1)
  it.shift.skip()
  it.shift.run(5)
  expect it.is_as_adopted()
  it.shift.fail_wheel(:a)
  expect not it.is_as_adopted()
}

test "an adopted plan whose firings have all been canceled leaves nothing to lose" {
  var sitting = new_sitting()
  sitting.adopt(plan_with(sitting.handed_over, [40]))
  expect sitting.has_work_to_lose()
  sitting.shift.cancel_firing(0)
  expect not sitting.has_work_to_lose()
}
