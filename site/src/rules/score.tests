import ./helpers { look, plan_with, steady_climb }
import ./missions
import ./wheels { Wheel }

fn result_of(kept: Int, fuel: Grams, protected_lost: Int = 0) -> Score {
  Score { fuel, kept, lost: protected_lost, protected_lost, safe_modes: 0, nudge: 0 }
}

test "a score is better only if it's no worse in both fuel and pictures" {
  console = result_of(10, 100.0)
  expect result_of(10, 99.9).against(console) == :better
  expect result_of(11, 100.0).against(console) == :better
  expect result_of(10, 100.0).against(console) == :same
  expect result_of(11, 100.1).against(console) == :trade
  expect result_of(9, 99.9).against(console) == :trade
  expect result_of(10, 100.1).against(console) == :worse
}

test "protected losses weigh in the verdict as fuel and pictures do" {
  console = result_of(10, 100.0, protected_lost: 1)
  expect result_of(10, 100.0, protected_lost: 0).against(console) == :better
  expect result_of(10, 100.0, protected_lost: 1).against(console) == :same
  expect result_of(10, 100.0, protected_lost: 2).against(console) == :worse
  expect result_of(20, 1.0, protected_lost: 2).against(console) == :trade
  expect result_of(9, 100.1, protected_lost: 0).against(console) == :trade
}

test "a protected picture that's hit by two firings and by safe mode is one protected loss" {
  var plan = Plan(steady_climb([look(0, 200, is_protected: true), look(200, 720)]))
  expect plan.set_protected(0, false, 0) and plan.add(0, 0) and plan.add(20, 0)
  expect plan.set_protected(1, true, 0)
  result = score(plan.mission, fly(plan))
  expect result.lost == 2 and result.protected_lost == 1
}

test "the console's advice keeps more pictures than never firing, whichever wheel fails" {
  for mission in missions.all {
    for wheel in Wheel.all {
      failure = Failure { wheel, minute: 200 }
      expect always_accepting(mission, failure).kept > never_firing(mission, failure).kept
    }
  }
}

// The help says that the console can be beaten. These plans were found by a search.
test "each mission has a plan that beats the console" {
  var unprotected = Plan(missions.all[2])
  expect unprotected.set_protected(6, false, 0)
  plans = [
    plan_with(missions.all[0], [6, 258, 466]),
    plan_with(missions.all[1], [50, 202, 400, 558]),
    plan_with(unprotected.mission, [74, 278, 482, 550]),
  ]

  for index, plan in plans {
    console = always_accepting(missions.all[index], none)
    expect score(plan.mission, fly(plan)).against(console) == :better
  }
}
