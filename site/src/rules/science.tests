import ./flight { fly }
import ./helpers { look, plan_with, steady_climb }

test "a firing spoils an observation that it overlaps by a minute, and not one that it touches" {
  flight = fly(plan_with(steady_climb([]), [30]))
  expect outcome(look(10, 30), flight) == :kept and outcome(look(40, 50), flight) == :kept
  expect outcome(look(10, 31), flight) == :lost_to_firing
  expect outcome(look(39, 50), flight) == :lost_to_firing
}

test "safe mode loses even a protected observation" {
  watched = look(50, 70, is_protected: true)
  expect outcome(watched, fly(Plan(steady_climb([watched])))) == :lost_to_safe_mode
}

test "an observation that's hit twice is lost once, when it ends" {
  observations = [look(0, 10), look(15, 50), look(52, 58)]
  flight = fly(plan_with(steady_climb(observations), [20, 35]))
  expect tally(observations, flight, 9) == Tally { to_come: 3 }
  expect tally(observations, flight, 49) == Tally { kept: 1, to_come: 2 }
  expect tally(observations, flight, 50) == Tally { kept: 1, lost: 1, to_come: 1 }
  expect tally(observations, flight, 720) == Tally { kept: 2, lost: 1 }
}
