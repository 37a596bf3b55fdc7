import ./flight { fly }
import ./helpers { look, plan_with, steady_climb }
import ./mission { Mission, Observation }
import ./vector { Vector }

// In these missions the wheels pass the caution speed at minute 48, and reach their limit at 60.
fn advice_for(observations: [Observation], now: Int = 0, skipped_until: Int = 0) -> Advice {
  plan = Plan(steady_climb(observations))
  advise(plan, fly(plan), now, Set.of(List.filled_by(skipped_until, start => start)))
}

test "with nothing in the way, the firing comes at the caution speed" {
  expect advice_for([]) == :fire(60, 48)
  expect advice_for([], now: 55) == :fire(60, 55)
}

test "with no limit coming, nothing is proposed" {
  plan = Plan(Mission { ..steady_climb([]), sunlight: Vector { z: 10 } })
  expect advise(plan, fly(plan), 0, Set()) == :clear
}

test "the firing moves clear of a protected observation" {
  expect advice_for([look(40, 70, is_protected: true)]) == :fire(60, 30)
  expect advice_for([look(40, 52, is_protected: true)]) == :fire(60, 52)
}

test "a routine picture is spared if that's cheap, and given up if it isn't" {
  expect advice_for([look(40, 70)]) == :fire(60, 30)
  expect advice_for([look(11, 70)]) == :fire(60, 48)
}

test "a gap has to hold the whole firing, and start before the limit" {
  expect advice_for([look(0, 20, is_protected: true), look(30, 70, is_protected: true)])
    == :fire(60, 20)
  expect advice_for([look(0, 20, is_protected: true), look(29, 70, is_protected: true)])
    == :no_gap(60)
  expect advice_for([look(0, 59, is_protected: true)]) == :fire(60, 59)
  expect advice_for([look(0, 60, is_protected: true)]) == :no_gap(60)
}

test "a gap that has gone by is no gap, and one that was skipped is said to be skipped" {
  observations = [look(40, 70, is_protected: true)]
  expect advice_for(observations, now: 31) == :no_gap(60)
  expect advice_for(observations, skipped_until: 40) == :all_skipped(60)
}

test "no firing is proposed before one that already empties the wheels" {
  plan = plan_with(steady_climb([look(10, 22), look(40, 200, is_protected: true)]), [30])
  flight = fly(plan)
  expect advise(plan, flight, 0, Set()) == :no_gap(126)
  expect ways_to_make_room(plan, flight, 0, 126) == [[1]]
}

test "two observations are offered together only when neither would make room alone" {
  plan = Plan(steady_climb([look(0, 60, is_protected: true), look(62, 90, is_protected: true)]))
  expect ways_to_make_room(plan, fly(plan), 52, 60) == [[0]]
  expect ways_to_make_room(plan, fly(plan), 53, 60) == [[0, 1]]
  expect ways_to_make_room(plan, fly(plan), 60, 60).is_empty()
}
