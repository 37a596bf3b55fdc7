import random
import ./flight { fly }
import ./helpers { look, plan_with, steady_climb }
import ./mission { Mission }
import ./missions
import ./score { score }
import ./vector { Vector }
import ./wheels { Wheel }

test "each mission's best plan from the start" {
  expect missions.all.map(mission => best_plan(Plan(mission), 0).firings)
    == [[6, 258, 466], [51, 202, 399, 558], [38, 452, 550]]
}

// The wheels gain 1,000 rpm an orbit, from 1,000, so one firing is enough from the third orbit on.
// It's cheaper the sooner it comes, and costs the same all through a shadow.
fn slow_climb(observations: [Observation]) -> Mission {
  Mission { ..steady_climb(observations), momentum: Vector { z: 4000 }, sunlight: Vector { z: 46 } }
}

test "of plans that come to the same, the one that fires earliest is chosen" {
  walls = [look(0, 200, is_protected: true), look(220, 720, is_protected: true)]
  expect best_plan(Plan(slow_climb(walls)), 0).firings == [200]
}

test "a protected picture is given up to avoid safe mode, and two routine ones to keep it" {
  var plan =
    Plan(slow_climb([look(0, 300, is_protected: true), look(300, 720, is_protected: true)]))
  expect plan.set_protected(0, false, 0)
  expect score(plan.mission, fly(best_plan(plan, 0))).safe_modes == 0

  rest = [look(300, 305), look(305, 310), look(310, 720, is_protected: true)]
  plan = Plan(slow_climb([look(0, 300, is_protected: true)] + rest))
  expect plan.set_protected(0, false, 0) and best_plan(plan, 0).firings == [300]
}

test "an observation that's lost already costs nothing to fire over again" {
  plan = plan_with(slow_climb([look(0, 200), look(200, 720)]), [0])
  expect score(plan.mission, fly(best_plan(plan, 20))).lost == 1
}

// Safe mode lasts from minute 60 to 105, and only a firing at 105 would head off the next, at 156.
test "a firing that safe mode called off keeps its ten minutes" {
  plan = plan_with(steady_climb([look(115, 160, is_protected: true)]), [100])
  expect best_plan(plan, 100).firings[0] == 105
  expect best_plan(plan, 101).firings[0] == 100 and fly(best_plan(plan, 101)).next_limit(101) == 156
}

// The six rules of ranking, read off a whole flight.
type Ranking = (Int, Int, Int, Grams, Int, List<Int>)

fn ranking(plan: Plan) -> Ranking {
  it = score(plan.mission, fly(plan))
  (it.safe_modes, it.protected_lost, it.lost, it.fuel, plan.firings.size, plan.firings.sorted())
}

// Flies every plan that adds firings to this one from a minute on.
fn best_of_all(plan: Plan, from: Int) -> Plan {
  var best = copy plan
  for start in from..shift_minutes {
    var more = copy plan
    if not more.add(start, 0) { continue }
    rival = best_of_all(more, start)
    if ranking(rival) < ranking(best) { best = rival }
  }

  best
}

// A schedule that's all protected but for four narrow windows, so that every plan can be flown. A
// window is clear, or has a routine picture, or one that has been unprotected.
fn narrow_plan(edit rng: random.Rng) -> Plan {
  var observations = List<Observation>(), end = 0
  for quarter in 1..=4 {
    start = quarter * 180 - 13 - rng.below(120)
    observations.push(look(end, start, is_protected: true, tilt: rng.below(90) - 45))
    end = start + 10 + rng.below(3)
    if rng.below(3) > 0 {
      picture = look(start + rng.below(2), start + 2 + rng.below(8))
      observations.push(Observation { ..picture, came_protected: rng.below(2) == 0 })
    }
  }

  observations.push(look(end, shift_minutes, is_protected: true))
  sunlight = Vector { x: rng.below(60) - 30, y: rng.below(60) - 30, z: rng.below(120) }
  Plan(Mission { ..steady_climb(observations), sunlight })
}

type Minute = Int where 0 <= it <= 720

test "the planner agrees with flying every plan" (seed: u32, now: Minute, failed: Wheel?) {
  set_time_limit(240s)
  var rng = random.new(seed)
  var plan = narrow_plan(edit rng)
  for _ in 0..40 { _ = plan.add(rng.below(shift_minutes), 0) }
  if failed is some(wheel) { _ = plan.fail_wheel(wheel, rng.below(now + 1)) }

  var flown = copy plan
  for index, start in reverse plan.firings {
    if start >= now { expect flown.cancel(index, now) }
  }

  expect best_plan(plan, now) == best_of_all(flown, now)
}

test "the offers are just the observations that would save a safe mode, in rank order" {
  set_time_limit(120s)
  var rng = random.new(each(0..8))
  plan = narrow_plan(edit rng)
  now = each(0, 200, 400)
  best = best_plan(plan, now)
  var expected = List<(Ranking, Int)>()
  for index, _ in plan.mission.observations {
    var freed = copy plan
    if not freed.set_protected(index, false, now) { continue }
    result = ranking(best_plan(freed, now))
    if result.0 < ranking(best).0 { expected.push((result, index)) }
  }

  found = outlook(plan, now)
  expect found.plan == best
  expect found.offers.map(it => (ranking_of(it.rank), it.index)) == expected.sorted()
}

fn ranking_of(rank: Rank) -> Ranking {
  (rank.safe_modes, rank.protected_lost, rank.lost, rank.fuel, rank.firings, rank.starts)
}

type MissionIndex = Int where 0 <= it <= 2

// The debrief gives its firings as they're listed, and says that it fires.
test "left to itself, the planner flies every firing that it lists, whichever wheel fails" {
  set_time_limit(120s)
  failure = Failure { wheel: each(Wheel.all), minute: each(0, 250, 719) }
  plan = flown_alone(missions.all[each(0..3)], failure)
  flown = fly(plan).unloadings().filter(it => it.kind == :firing).map(it => it.span.start)
  expect plan.failure == failure and plan.firings == flown and not flown.is_empty()
}

test "in a real mission, no firing is better moved, added or left out" (
  index: MissionIndex,
  now: Minute,
  failed: Wheel?,
) {
  set_time_limit(240s)
  var plan = Plan(missions.all[index])
  if failed is some(wheel) { _ = plan.fail_wheel(wheel, now / 2) }
  best = best_plan(plan, now)
  to_beat = ranking(best)
  for at, start in best.firings {
    for distance in [-30, -2, -1, 1, 2, 30] {
      var moved = copy best, added = copy best
      if moved.move(at, start + distance, now) { expect ranking(moved) > to_beat }
      if added.add(start + distance, now) { expect ranking(added) > to_beat }
    }

    var fewer = copy best
    expect fewer.cancel(at, now) and ranking(fewer) > to_beat
  }
}
