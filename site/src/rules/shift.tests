import ./advice { Relief }
import ./helpers { look, steady_climb }
import ./missions
import ./planner

// The limit comes at minute 60, with gaps from 0 to 10 and from 40 to 59.
fn two_gaps() -> Shift { Shift(steady_climb([look(20, 40, is_protected: true)])) }

test "the clock holds at a proposal until it's answered" {
  var shift = two_gaps()
  shift.run(100)
  expect shift.now == 48 and shift.is_holding()
  shift.accept()
  shift.run(20)
  expect shift.now == 68 and shift.plan.firings == [48]
}

test "a proposal can be moved to any gap, and nowhere else" {
  var shift = two_gaps()
  shift.move_proposal(10)
  for refused in [11, 39, 60, -1] { shift.move_proposal(refused) }
  expect shift.proposal() == 10
  shift.run(100)
  expect shift.now == 10
}

test "a moved proposal stays put when protection changes, unless that's in its way" {
  var shift = Shift(steady_climb([look(5, 15), look(20, 40)]))
  shift.move_proposal(25)
  expect shift.set_protected(0, true) and shift.proposal() == 25
  expect shift.set_protected(1, true) and shift.proposal() == 48
}

test "skipping goes on to the next gap, and then says that all were skipped" {
  var shift = two_gaps()
  shift.move_proposal(5)
  shift.skip()
  expect shift.proposal() == 48
  shift.skip()
  expect shift.advice() == :all_skipped(60)
  shift.unskip()
  expect shift.proposal() == 48
}

test "skipping an earlier gap again doesn't bring back a later one that was skipped" {
  protected = [look(10, 40, is_protected: true), look(50, 58, is_protected: true)]
  var shift = Shift(steady_climb(protected))
  expect shift.proposal() == 40
  shift.skip()
  shift.move_proposal(0)
  shift.skip()
  expect shift.proposal() == 58
}

test "a proposal that's moved back into a skipped gap still holds the clock" {
  var shift = Shift(steady_climb([look(0, 30, is_protected: true)]))
  shift.skip()
  expect shift.set_protected(0, false)
  shift.move_proposal(50)
  shift.run(100)
  expect shift.now == 50 and shift.is_holding()
}

test "a skip says nothing about the limit after this one" {
  var shift = Shift(steady_climb([look(600, 620, is_protected: true)]))
  shift.skip()
  shift.run(720)
  expect shift.now == 60 and shift.alarm() == 60
  shift.run(1)
  expect shift.advice() is :fire(_, _)
}

test "giving up an observation's protection opens a gap" {
  var shift = Shift(steady_climb([look(0, 70, is_protected: true)]))
  expect shift.alarm() == 60
  expect shift.set_protected(0, false)
  expect shift.proposal() == 48
}

// The limit is at 60, and the last start before it is 59.
test "a late firing is named just when canceling it opens a gap, or brings up the only offer" {
  (protected_until, now, firing, said): (Int, Int, Int, Obstacle?) = each(
    (59, 0, 68, some(Obstacle.too_late(68))),
    (55, 0, 60, some(Obstacle.too_late(60))),
    (60, 50, 60, none),
    (60, 51, 60, some(Obstacle.in_the_way(60))),
    (60, 59, 68, some(Obstacle.in_the_way(68))),
    (60, 59, 69, none),
    (60, 60, 60, none),
  )

  var shift = Shift(steady_climb([look(0, protected_until, is_protected: true)]))
  expect shift.add_firing(600) and shift.add_firing(firing)
  shift.run(now)
  expect shift.now == now and shift.alarm() == 60 and shift.obstacle() == said
}

test "adopting a plan is one change, so a skip stands if the limit does" {
  var shift = two_gaps()
  expect shift.add_firing(40) and shift.advice().limit() == 136
  shift.skip()
  var other = copy shift.plan
  other.cancel_from(0)
  expect other.add(600, 0) and other.add(40, 0)
  expect shift.adopt(other)
  expect shift.plan.firings == [600, 40] and shift.advice() == :all_skipped(136)
}

fn skip_to_the_end(edit shift: Shift) {
  while not shift.is_over() {
    if shift.is_holding() { shift.skip() } else { shift.run(shift_minutes) }
  }
}

// Safe mode is from 60 to 105.
test "the firings that were flown are carried over in order, from the first minute to the last" {
  mission = steady_climb([])
  var shift = Shift(mission)
  for start in [710, 105, 70] { expect shift.add_firing(start) }
  expect shift.flown_firings().is_empty()
  skip_to_the_end(edit shift)
  expect shift.flight.at(70).mode == :safe(60) and shift.flight.at(710).mode == :firing(710)
  expect Shift.carried_over(shift, mission).plan.firings == [105, 710]

  shift = Shift(mission)
  expect shift.add_firing(0)
  skip_to_the_end(edit shift)
  expect Shift.carried_over(shift, mission).plan.firings == [0]
}

test "a firing isn't carried onto even a minute of an observation that's protected again" {
  mission = steady_climb([look(20, 40, is_protected: true)])
  (firings, carried): (List<Int>, List<Int>) =
    each(([10, 25, 40], [10, 40]), ([11, 39, 49], [49]), ([25], []))

  var shift = Shift(mission)
  expect shift.set_protected(0, false)
  for start in firings { expect shift.add_firing(start) }
  skip_to_the_end(edit shift)
  expect shift.flown_firings() == firings
  next = Shift.carried_over(shift, mission)
  expect next.plan.firings == carried and next.plan.mission == mission
}

type Minute = Int where 0 <= it <= 720
type Index = Int where 0 <= it <= 15
type MissionIndex = Int where 0 <= it <= 2

type Step =
  | run(u8)
  | accept
  | skip
  | move_proposal(Minute)
  | add(Minute)
  | move(Index, Minute)
  | cancel(Index)
  | protect(Index, Bool)
  | fail_wheel(Wheel)
  | adopt

fn take_step(edit shift: Shift, step: Step) {
  match step {
    :run(minutes) => shift.run(minutes)
    :accept => shift.accept()
    :skip => shift.skip()
    :move_proposal(start) => shift.move_proposal(start)
    :add(start) => _ = shift.add_firing(start)
    :move(index, start) => shift.move_firing(index % 3, start)
    :cancel(index) => shift.cancel_firing(index % 3)
    :protect(index, is_protected) => _ = shift.set_protected(index, is_protected)
    :fail_wheel(wheel) => shift.fail_wheel(wheel)
    :adopt => expect shift.adopt(planner.best_plan(shift.plan, shift.now))
  }
}

test "nothing that the trainee does rewrites the past" (index: MissionIndex, steps: [Step; 8]) {
  set_time_limit(120s)
  var shift = Shift(missions.all[index])
  for step in steps {
    before = copy shift
    take_step(edit shift, step)
    now = before.now
    expect shift.flight.samples[..now] == before.flight.samples[..now]
    expect shift.flight.at(now).craft == before.flight.at(now).craft
    expect science.tally(shift.plan.mission.observations, shift.flight, now) == before.tally()
  }
}

test "carrying firings over is the same as adding the flown ones to a new shift by hand" (
  index: MissionIndex,
  steps: [Step; 6],
) {
  set_time_limit(120s)
  mission = missions.all[index]
  var shift = Shift(mission)
  for step in steps { take_step(edit shift, step) }
  skip_to_the_end(edit shift)

  var by_hand = Shift(mission)
  for unloading in shift.flight.unloadings() {
    if unloading.kind == :firing { _ = by_hand.add_firing(unloading.span.start) }
  }

  expect Shift.carried_over(shift, mission) == by_hand
}

// Accepts the proposal, and returns what the console had said of it.
fn accept_as_promised(edit shift: Shift) -> Relief {
  start = shift.proposal() else panic("nothing is proposed")
  limit = shift.advice().limit() else panic("no limit is coming")
  preview = flight.fly_with_firing(shift.plan, start)
  promised = advice.relief(preview, start, limit)
  shift.accept()
  expect preview == shift.flight
  expect ((shift.advice().limit() else shift_minutes) > limit) == (promised != :too_early)
  promised
}

test "an accepted proposal puts off its limit, unless it was said to be too early" (
  index: MissionIndex,
  steps: [Step; 4],
) {
  set_time_limit(120s)
  var shift = Shift(missions.all[index])
  for step in steps { take_step(edit shift, step) }
  if shift.proposal() is not none { _ = accept_as_promised(edit shift) }
}

test "accepted in turn, the console's own proposals each put off their limit, whichever wheel fails" {
  set_time_limit(120s)
  var shift = Shift(missions.all[each(0..3)])
  wheel = each(Wheel.all)
  failure = each(0, 90, 200, 333, 450, 600, 720)
  while not shift.is_over() {
    if shift.now == failure { shift.fail_wheel(wheel) }
    if shift.is_holding() { expect accept_as_promised(edit shift) != :too_early }
    shift.run(if shift.now < failure { failure - shift.now } else { shift_minutes })
  }
}

test "a late firing can let a wheel touch its limit, with no safe mode" {
  var shift = Shift(missions.all[0])
  shift.run(90)
  shift.fail_wheel(:c)
  expect shift.proposal() == 101
  expect accept_as_promised(edit shift) == :touches_limit(103)
  expect shift.flight.at(103).craft.speeds.b == 6000 and shift.flight.at(103).mode == :firing(101)
}

test "a second firing in the same shadow has nothing to unload, and leaves the limit where it is" {
  var shift = Shift(missions.all[0])
  expect shift.add_firing(74) and shift.advice().limit() == 361
  shift.move_proposal(84)
  expect accept_as_promised(edit shift) == :too_early
  expect shift.advice().limit() == 361
}
