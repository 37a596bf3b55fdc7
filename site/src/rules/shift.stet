// A shift in progress: the plan, the clock, and the trainee's answer to the console so far.
import ./advice { Advice, has_no_gap, is_gap }
import ./flight { Flight, decide_alike, fly, fly_with_firing, have_same_past, lasts, steer_alike }
import ./mission { Mission }
import ./plan {
  Failure, Plan, are_alternatives, differs_only_in_firings, differs_only_in_protection,
  firing_minutes, firing_span,
}
import ./science { Tally, is_protected_loss, outcome }
import ./timing { shift_minutes }
import ./wheels { Wheel, limit_rpm }

// `skipped` has the starts that the trainee has turned down, and `moved_to` is where they've put
// the proposal, if it's been moved.
pub type Shift {
  pub readonly plan: Plan,
  pub readonly flight: Flight,
  pub readonly now: Int = 0,
  skipped: Set<Int> = Set(),
  moved_to: Int? = none,
}
  claim 0 <= @now <= shift_minutes

  // The projection is never out of date.
  claim fly(@plan) returns _ and @flight == fly(@plan)

pub fn Shift.new(mission: Mission) -> Shift {
  claim result.plan == Plan(mission) and result.now == 0 and not result.has_answers()

  plan = Plan(mission)
  Shift { plan, flight: fly(plan) }
}

// Starts `mission` afresh, with the firings that `finished` flew already planned.
pub fn Shift.carried_over(finished: Shift, mission: Mission) -> Shift {
  claim result.plan.mission == mission and result.plan.failure is none
  claim result.now == 0 and not result.has_answers()

  // Each firing that was flown is carried over, unless a protected observation is in its way.
  claim every start: Int {
    result.plan.firings.has(start)
      == (finished.flown_firings().has(start) and Plan(mission).has_room(start))
  }

  // Nobody is handed a firing that they didn't plan and fly in full, at that very minute.
  claim every start in result.plan.firings {
    finished.plan.firings.has(start)
      and start < finished.now
      and lasts(finished.flight.samples, :firing(start), start, firing_minutes)
  }

  flown = finished.flown_firings()

  // They were all in one plan, so none can be refused for being in another's way.
  prove every start in flown { finished.plan.firings.has(start) }
  prove every a in flown {
    every b in flown { a == b or a + firing_minutes <= b or b + firing_minutes <= a }
  }

  var plan = Plan(mission)
  for done, start in flown {
    invariant every minute: Int {
      plan.firings.has(minute) == (flown[..done].has(minute) and Plan(mission).has_room(minute))
    }

    prove every other in plan.firings { flown.has(other) }
    prove plan.firings.has(start) or plan.has_room(start) == Plan(mission).has_room(start)
    _ = plan.add(start, 0)
  }

  Shift { plan, flight: fly(plan) }
}

// When each firing so far began, earliest first. One that safe mode called off never did.
pub fn Shift.flown_firings(self) -> List<Int> {
  claim every start: Int {
    result.has(start) == (0 <= start < @now and @flight.samples[start].mode == :firing(start))
  }

  var starts = List<Int>()
  for start in 0..@now {
    if @flight.at(start).mode == :firing(start) { starts.push(start) }
  }

  starts
}

pub fn Shift.is_over(self) -> Bool { @now == shift_minutes }

// Whether the clock, the plan and the answers are all as they were when `mission` was handed over.
pub fn Shift.is_untouched(self, mission: Mission) -> Bool {
  @now == 0 and @plan == Plan(mission) and not @has_answers()
}

pub fn Shift.advice(self) -> Advice {
  claim result.limit() == @flight.next_limit(@now)
  claim if result.limit() is some(limit) {
    (result == :no_gap(limit)) == has_no_gap(@plan, @flight, @now, limit)
  }

  // The proposal is where the trainee put it, while that's a gap. Otherwise it's the console's.
  claim if @moved_to is some(moved)
      and result.limit() is some(limit)
      and is_gap(@plan, @flight, @now, limit, moved) {
    result == :fire(limit, moved)
  } else {
    result == advice.advise(@plan, @flight, @now, @skipped)
  }

  // It only stops proposing once every gap has been skipped or has gone by. The trainee can move
  // the proposal back into one that they skipped.
  claim if result.limit() is some(limit) {
    (result is :fire(_, _)) == any start in @now..limit {
      is_gap(@plan, @flight, @now, limit, start) and (not @skipped.has(start) or @moved_to == start)
    }
  }

  advised = advice.advise(@plan, @flight, @now, @skipped)
  :fire(limit, _) | :all_skipped(limit) = advised else return advised
  if @moved_to is some(moved) and advice.gaps(@plan, @flight, @now, limit).has(moved) {
    :fire(limit, moved)
  } else {
    advised
  }
}

pub fn Shift.tally(self) -> Tally {
  spec all = @plan.mission.observations
  claim result.kept == all.count(it => it.span.end <= @now and outcome(it, @flight) == :kept)
  claim result.to_come == all.count(it => it.span.end > @now)
  claim result.kept + result.lost + result.to_come == all.size

  science.tally(@plan.mission.observations, @flight, @now)
}

// When the proposed firing starts, wherever the trainee has moved it.
pub fn Shift.proposal(self) -> Int? {
  claim (result is not none) == (@advice() is :fire(_, _))
  claim if @advice() is :fire(_, advised) { result == advised }
  claim if result is some(start) {
    start >= @now and every it in @plan.mission.observations {
      not it.is_protected or start + firing_minutes <= it.span.start or it.span.end <= start
    }
  }

  claim if result is some(start) {
    @flight.next_limit(@now) is some(limit) and is_gap(@plan, @flight, @now, limit, start)
  }

  if @advice() is :fire(_, start) { start } else { none }
}

// The clock can't pass a proposal that hasn't been answered.
pub fn Shift.is_holding(self) -> Bool { @proposal() == @now }

// The coming limit, if there's no gap before it.
pub fn Shift.alarm(self) -> Int? {
  claim if @flight.next_limit(@now) is some(limit) and has_no_gap(@plan, @flight, @now, limit) {
    result == limit
  } else {
    result is none
  }

  if @advice() is :no_gap(limit) { limit } else { none }
}

// The ways to open a gap by unprotecting, while there's none.
pub fn Shift.ways_to_make_room(self) -> List<List<Int>> {
  limit = @alarm() else return []
  advice.ways_to_make_room(@plan, @flight, @now, limit)
}

// Canceling a firing that's `too_late` opens a gap. Canceling one that's `in_the_way` doesn't, but
// brings up an offer to unprotect, where there was none.
pub type Obstacle = too_late(start: Int) | in_the_way(start: Int)

// What the no-gap warning says of the firing, if any, that's due in the ten minutes from its limit.
pub fn Shift.obstacle(self) -> Obstacle? {
  claim if result is some(:too_late(start) | :in_the_way(start)) {
    @plan.firings.has(start) and @alarm() is some(limit) and firing_span(limit).has(start)
  }

  // Whoever is told to cancel a firing, and does, has a gap or an offer before that same limit. And
  // they're told whenever that's so, unless they have an offer already and would only get others.
  claim every index, start in @plan.firings {
    if @alarm() is some(limit) and firing_span(limit).has(start) {
      after = @canceling(index)
      has_gap = not has_no_gap(after.plan, after.flight, @now, limit)
      after.flight.next_limit(@now) == limit
        and (result == :too_late(start)) == has_gap
        and (result == :in_the_way(start))
          == (not has_gap
            and @ways_to_make_room().is_empty()
            and not after.ways_to_make_room().is_empty())
    }
  }

  limit = try @alarm()
  index = try @plan.firings.find_where(start => firing_span(limit).has(start))
  start = @plan.firings[index]
  after = @canceling(index)
  proof flight.keeps_the_past(@plan, after.plan, limit)
  if after.alarm() is none { return :too_late(start) }
  if @ways_to_make_room().is_empty() and not after.ways_to_make_room().is_empty() {
    :in_the_way(start)
  } else {
    none
  }
}

fn Shift.canceling(self, index: Int) -> Shift {
  var after = copy self
  after.cancel_firing(index)
  after
}

// The shift as it would be at another minute, with nothing answered in between.
spec fn Shift.at(self, minute: Int) -> Shift {
  require 0 <= minute <= shift_minutes

  Shift { ..self, now: minute }
}

spec fn Shift.has_new_alarm(self, earlier: Shift) -> Bool {
  @alarm() is not none and @alarm() != earlier.alarm()
}

// Runs the clock, but stops early at a proposal or at a new alarm.
pub fn Shift.run(edit self, minutes: Int) {
  // Only the clock changes, and it goes forward by no more than was asked.
  claim self == (old self).at(@now) and old @now <= @now <= old @now + max(minutes, 0)

  // It passes no minute at which a proposal is due, or an alarm is new.
  claim every minute in old @now..@now {
    (old self).at(minute).proposal() != minute and not (old self).at(minute).has_new_alarm(old self)
  }

  // Nothing else stops it early, but the end of the shift.
  claim @now >= old @now + minutes
    or @now == shift_minutes
    or @proposal() == @now
    or @has_new_alarm(old self)

  // A proposal waits for its answer: it's never passed, changed or withdrawn as time goes by.
  claim if old @proposal() is some(start) { @proposal() == start and @now <= start }

  known_alarm = @alarm()
  for passed in 0..minutes {
    invariant @now == old @now + passed and self == (old self).at(@now)
    invariant every minute in old @now..@now {
      (old self).at(minute).proposal() != minute
        and not (old self).at(minute).has_new_alarm(old self)
    }

    invariant not @has_new_alarm(old self)

    if @is_over() or @is_holding() { return }
    @now += 1
    proof proposal_stays_put(old self, @now)
    if @alarm() is some(limit) and known_alarm != limit { return }
  }
}

proof fn proposal_stays_put(shift: Shift, later: Int) {
  require shift.now <= later <= shift_minutes
  claim if shift.proposal() is some(start) and later <= start {
    shift.at(later).proposal() == start
  }
}

// This doesn't promise that the limit is put off, which is for `advice.relief` to say.
pub fn Shift.accept(edit self) {
  claim if old @proposal() is some(start) { @plan.firings == old @plan.firings + [start] }
  claim if old @proposal() is none { self == old self }
  claim differs_only_in_firings(@plan, old @plan) and @keeps_past_of(old self)

  // The firing is flown in full, nothing before it changes, and no safe mode begins until it's
  // over.
  claim if old @proposal() is some(start) {
    lasts(@flight.samples, :firing(start), start, firing_minutes)
      and have_same_past(@flight, old @flight, start)
      and every minute in @now..start + firing_minutes {
        @flight.samples[minute].mode != :safe(minute)
      }
  }

  // The preview that the trainee was shown is what's now flown.
  claim if old @proposal() is some(start) { @flight == fly_with_firing(old @plan, start) }

  start = @proposal() else return
  prove @flight.samples[start].mode == :steady
    and @flight.samples[start].craft.speeds.peak() < limit_rpm
  _ = @add_firing(start)
  proof flight.keeps_the_past(@plan, old @plan, start)
  prove @plan.firings.has(start) and @flight.samples[start].mode is not :safe(_)
}

// Passes over the proposal's whole gap, which lasts until the next protected observation.
pub fn Shift.skip(edit self) {
  claim if old @proposal() is some(proposed) and old @advice() is :fire(limit, _) {
    every start in @now..limit {
      if is_gap(@plan, @flight, @now, limit, start) and not old @skipped.has(start) {
        (not @skipped.has(start)) == any it in @plan.mission.observations {
          it.is_protected and proposed < it.span.start <= start
        }
      }
    }
  }

  // A start that wasn't on offer isn't skipped, so it's proposed if room is made for it later. One
  // that was skipped already stays that way.
  claim every start in @now..shift_minutes {
    if @skipped.has(start) != old @skipped.has(start) {
      @skipped.has(start)
        and @flight.next_limit(@now) is some(limit)
        and is_gap(@plan, @flight, @now, limit, start)
    }
  }

  claim if old @proposal() is some(proposed) { (@proposal() else shift_minutes) > proposed }
  claim @plan == old @plan and @now == old @now

  proposed = @proposal() else return
  later = @plan.mission.observations.filter(it => it.is_protected and it.span.start > proposed)
  end = later.map(it => it.span.start).min() else shift_minutes
  @skipped.extend(@proposal_choices().filter(start => start < end))
  @moved_to = none
}

pub fn Shift.unskip(edit self) {
  claim @advice() is not :all_skipped(_)
  claim @plan == old @plan and @now == old @now

  @skipped.clear()
}

// The minutes to which the proposal can be moved.
pub fn Shift.proposal_choices(self) -> List<Int> {
  claim every start: Int {
    result.has(start)
      == (@advice() is :fire(limit, _) and is_gap(@plan, @flight, @now, limit, start))
  }

  :fire(limit, _) = @advice() else return []
  advice.gaps(@plan, @flight, @now, limit)
}

pub fn Shift.move_proposal(edit self, start: Int) {
  claim if old @advice() is :fire(limit, _) and is_gap(@plan, @flight, @now, limit, start) {
    @proposal() == start
  } else {
    self == old self
  }

  claim @plan == old @plan and @now == old @now and @skipped == old @skipped

  if @proposal_choices().has(start) { @moved_to = start }
}

// The minutes at which a new firing could start, or to which the one at `moving` could go.
pub fn Shift.firing_choices(self, moving: Int? = none) -> List<Int> {
  claim every start: Int {
    result.has(start) == (start >= @now and @plan.has_room(start, moving: moving))
  }

  var starts = List<Int>()
  for start in @now..shift_minutes {
    if @plan.has_room(start, moving: moving) { starts.push(start) }
  }

  starts
}

pub fn Shift.add_firing(edit self, start: Int) -> Bool {
  claim result == (start >= old @now and old @plan.has_room(start))
  claim if result { @plan.firings == old @plan.firings + [start] } else { self == old self }
  claim differs_only_in_firings(@plan, old @plan) and @keeps_past_of(old self)
  claim @keeps_answers_of(old self)

  var plan = @plan
  if not plan.add(start, @now) { return false }
  @replan(plan)
  true
}

pub fn Shift.move_firing(edit self, index: Int, start: Int) {
  spec is_allowed = old @plan.can_change(index, @now)
    and start >= old @now
    and old @plan.has_room(start, moving: index)

  claim if not is_allowed { self == old self }
  claim @plan.firings.size == old @plan.firings.size
  claim every i, before in old @plan.firings {
    @plan.firings[i] == if is_allowed and i == index { start } else { before }
  }

  claim differs_only_in_firings(@plan, old @plan) and @keeps_past_of(old self)
  claim @keeps_answers_of(old self)

  var plan = @plan
  if plan.move(index, start, @now) { @replan(plan) }
}

pub fn Shift.cancel_firing(edit self, index: Int) {
  claim if old @plan.can_change(index, @now) {
    @plan.firings == old @plan.firings[..index] + old @plan.firings[index + 1..]
  } else {
    self == old self
  }

  claim differs_only_in_firings(@plan, old @plan) and @keeps_past_of(old self)
  claim @keeps_answers_of(old self)

  var plan = @plan
  if plan.cancel(index, @now) { @replan(plan) }
}

// Takes another plan's firings in place of all that could still be canceled, as one change.
pub fn Shift.adopt(edit self, plan: Plan) -> Bool {
  claim result == are_alternatives(plan, old @plan, old @now)
  claim if result { @plan == plan and @flight == fly(plan) } else { self == old self }
  claim @keeps_past_of(old self) and @keeps_answers_of(old self)

  if not plan.is_alternative_to(@plan, @now) { return false }
  @replan(plan)
  true
}

pub fn Shift.fail_wheel(edit self, wheel: Wheel) {
  claim if old @now < shift_minutes and old @plan.failure is none {
    @plan.failure == Failure { wheel, minute: @now }
  } else {
    self == old self
  }

  claim @plan.mission == old @plan.mission and @plan.firings == old @plan.firings
  claim @keeps_past_of(old self) and @keeps_answers_of(old self)

  var plan = @plan
  if not @is_over() and plan.fail_wheel(wheel, @now) { @replan(plan) }
}

// This leaves the limit where it is, so what was skipped or moved stays that way.
pub fn Shift.set_protected(edit self, index: Int, is_protected: Bool) -> Bool {
  claim result == old @plan.can_set_protected(index, is_protected, @now)
  claim if result {
    differs_only_in_protection(@plan, old @plan, index, is_protected)
      and @flight == old @flight
      and @now == old @now
  } else {
    self == old self
  }

  claim @keeps_answers_of(old self)

  // It never changes which pictures count as protected losses.
  claim every i, it in old @plan.mission.observations {
    is_protected_loss(@plan.mission.observations[i], @flight) == is_protected_loss(it, old @flight)
  }

  var plan = @plan
  if not plan.set_protected(index, is_protected, @now) { return false }
  spec before = @plan
  @replan(plan)
  proof flight.ignores_protection(@plan, before, index, is_protected)
  true
}

// Every change to the plan comes through here.
fn Shift.replan(edit self, take plan: Plan) {
  proved require steer_alike(plan, @plan)
  proved require every minute in 0..@now { decide_alike(plan, @plan, minute) }
  claim @plan == old plan and @keeps_past_of(old self) and @keeps_answers_of(old self)

  limit = @flight.next_limit(@now)
  @flight = fly(plan)
  @plan = plan
  if @flight.next_limit(@now) != limit {
    @skipped.clear()
    @moved_to = none
  }

  proof flight.keeps_the_past(@plan, old @plan, @now)
}

// The clock hasn't moved, and all that was flown before now is as it was.
spec fn Shift.keeps_past_of(self, earlier: Shift) -> Bool {
  @now == earlier.now and have_same_past(@flight, earlier.flight, @now)
}

// What the trainee skipped or moved stands for as long as the limit does, and no longer.
spec fn Shift.keeps_answers_of(self, earlier: Shift) -> Bool {
  if @flight.next_limit(@now) == earlier.flight.next_limit(earlier.now) {
    @skipped == earlier.skipped and @moved_to == earlier.moved_to
  } else {
    not @has_answers()
  }
}

fn Shift.has_answers(self) -> Bool { not @skipped.is_empty() or @moved_to is not none }
