// One sitting at a mission: its shift, and what's remembered of the planner's part in it.
//
// Only Adopt changes the adopted plan. It's kept here, where no change to the shift can reach it,
// and no other file can write it.
import ./flight { fly }
import ./mission { Mission }
import ./plan { Plan, are_alternatives, differs_only_in_firings }
import ./shift { Shift }
import ./timing { shift_minutes }

// `handed_over` is the mission before any protection was changed. `is_helped` says that the shift
// has had the planner's help, or began from one that had. `adopted` is the plan as Adopt last left
// it.
pub type Sitting {
  pub readonly handed_over: Mission,
  pub shift: Shift,
  pub readonly is_helped: Bool = false,
  adopted: Plan? = none,
}

pub fn Sitting.new(mission: Mission) -> Sitting {
  claim result.handed_over == mission and result.shift == Shift(mission)
  claim not result.is_helped and result.adopted is none

  Sitting { handed_over: mission, shift: Shift(mission) }
}

// Starts afresh, with the firings that were flown. They may be the planner's, so any mark of help
// stays.
pub fn Sitting.carried_over(self) -> Sitting {
  claim result.handed_over == @handed_over
    and result.shift == Shift.carried_over(@shift, @handed_over)
  claim result.is_helped == @is_helped and result.adopted is none

  Sitting { ..self, shift: Shift.carried_over(@shift, @handed_over), adopted: none }
}

pub fn Sitting.mark_as_helped(edit self) {
  claim self == Sitting { ..old self, is_helped: true }

  @is_helped = true
}

pub fn Sitting.adopt(edit self, plan: Plan) {
  claim if are_alternatives(plan, old @shift.plan, old @shift.now) {
    @shift.plan == plan and @shift.flight == fly(plan) and @adopted == plan
  } else {
    self == old self
  }

  claim @handed_over == old @handed_over and @is_helped == old @is_helped

  if @shift.adopt(plan) { @adopted = plan }
}

// Whether the firings, the protections and the failed wheel are as Adopt last left them. A firing
// that's canceled and added again is the same one, though it's then last in the list.
pub fn Sitting.is_as_adopted(self) -> Bool {
  claim result
    == (@adopted is some(adopted)
      and differs_only_in_firings(@shift.plan, adopted)
      and every start: Int { @shift.plan.firings.has(start) == adopted.firings.has(start) })

  @adopted is some(adopted) and @shift.plan.is_alternative_to(adopted, shift_minutes)
}

// The limit that a proposal is for is then one at which the adopted plan does let safe mode begin.
pub proof fn adopted_plan_has_the_limit(sitting: Sitting, adopted: Plan) {
  require sitting.is_as_adopted() and sitting.adopted == adopted
  claim sitting.shift.advice().limit() == fly(adopted).next_limit(sitting.shift.now)

  flight.keeps_the_past(sitting.shift.plan, adopted, shift_minutes)
}

// A shift that's over is in the logbook.
pub fn Sitting.has_work_to_lose(self) -> Bool {
  not @shift.is_over() and not @shift.is_untouched(@handed_over)
}
