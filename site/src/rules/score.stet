// What a whole shift comes to, and two other ways of flying it to compare that with.
import ./flight { Flight, fly }
import ./mission { Mission }
import ./plan { Failure, Plan }
import ./science { is_protected_loss }
import ./shift { Shift }
import ./thrusters { Grams }
import ./timing { shift_minutes }

// `nudge` is how far the orbit has been moved, in meters.
pub data Score {
  fuel: Grams,
  kept: Int,
  lost: Int,
  protected_lost: Int,
  safe_modes: Int,
  nudge: Int,
}

pub fn score(mission: Mission, flight: Flight) -> Score {
  claim result.kept + result.lost == mission.observations.size
  claim result.kept == mission.observations.count(it => science.outcome(it, flight) == :kept)
  claim result.protected_lost
    == mission.observations.count(it => it.came_protected and science.outcome(it, flight) != :kept)
  claim result.protected_lost <= result.lost
  claim result.fuel == flight.samples[shift_minutes].fuel

  tally = science.tally(mission.observations, flight, shift_minutes)
  last = flight.at(shift_minutes)
  Score {
    fuel: last.fuel,
    kept: tally.kept,
    lost: tally.lost,
    protected_lost: mission.observations.count(it => is_protected_loss(it, flight)),
    safe_modes: flight.unloadings().count(it => it.is_safe_mode),
    nudge: last.nudge_meters(),
  }
}

pub fn never_firing(mission: Mission, failure: Failure?) -> Score {
  var plan = Plan(mission)
  if failure is some(known) { _ = plan.fail_wheel(known.wheel, known.minute) }
  score(mission, fly(plan))
}

// Accepts each proposal when it comes due. The failure is as much of a surprise as it was to the
// trainee.
pub fn always_accepting(mission: Mission, failure: Failure?) -> Score {
  var shift = Shift(mission)
  if failure is some(known) {
    accept_until(edit shift, known.minute)
    shift.fail_wheel(known.wheel)
  }

  accept_until(edit shift, shift_minutes)
  score(mission, shift.flight)
}

fn accept_until(edit shift: Shift, end: Int) {
  while shift.now < end {
    if shift.is_holding() { shift.accept() }
    shift.run(end - shift.now)
  }
}

pub type Verdict = better | same | trade | worse

pub fn Score.against(self, other: Score) -> Verdict {
  is_no_worse = @kept >= other.kept and @fuel <= other.fuel
  is_no_better = @kept <= other.kept and @fuel >= other.fuel
  verdict(is_no_worse, is_no_better)
}

table verdict(is_no_worse: Bool, is_no_better: Bool) -> Verdict {
  true  | true  => :same
  true  | false => :better
  false | true  => :worse
  false | false => :trade
}
