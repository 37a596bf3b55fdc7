// What a whole shift comes to, and two other ways of flying it to compare that with.
import ./flight { Flight, fly }
import ./mission { Mission }
import ./plan { Failure, Plan }
import ./science { is_protected_loss }
import ./shift { Shift }
import ./thrusters { Grams }
import ./timing { shift_minutes }

// `nudge` is how far the orbit has been moved, in meters.
pub data Score {
  fuel: Grams,
  kept: Int,
  lost: Int,
  protected_lost: Int,
  safe_modes: Int,
  nudge: Int,
}

pub fn score(mission: Mission, flight: Flight) -> Score {
  claim result.kept + result.lost == mission.observations.size
  claim result.kept == mission.observations.count(it => science.outcome(it, flight) == :kept)
  claim result.protected_lost
    == mission.observations.count(it => it.came_protected and science.outcome(it, flight) != :kept)
  claim result.protected_lost <= result.lost
  claim result.fuel == flight.samples[shift_minutes].fuel

  tally = science.tally(mission.observations, flight, shift_minutes)
  last = flight.at(shift_minutes)
  Score {
    fuel: last.fuel,
    kept: tally.kept,
    lost: tally.lost,
    protected_lost: mission.observations.count(it => is_protected_loss(it, flight)),
    safe_modes: flight.unloadings().count(it => it.kind == :safe_mode),
    nudge: last.nudge_meters(),
  }
}

pub fn never_firing(mission: Mission, failure: Failure?) -> Score {
  var plan = Plan(mission)
  if failure is some(known) { _ = plan.fail_wheel(known.wheel, known.minute) }
  score(mission, fly(plan))
}

// Accepts each proposal when it comes due. The failure is as much of a surprise as it was to the
// trainee.
pub fn always_accepting(mission: Mission, failure: Failure?) -> Score {
  var shift = Shift(mission)
  if failure is some(known) {
    accept_until(edit shift, known.minute)
    shift.fail_wheel(known.wheel)
  }

  accept_until(edit shift, shift_minutes)
  score(mission, shift.flight)
}

fn accept_until(edit shift: Shift, end: Int) {
  while shift.now < end {
    if shift.is_holding() { shift.accept() }
    shift.run(end - shift.now)
  }
}

pub type Verdict = better | same | trade | worse

pub fn Score.against(self, other: Score) -> Verdict {
  spec has_gain = @fuel < other.fuel or @kept > other.kept or @protected_lost < other.protected_lost
  spec has_loss = @fuel > other.fuel or @kept < other.kept or @protected_lost > other.protected_lost
  claim (result is :better | :trade) == has_gain and (result is :worse | :trade) == has_loss

  is_no_worse =
    @kept >= other.kept and @fuel <= other.fuel and @protected_lost <= other.protected_lost
  is_no_better =
    @kept <= other.kept and @fuel >= other.fuel and @protected_lost >= other.protected_lost
  verdict(is_no_worse, is_no_better)
}

table verdict(is_no_worse: Bool, is_no_better: Bool) -> Verdict {
  true  | true  => :same
  true  | false => :better
  false | true  => :worse
  false | false => :trade
}

// Whatever it saves, a flight that loses more protected pictures is never said to beat another.
pub proof fn losing_protected_pictures_never_wins(
  mission: Mission,
  flight: Flight,
  other_mission: Mission,
  other: Flight,
) {
  claim if score(mission, flight).against(score(other_mission, other)) is :better | :same {
    mission.observations.count(it => is_protected_loss(it, flight))
      <= other_mission.observations.count(it => is_protected_loss(it, other))
  }
}
