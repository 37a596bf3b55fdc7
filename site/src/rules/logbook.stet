// The shifts that have been flown to their end, which are kept for comparison.
import json { Json }
import ./plan { Failure }
import ./score { Score }
import ./thrusters { Grams }

const most_for_a_mission = 5

// A score as it's stored, and as it's compared with the stored ones. One that was stored before
// protected losses were counted has none there, so it's never equal to a new one.
pub data Figures {
  fuel: Grams,
  kept: Int,
  lost: Int,
  protected_lost: Int? = none,
  safe_modes: Int,
  nudge: Int,
}

pub fn Figures.of(score: Score) -> Figures {
  claim result.protected_lost == some(score.protected_lost)

  Score { fuel, kept, lost, protected_lost, safe_modes, nudge } = score
  Figures { fuel, kept, lost, protected_lost, safe_modes, nudge }
}

// `mission` is the mission's title, and `is_helped` says that the shift had the planner's help.
pub data Attempt { mission: Text, failure: Failure?, figures: Figures, is_helped: Bool = false }
Attempt is Json { figures as "score" }

pub data Entry { number: Int, attempt: Attempt }

pub data Logbook { entries: List<Entry> = [] }
pub Logbook is Json

pub fn Logbook.entries_for(self, mission: Str) -> List<Entry> {
  @entries.filter(entry => entry.attempt.mission == mission)
}

// An attempt that came out the same as another keeps that one's number, and counts as the newest. A
// mission's oldest makes way.
pub fn Logbook.record(edit self, attempt: Attempt) {
  earlier = @entries_for(attempt.mission)
  if earlier.first_where(entry => entry.attempt == attempt) is some(same) {
    @entries.retain(entry => entry != same)
    @entries.push(same)
    return
  }

  if earlier.size >= most_for_a_mission { @entries.retain(entry => entry != earlier[0]) }
  @entries.push(Entry { number: (earlier.map(entry => entry.number).max() else 0) + 1, attempt })
}
