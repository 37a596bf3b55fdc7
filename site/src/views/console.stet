// What the console has to say, above the running totals.
import icons { Icon }
import ../rules/timing { clock_text, shift_minutes }
import ../rules/unloading { Kind, safe_fuel_factor, safe_minutes }
import ../session
import ./answer { Answer }
import ./debrief { Debrief }
import ./proposal { Proposal }
import ./wording { reaches_limit, touches_limit }

pub view ConsolePanel() {
  <section
    class="console panel"
    class.is-alarm={session.advice is :no_gap(_) | :all_skipped(_)}
    class.is-holding={session.is_holding}
    aria-label="Console"
  >
    <div class="advice" tabindex="-1" aria-live="polite">
      <SafeModeNotice/>
      match session.advice {
        :clear if session.is_over => <Debrief/>
        :clear => <AllClear/>
        :fire(_, _) => <Proposal/>
        :all_skipped(limit) => <AllSkipped limit={limit}/>
        :no_gap(limit) => <NoGap limit={limit}/>
      }
    </div>
    <Totals/>
  </section>
}

// In its first minute, the warning below is still about this same limit.
view SafeModeNotice() {
  if session.sample.mode is :safe(since) and since < session.now and not session.is_over {
    end = Kind.safe_mode.span(since).end
    <p class="in-safe-mode">"In safe mode, with no science until {clock_text(end)}"</p>
  }
}

view AllClear() {
  <h2 class="eyebrow">"Console"</h2>
  if session.flight.next_touch(session.now) is some(minute) {
    <p class="headline all-clear">"No safe mode ahead"</p>
    <p class="reason">
      "As planned, wheel {touches_limit(session.flight, minute)}, but no safe mode "
      "begins before {clock_text(shift_minutes)}."
    </p>
  } else {
    <p class="headline all-clear">"No limit ahead"</p>
    <p>"As planned, the wheels stay within their limit for the rest of the shift."</p>
  }
  <p class="muted">
    "Run the clock, move a firing to save fuel, or fail a wheel and see what changes."
  </p>
}

view Warning(headline: Str, limit: Int) {
  <h2 class="eyebrow">"Warning"</h2>
  <p class="headline">{headline}</p>
  <p class="reason">
    "Wheel {reaches_limit(limit)}. "
    "Safe mode then stops science for {safe_minutes} minutes, at {safe_fuel_factor}× the fuel."
  </p>
}

view AllSkipped(limit: Int) {
  <Warning headline="You skipped the last gap" limit={limit}/>
  <div class="answers">
    <Answer on.answer={session.unskip()}><Icon name={icons.undo_2}/>"Propose it again"</Answer>
  </div>
}

view NoGap(limit: Int) {
  live ways = session.shift.ways_to_make_room()
  live obstacle = session.shift.obstacle()
  live what_is_left = if @ways.is_empty() {
    "There's no time left to fit another firing in."
  } else {
    "Let it happen, or unprotect one of these to make room."
  }

  <Warning headline="No gap before the limit" limit={limit}/>
  match @obstacle {
    none => <p class="muted">{@what_is_left}</p>
    some(:too_late(start)) => {
      <p>"Your firing at {clock_text(start)} comes too late. Move it earlier, or cancel it."</p>
      <p class="muted">{@what_is_left}</p>
    }
    // A firing is only in the way while there are no ways to make room, so no buttons follow this.
    some(:in_the_way(start)) => <p>
      "Your firing at {clock_text(start)} is in the way. Cancel it, and then unprotect an "
      "observation."
    </p>
  }
  if not @ways.is_empty() {
    <div class="answers">
      for way in @ways key way { <Unprotect way={way}/> }
    </div>
  }
}

// `way` has the indexes of the observations to unprotect.
view Unprotect(way: [Int]) {
  live names = way.filter_map(index => session.mission.observations.get(index)?.name).join(" and ")

  <Answer
    class="small"
    aria-label="Unprotect {@names}"
    on.answer={for index in way { _ = session.set_protected(index, false) }}
  >
    <Icon name={icons.lock_open}/>{@names}
  </Answer>
}

view Totals() {
  live tally = session.shift.tally()

  <dl class="totals">
    <div><dt>"Fuel spent"</dt><dd class="figure fuel">"{session.sample.fuel} g"</dd></div>
    <div><dt>"Kept"</dt><dd class="figure kept">{@tally.kept}</dd></div>
    <div><dt>"Lost"</dt><dd class="figure" class.lost={@tally.lost > 0}>{@tally.lost}</dd></div>
    <div><dt>"To come"</dt><dd class="figure">{@tally.to_come}</dd></div>
  </dl>
}
