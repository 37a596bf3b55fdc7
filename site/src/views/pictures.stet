// A contact sheet with a frame for each observation, which fills in as the shift goes by.
import icons { Icon }
import ../rules/mission { Observation }
import ../rules/science { Outcome, outcome }
import ../rules/timing { clock_text }
import ../session
import ./photo { Photo }

table verdict(result: Outcome, came_protected: Bool) -> Str {
  :kept              | _     => "Kept"
  :lost_to_firing    | false => "Lost to a firing"
  :lost_to_firing    | true  => "Protected, lost to a firing"
  :lost_to_safe_mode | false => "Lost to safe mode"
  :lost_to_safe_mode | true  => "Protected, lost to safe mode"
}

pub view Pictures() {
  <section class="panel" aria-label="Pictures">
    <h2 class="eyebrow">"Pictures"</h2>
    <ul class="sheet-of-frames">
      for observation in session.mission.observations key observation.name {
        <li><Frame observation={observation}/></li>
      }
    </ul>
  </section>
}

// The newest picture, for the corner of the orbit view.
pub view Latest() {
  live latest = session.mission.observations.last_where(it => it.span.end <= session.now)

  if @latest is some(observation) {
    <div class="latest" key={observation.name}><Frame observation={observation}/></div>
  }
}

view Frame(observation: Observation) {
  live has_ended = observation.span.end <= session.now
  live result = outcome(observation, session.flight)

  <figure class.lost={@has_ended and @result != :kept}>
    <div class="print" class.blank={not @has_ended}>
      if @has_ended {
        <div class="exposure"><Photo observation={observation}/></div>
      } else {
        <Icon name={if observation.is_protected { icons.lock } else { icons.camera }}/>
      }
    </div>
    <figcaption>
      <b>{observation.name}</b>
      <span class="fate" class.kept={@has_ended and @result == :kept}>
        if @has_ended {
          {verdict(@result, observation.came_protected)}
        } else {
          "Due at {clock_text(observation.span.end)}"
        }
      </span>
    </figcaption>
  </figure>
}
