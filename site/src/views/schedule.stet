// The timeline's row of observations. Pressing one protects it, or gives up its protection.
import icons { Icon }
import widgets/toasts
import ../rules/mission { Observation }
import ../rules/science { outcome }
import ../session
import ./axis { Stretch }

pub view Schedule() {
  for index, observation in session.mission.observations key observation.name {
    <Stretch class="slot" span={observation.span}>
      <Slot index={index} observation={observation}/>
    </Stretch>
  }
}

// One that has ended can still take the focus, so that its tooltip can be read.
view Slot(index: Int, observation: Observation) {
  live has_ended = observation.span.end <= session.now
  live is_kept = outcome(observation, session.flight) == :kept
  live kind = if observation.is_protected { "protected" } else { "routine" }

  <button
    class="plain observation"
    class.kept={@has_ended and @is_kept}
    class.lost={@has_ended and not @is_kept}
    aria-label="Protect {observation.name}"
    aria-pressed={observation.is_protected}
    data-tip="{observation.name}, {observation.span.text()}, {@kind}"
    aria-disabled={@has_ended}
    on.click={if not @has_ended { toggle(index, observation) }}
  >
    if @has_ended {
      <Icon name={if @is_kept { icons.check } else { icons.x }}/>
    } else {
      <Icon name={if observation.is_protected { icons.lock } else { icons.camera }}/>
    }
  </button>
}

fn toggle(index: Int, observation: Observation) {
  if not session.set_protected(index, not observation.is_protected) {
    toasts.show("{observation.name} can't be protected while a firing overlaps it.", kind: :warning)
  }
}
