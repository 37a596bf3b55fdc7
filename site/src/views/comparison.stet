// Sets the trainee's fuel and pictures beside the alternatives.
import fields
import extra/data_table { column }
import ../results { Contender }
import ../rules/thrusters { Grams }
import ../rules/timing { clock_text }
import ../session
import ./plot { Plot }

data Row { name: Text, fuel: Grams, kept: Int, lost: Int, protected_lost: Int?, nudge: Int }
Row is fields.Fields

fn row_of(contender: Contender) -> Row {
  score = contender.score
  Row {
    name: contender.name,
    fuel: score.fuel,
    kept: score.kept,
    lost: score.lost,
    protected_lost: score.protected_lost,
    nudge: score.nudge,
  }
}

pub view Comparison() {
  live columns = [
    column("name", "Plan"),
    column("fuel", "Fuel, g"),
    column("kept", "Kept"),
    column("lost", "Lost"),
    column("protected_lost", "Protected lost"),
    column("nudge", "Nudge, m", cell_class: "wide-only"),
  ]
  live table = data_table.table(results.contenders.map(it => row_of(it)), row => row.name, @columns)

  <section class="comparison panel" aria-label="Fuel against pictures">
    <h2 class="eyebrow">"Fuel against pictures, by the end of the shift"</h2>
    <Plot/>
    <data_table.Table table={@table} label="Plans compared" cards={false}>
      view cell(row, field) {
        if field == "protected_lost" and row.protected_lost is none {
          "–"
        } else {
          {@table.cell_text(row, field)}
        }
      }
    </data_table.Table>
    if session.plan.failure is some(failure) {
      <small>
        "Always accept and Never fire also lose wheel {failure.wheel.label} at {clock_text(failure.minute)}."
      </small>
    }
    if session.is_over {
      <small class="planner-note">
        "The planner unprotects every observation at 00:00, and flies its best plan."
        if session.plan.failure is some(failure) {
          " The failure surprises it too: it loses wheel {failure.wheel.label} at "
          "{clock_text(failure.minute)}, and plans again."
        }
      </small>
    }
  </section>
}
