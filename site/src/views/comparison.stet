// Sets the trainee's fuel and pictures beside the alternatives.
import extra/data_table { column }
import ../results
import ../rules/timing { clock_text }
import ../session
import ./columns { figure_columns }
import ./plot { Plot }

pub view Comparison() {
  live columns = [column("name", "Plan")]
    + figure_columns(it => "figures.{it}")
    + [column("figures.nudge", "Nudge, m", cell_class: "wide-only")]
  live table = data_table.table(results.contenders, row => row.name, @columns)

  <section class="comparison panel" aria-label="Fuel against pictures">
    <h2 class="eyebrow">"Fuel against pictures, by the end of the shift"</h2>
    <Plot/>
    <data_table.Table table={@table} label="Plans compared" cards={false}>
      view cell(row, field) {
        if field == "figures.protected_lost" and row.figures.protected_lost is none {
          "–"
        } else {
          {@table.cell_text(row, field)}
        }
      }
    </data_table.Table>
    if session.plan.failure is some(failure) {
      <small>
        "Always accept and Never fire also lose wheel {failure.wheel.label} at {clock_text(failure.minute)}."
      </small>
    }
    if session.is_over {
      <small class="planner-note">
        "The planner unprotects every observation at 00:00, and flies its best plan."
        if session.plan.failure is some(failure) {
          " The failure surprises it too: it loses wheel {failure.wheel.label} at "
          "{clock_text(failure.minute)}, and plans again."
        }
      </small>
    }
  </section>
}
