// Where the fuel goes: a row for each firing, and for each stay in safe mode.
import fields
import extra/data_table { column }
import ../rules/thrusters { Grams }
import ../rules/unloading { Kind, Unloading }
import ../session
import ./wording { what_it_spoils }

data Row { time: Text, event: Text, peak_rpm: Int, fuel: Grams, nudge: Int, overlaps: Text }
Row is fields.Fields

fn row_of(unloading: Unloading) -> Row {
  Row {
    time: unloading.span.text(),
    event: event_name(unloading.kind, unloading.has_begun(session.now)),
    peak_rpm: unloading.peak_rpm,
    fuel: unloading.fuel,
    nudge: unloading.nudge,
    overlaps: what_it_spoils(unloading),
  }
}

table event_name(kind: Kind, has_begun: Bool) -> Str {
  :firing    | true  => "Firing"
  :firing    | false => "Planned firing"
  :safe_mode | true  => "Safe mode"
  :safe_mode | false => "Safe mode, unless you act"
}

pub view Unloadings() {
  live columns = [
    column("time", "Time"),
    column("event", "Event"),
    column("peak_rpm", "Fastest wheel, rpm"),
    column("fuel", "Fuel, g"),
    column("nudge", "Nudge, m"),
    column("overlaps", "Spoils", cell_class: "wrap"),
  ]
  live table = data_table.table(session.unloadings.map(it => row_of(it)), row => row.time, @columns)

  <section class="unloadings panel" aria-label="Unloadings">
    <h2 class="eyebrow">"Where the fuel goes"</h2>
    <data_table.Table table={@table} label="Unloadings" empty="Nothing is due to be unloaded.">
      view cell(row, field) {
        if field == "peak_rpm" {
          {row.peak_rpm.with_commas()}
        } else {
          {@table.cell_text(row, field)}
        }
      }
    </data_table.Table>
  </section>
}
