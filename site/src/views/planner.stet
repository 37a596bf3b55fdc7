// The planner's plan for the rest of the shift, to adopt or to leave.
import fields
import icons { Icon }
import extra/data_table { column }
import widgets/dialog
import ../results
import ../rules/flight { fly }
import ../rules/planner { Offer, outlook }
import ../rules/score { Score, score }
import ../rules/thrusters { Grams }
import ../rules/timing { clock_text }
import ../rules/unloading { Unloading }
import ../session
import ./answer { Answer }
import ./columns { figure_columns }
import ./wording { what_it_spoils }

pub view Planner() {
  live found = outlook(session.plan, session.now)
  live flight = fly(@found.plan)
  live to_come = @flight.unloadings().filter(it => not it.has_begun(session.now))
  live firings = @to_come.filter(it => it.kind == :firing)
  live safe_modes = @to_come.filter(it => it.kind == :safe_mode)

  <dialog.Dialog class="planner" aria-labelledby="planner-title" on.close={session.close_planner()}>
    <h2 id="planner-title" tabindex="-1" autofocus>
      "The best plan from {clock_text(session.now)}"
    </h2>
    <section class="chosen">
      <h3 class="eyebrow">"Firings"</h3>
      if @firings.is_empty() {
        <p>"No more firings are needed"</p>
      } else {
        <Events label="Firings" unloadings={@firings}/>
      }
    </section>
    if not @safe_modes.is_empty() {
      <section class="unavoidable">
        <h3 class="eyebrow">"Safe modes still to come"</h3>
        <Events label="Safe modes" unloadings={@safe_modes}/>
      </section>
    }
    <section class="figures">
      <h3 class="eyebrow">"The whole shift"</h3>
      <WholeShift planned={score(session.mission, @flight)}/>
    </section>
    if not @safe_modes.is_empty() {
      <section class="offers">
        <h3 class="eyebrow">"For fewer safe modes"</h3>
        if @found.offers.is_empty() {
          <p>"No observation, unprotected alone, gives a plan with fewer safe modes."</p>
        } else {
          <Offers offers={@found.offers}/>
        }
      </section>
    }
    <footer>
      <Answer on.answer={session.close_planner()}>"Close"</Answer>
      <Answer class="primary" on.answer={session.adopt(@found.plan)}>"Adopt"</Answer>
    </footer>
  </dialog.Dialog>
}

data EventRow { time: Text, fuel: Grams, spoils: Text }
EventRow is fields.Fields

view Events(label: Str, unloadings: [Unloading]) {
  live columns = [
    column("time", "Time", sortable: false),
    column("fuel", "Fuel, g", sortable: false),
    column("spoils", "Spoils", sortable: false, cell_class: "wrap"),
  ]
  live rows = unloadings.map(it => EventRow {
    time: it.span.text(),
    fuel: it.fuel,
    spoils: what_it_spoils(it),
  })

  live table = data_table.table(@rows, row => row.time, @columns)

  <data_table.Table table={@table} label={label} cards={false}/>
}

data PlanRow { name: Text, score: Score }
PlanRow is fields.Fields

view WholeShift(planned: Score) {
  live columns = [name_column("Plan")] + figure_columns(it => "score.{it}", sortable: false)
  live rows = [
    PlanRow { name: "This plan", score: planned },
    PlanRow { name: "Your present plan", score: results.trainee },
  ]
  live table = data_table.table(@rows, row => row.name, @columns)

  <data_table.Table table={@table} label="The whole shift" cards={false}/>
}

fn name_column(label: Str) -> data_table.Column {
  column("name", label, sortable: false, cell_class: "wrap")
}

// An offer's rank has every figure but the pictures kept.
data OfferRow { name: Text, offer: Offer, kept: Int }
OfferRow is fields.Fields

fn offer_row(offer: Offer) -> OfferRow {
  observations = session.mission.observations
  OfferRow {
    name: observations[offer.index].name,
    offer,
    kept: observations.size - offer.rank.lost,
  }
}

// The button that was pressed goes away, so the new plan is read from its heading.
fn unprotect(index: Int) {
  _ = session.set_protected(index, false)
  Window.focus("planner-title")
}

view Offers(offers: [Offer]) {
  live columns = [name_column("Unprotect")]
    + figure_columns(it => if it == "kept" { "kept" } else { "offer.rank.{it}" }, sortable: false)
    + [column("offer.rank.safe_modes", "Safe modes", sortable: false)]
  live table = data_table.table(offers.map(it => offer_row(it)), row => row.name, @columns)

  <data_table.Table table={@table} label="Observations to unprotect" cards={false}>
    view cell(row, field) {
      if field == "name" {
        <Answer
          class="small"
          aria-label="Unprotect {row.name}"
          on.answer={unprotect(row.offer.index)}
        >
          <Icon name={icons.lock_open}/>{row.name}
        </Answer>
      } else {
        {@table.cell_text(row, field)}
      }
    }
  </data_table.Table>
}
