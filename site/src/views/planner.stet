// The planner's plan for the rest of the shift, to adopt or to leave.
import fields
import icons { Icon }
import extra/data_table { column }
import widgets/dialog
import ../results
import ../rules/flight { fly }
import ../rules/planner { Offer, outlook }
import ../rules/rank { Rank }
import ../rules/score { Score, score }
import ../rules/thrusters { Grams }
import ../rules/timing { clock_text }
import ../rules/unloading { Unloading }
import ../session
import ./answer { Answer }
import ./wording { what_it_spoils }

pub view Planner() {
  live found = outlook(session.plan, session.now)
  live flight = fly(@found.plan)
  live to_come = @flight.unloadings().filter(it => not it.has_begun(session.now))
  live firings = @to_come.filter(it => it.kind == :firing)
  live safe_modes = @to_come.filter(it => it.kind == :safe_mode)

  <dialog.Dialog class="planner" aria-labelledby="planner-title" on.close={session.close_planner()}>
    <h2 id="planner-title" tabindex="-1" autofocus>
      "The best plan from {clock_text(session.now)}"
    </h2>
    <section class="chosen">
      <h3 class="eyebrow">"Firings"</h3>
      if @firings.is_empty() {
        <p>"No more firings are needed"</p>
      } else {
        <Events label="Firings" unloadings={@firings}/>
      }
    </section>
    if not @safe_modes.is_empty() {
      <section class="unavoidable">
        <h3 class="eyebrow">"Safe modes still to come"</h3>
        <Events label="Safe modes" unloadings={@safe_modes}/>
      </section>
    }
    <section class="figures">
      <h3 class="eyebrow">"The whole shift"</h3>
      <Figures planned={score(session.mission, @flight)}/>
    </section>
    if not @safe_modes.is_empty() {
      <section class="offers">
        <h3 class="eyebrow">"For fewer safe modes"</h3>
        if @found.offers.is_empty() {
          <p>"No observation, unprotected alone, gives a plan with fewer safe modes."</p>
        } else {
          <Offers offers={@found.offers}/>
        }
      </section>
    }
    <footer>
      <Answer on.answer={session.close_planner()}>"Close"</Answer>
      <Answer class="primary" on.answer={session.adopt(@found.plan)}>"Adopt"</Answer>
    </footer>
  </dialog.Dialog>
}

data EventRow { time: Text, fuel: Grams, spoils: Text }
EventRow is fields.Fields

view Events(label: Str, unloadings: [Unloading]) {
  live columns = [
    column("time", "Time", sortable: false),
    column("fuel", "Fuel, g", sortable: false),
    column("spoils", "Spoils", sortable: false, cell_class: "wrap"),
  ]
  live rows = unloadings.map(it => EventRow {
    time: it.span.text(),
    fuel: it.fuel,
    spoils: what_it_spoils(it),
  })

  live table = data_table.table(@rows, row => row.time, @columns)

  <data_table.Table table={@table} label={label} cards={false}/>
}

data FiguresRow { name: Text, fuel: Grams, kept: Int, lost: Int, protected_lost: Int }
FiguresRow is fields.Fields

fn figures_row(name: Str, result: Score) -> FiguresRow {
  Score { fuel, kept, lost, protected_lost, .. } = result
  FiguresRow { name, fuel, kept, lost, protected_lost }
}

fn figure_columns(first: Str) -> List<data_table.Column> {
  [
    column("name", first, sortable: false, cell_class: "wrap"),
    column("fuel", "Fuel, g", sortable: false),
    column("kept", "Kept", sortable: false),
    column("lost", "Lost", sortable: false),
    column("protected_lost", "Protected lost", sortable: false),
  ]
}

view Figures(planned: Score) {
  live rows = [figures_row("This plan", planned), figures_row("Your present plan", results.trainee)]
  live table = data_table.table(@rows, row => row.name, figure_columns("Plan"))

  <data_table.Table table={@table} label="The whole shift" cards={false}/>
}

data OfferRow {
  index: Int,
  name: Text,
  fuel: Grams,
  kept: Int,
  lost: Int,
  protected_lost: Int,
  safe_modes: Int,
}

OfferRow is fields.Fields

fn offer_row(offer: Offer) -> OfferRow {
  Rank { fuel, lost, protected_lost, safe_modes, .. } = offer.rank
  observations = session.mission.observations
  OfferRow {
    index: offer.index,
    name: observations[offer.index].name,
    fuel,
    kept: observations.size - lost,
    lost,
    protected_lost,
    safe_modes,
  }
}

// The button that was pressed goes away, so the new plan is read from its heading.
fn unprotect(index: Int) {
  _ = session.set_protected(index, false)
  Window.focus("planner-title")
}

view Offers(offers: [Offer]) {
  live columns = figure_columns("Unprotect") + [column("safe_modes", "Safe modes", sortable: false)]
  live table = data_table.table(offers.map(it => offer_row(it)), row => row.name, @columns)

  <data_table.Table table={@table} label="Observations to unprotect" cards={false}>
    view cell(row, field) {
      if field == "name" {
        <Answer class="small" aria-label="Unprotect {row.name}" on.answer={unprotect(row.index)}>
          <Icon name={icons.lock_open}/>{row.name}
        </Answer>
      } else {
        {@table.cell_text(row, field)}
      }
    }
  </data_table.Table>
}
