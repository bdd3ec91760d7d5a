// The printout: a drawing, the departure order, any arrival order, and the bay markings.
import fields
import icons { Icon }
import page { Window }
import extra/data_table
import widgets/dialog
import ../rules/review { Review }
import ../state/document
import ../state/files
import ../words
import ./drawing { Drawing }
import ./markings

pub view Sheet(on.close) {
  <dialog.Dialog class="printout" aria-label="Printout" on.close={on.close()}>
    <header class="row">
      <hgroup>
        <h2>{document.layout.title}</h2>
        <p class="muted">
          if document.arrivals is none {
            "Bus bays and departure order"
          } else {
            "Bus bays, departure order and arrival order"
          }
        </p>
      </hgroup>
      <button class="primary end" on.click={Window.print()}>
        <Icon name={icons.printer}/>"Print"
      </button>
      <button on.click={on.close()}>"Close"</button>
    </header>
    <Drawing/>
    <section class="turns">
      <h3>"Departure order"</h3><Order findings={document.departures}/>
    </section>
    if document.arrivals is some(arrivals) {
      <section class="arrivals"><h3>"Arrival order"</h3><Order findings={arrivals}/></section>
    }
    <section class="markings"><h3>"Bay markings"</h3><Markings/></section>
    <p class="muted">"This is a plan on paper. Drive each path with cones before you paint."</p>
  </dialog.Dialog>
}

view Order(findings: Review) {
  layout = document.layout

  match findings.verdict {
    :order(turns) => {
      match findings.leg {
        :arrival => <p>
          "Let the buses in one at a time. {words.room_to_pull_in(layout, findings)}"
        </p>
        :departure => <p>"Send the buses one at a time. {words.room_to_pass(layout)}"</p>
      }
      <Turns findings={findings} turns={turns}/>
    }
    :circles(named) => {
      <p><strong>"There's no order, because these buses block one another."</strong></p>
      for i, members in named key i { <p>{words.circle(layout, findings, members)}</p> }
    }
    :unfinished => <p>
      <strong>"There's no order, because there's {words.missing_paths(layout, findings)}."</strong>
    </p>
  }
}

data Turn { turn: Text, bus: Text, bay: Text, status: Text, warnings: Text }
Turn is fields.Fields

fn row_for(findings: Review, turn: Int, position: Int) -> Turn {
  parked = document.layout.buses[position]
  Turn {
    turn: "{turn + 1}",
    bus: match words.long_route(parked, findings.leg) {
      some(note) => "{parked.name} ({note})"
      none => parked.name
    },
    bay: parked.bay,
    status: words.status(document.layout, findings, position),
    warnings: findings.trips[position].hazards.map(it => words.danger(it.danger)).join(". "),
  }
}

fn column(field: Str, label: Str) -> data_table.Column {
  data_table.column(field, label, sortable: false, cell_class: "wrap")
}

// A list that isn't paged draws only the rows that are in view, so this asks for one long page.
const every_row = data_table.Query { page_size: files.most_buses }

view Turns(findings: Review, turns: List<Int>) {
  live rows = List.filled_by(turns.size, i => row_for(findings, i, turns[i]))
  live columns = [
    column("turn", "Turn"), column("bus", "Bus"), column("bay", "Bay"), column("status", "When"),
    column("warnings", "Watch for"),
  ]
  live table = data_table.table(@rows, row => row.bay, @columns, query: every_row)

  <data_table.Table
    table={@table}
    label={if findings.leg == :arrival { "Turns to arrive" } else { "Turns" }}
    empty="No buses yet."
    cards={false}
  />
}

view Markings() {
  live rows = markings.all(document.layout)
  live columns = [
    column("bay", "Bay"), column("bus", "Bus"), column("size", "Size"),
    column("front", "Front corner"), column("rear", "Rear corner"),
  ]
  live table = data_table.table(@rows, row => row.bay, @columns, query: every_row)

  <p>
    "Each bay is the outline of its bus. Its two dotted corners are on the door's side, and are given from the measuring mark."
  </p>
  <data_table.Table table={@table} label="Markings" empty="No buses yet." cards={false}/>
}
