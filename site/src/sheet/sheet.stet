// The printout: a drawing, the departure order and the bay markings.
import fields
import icons { Icon }
import page { Window }
import extra/data_table
import widgets/dialog
import ../state/document
import ../state/files
import ../words
import ./drawing { Drawing }
import ./markings

pub view Sheet(on.close) {
  <dialog.Dialog class="printout" aria-label="Printout" on.close={on.close()}>
    <header class="row">
      <hgroup>
        <h2>{document.layout.title}</h2><p class="muted">"Bus bays and departure order"</p>
      </hgroup>
      <button class="primary end" on.click={Window.print()}>
        <Icon name={icons.printer}/>"Print"
      </button>
      <button on.click={on.close()}>"Close"</button>
    </header>
    <Drawing/>
    <section class="turns"><h3>"Departure order"</h3><Order/></section>
    <section class="markings"><h3>"Bay markings"</h3><Markings/></section>
    <p class="muted">"This is a plan on paper. Drive each path with cones before you paint."</p>
  </dialog.Dialog>
}

view Order() {
  (layout, findings) = (document.layout, document.departures)

  match findings.verdict {
    :order(turns) => {
      <p>"Send the buses one at a time. {words.room_to_pass(layout)}"</p>
      <Turns turns={turns}/>
    }
    :circles(named) => {
      <p><strong>"There's no order, because these buses block one another."</strong></p>
      for i, members in named key i { <p>{words.circle(layout, findings, members)}</p> }
    }
    :unfinished => <p>
      <strong>"There's no order, because there's {words.missing_paths(layout, findings)}."</strong>
    </p>
  }
}

data Turn { turn: Text, bus: Text, bay: Text, status: Text, warnings: Text }
Turn is fields.Fields

fn row_for(turn: Int, position: Int) -> Turn {
  Turn {
    turn: "{turn + 1}",
    bus: document.layout.buses[position].name,
    bay: document.layout.buses[position].bay,
    status: words.status(document.layout, document.departures, position),
    warnings: document.departures.trips[position].hazards
      .map(it => words.danger(it.danger))
      .join(". "),
  }
}

fn column(field: Str, label: Str) -> data_table.Column {
  data_table.column(field, label, sortable: false, cell_class: "wrap")
}

// A list that isn't paged draws only the rows that are in view, so this asks for one long page.
const every_row = data_table.Query { page_size: files.most_buses }

view Turns(turns: List<Int>) {
  live rows = List.filled_by(turns.size, i => row_for(i, turns[i]))
  live columns = [
    column("turn", "Turn"), column("bus", "Bus"), column("bay", "Bay"), column("status", "When"),
    column("warnings", "Watch for"),
  ]
  live table = data_table.table(@rows, row => row.bay, @columns, query: every_row)

  <data_table.Table table={@table} label="Turns" empty="No buses yet." cards={false}/>
}

view Markings() {
  live rows = markings.all(document.layout)
  live columns = [
    column("bay", "Bay"), column("bus", "Bus"), column("size", "Size"),
    column("front", "Front corner"), column("rear", "Rear corner"),
  ]
  live table = data_table.table(@rows, row => row.bay, @columns, query: every_row)

  <p>
    "Each bay is the outline of its bus. Its two dotted corners are on the door's side, and are given from the measuring mark."
  </p>
  <data_table.Table table={@table} label="Markings" empty="No buses yet." cards={false}/>
}
