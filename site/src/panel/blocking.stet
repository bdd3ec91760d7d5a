// Who blocks whom, both ways round.
import fields
import extra/data_table
import ../state/document
import ../words

data Row { name: Text, waits_for: Text, holds_up: Text, count: Int }
Row is fields.Fields

fn row_for(position: Int) -> Row {
  (layout, findings) = (document.layout, document.findings)
  held_up = findings.held_up_by(position)
  Row {
    name: layout.buses[position].name,
    waits_for: match findings.standing(position) {
      :refused => "No accepted {words.path(findings.leg)}"
      :free => "Nobody"
      :waiting | :in_circle => words.blockers(layout, findings, position)
    },
    holds_up: names_or_nobody(held_up),
    count: held_up.size,
  }
}

fn names_or_nobody(positions: [Int]) -> Text {
  if positions.is_empty() { return "Nobody" }
  words.buses(document.layout, document.findings.in_turn(positions))
}

pub view Blocking() {
  live rows = document.findings.positions().map(it => row_for(it)).sorted_by(row => -row.count)
  live columns = [
    data_table.column("name", "Bus", width: 64),
    data_table.column("holds_up", "Holds up", sortable: false, width: 118, cell_class: "wrap"),
    data_table.column("waits_for", "Waits for", sortable: false, width: 118, cell_class: "wrap"),
  ]
  live table = data_table.table(@rows, row => row.name, @columns, is_paged: false)

  <p class="muted lead">"The bus that holds up the most is first. Try moving its bay."</p>
  <data_table.Table
    table={@table}
    label="Who blocks whom"
    empty="No buses yet."
    cards={false}
    class="blocking"
  />
}
