// The buses in the order that they leave, or arrive. If there's no order, they're listed by bay,
// unnumbered.
import icons { Icon }
import ../map/buses { turn_label }
import ../rules/hazards { Hazard }
import ../state/document
import ../state/selection
import ../words

pub view BusList() {
  if document.findings.verdict is :order(turns) {
    <ol class="bus-list" aria-label="{document.leg.label} order">
      for position in turns { <BusRow position={position}/> }
    </ol>
  } else {
    <ul class="bus-list" aria-label="Buses">
      for position in document.layout.by_bay() { <BusRow position={position}/> }
    </ul>
  }
}

view BusRow(position: Int) {
  (layout, findings) = (document.layout, document.findings)
  parked = layout.buses.get(position) else return

  <li data-standing={findings.standing(position)}>
    <button
      class="plain bus-row"
      aria-pressed={selection.chosen_bus == position}
      on.click={selection.select(:bus(position))}
    >
      <span class="turn">{turn_label(findings, position)}</span>
      <span class="about">
        <span>
          <strong>"Bus {parked.name}"</strong> <small>" Bay {parked.bay}"</small>
          if words.long_route(parked, findings.leg) is some(note) {
            " " <span class="badge">{note}</span>
          }
        </span>
        <span class="state">{words.status(layout, findings, position)}</span>
        <Warnings hazards={findings.trips[position].hazards}/>
      </span>
    </button>
  </li>
}

pub view Warnings(hazards: [Hazard]) {
  for i, hazard in hazards key i {
    <span class="hazard warning">
      <Icon name={icons.triangle_alert}/>{words.danger(hazard.danger)}
    </span>
  }
}
