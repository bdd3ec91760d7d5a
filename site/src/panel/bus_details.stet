// One bus: how its departure goes, and its measurements.
import ../rules/geometry { length_along }
import ../rules/plan { bay_letter }
import ../rules/route
import ../state/document
import ../words
import ./departures { Warnings }

pub view BusDetails(position: Int) {
  parked = document.layout.buses.get(position) else return

  <div class="stack details">
    <h3>"Bus {parked.name} " <small class="muted">"Bay {bay_letter(position)}"</small></h3>
    <Report position={position}/>
  </div>
}

view Report(position: Int) {
  (layout, findings) = (document.layout, document.findings)
  trip = findings.trips[position]
  held_up = findings.in_turn(findings.held_up_by(position))

  <div class="report" data-standing={findings.standing(position)}>
    <strong>{words.status(layout, findings, position)}</strong>
    if not held_up.is_empty() { <span>"Holds up {words.bus_names(layout, held_up)}"</span> }
    if trip.refusal is none {
      length = words.feet(length_along(trip.track).round())
      match route.tightest_turn(trip.route.build, trip.route.poses) {
        some(radius) => <span>"Drives {length}, turning no tighter than {words.feet(radius)}"</span>
        none => <span>"Drives {length}, straight out"</span>
      }
    }
    <Warnings hazards={trip.hazards}/>
  </div>
}
