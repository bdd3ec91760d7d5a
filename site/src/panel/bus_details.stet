// One bus: how its departure or arrival goes, and its measurements.
import icons { Icon }
import ../icon_button { IconButton }
import ../rules/geometry { length_along }
import ../rules/route
import ../state/camera
import ../state/commands
import ../state/document
import ../state/rehearsal
import ../state/selection
import ../words
import ./bus_form { BusForm }
import ./bus_list { Warnings }
import ./fields { RemoveButton }
import ./side_view { SideView }

pub view BusDetails(position: Int) {
  parked = document.layout.buses.get(position) else return

  <div class="row">
    <h3>"Bus {parked.name} " <small class="muted">"Bay {parked.bay}"</small></h3>
    <IconButton
      class="end"
      label="Zoom to this bus"
      icon={icons.scan_search}
      on.click={camera.show(parked.outline().bounds.grown(40.0))}
    />
    <IconButton
      label="Remove bus"
      icon={icons.trash_2}
      on.click={commands.remove_part(:bus(position))}
    />
  </div>
  <SideView build={parked.build}/>
  <BusForm position={position}/>
  <Report position={position}/>
  <div class="row">
    <button
      disabled={document.findings.trips[position].route.poses.size < 2}
      on.click={rehearsal.start([position])}
    >
      <Icon name={icons.play}/>"Drive it"
    </button>
    if document.leg == :arrival {
      <button on.click={commands.find_way_in(position)}>
        <Icon name={icons.route}/>"Find a way in"
      </button>
    } else {
      <button on.click={commands.find_path(position)}>
        <Icon name={icons.route}/>"Find a path"
      </button>
    }
    if selection.part is some(part) and part is :waypoint(_, _) | :way_in_point(_, _) {
      <RemoveButton part={part} label="Remove path point"/>
    }
  </div>
}

view Report(position: Int) {
  (layout, findings) = (document.layout, document.findings)
  trip = findings.trips[position]
  held_up = findings.in_turn(findings.held_up_by(position))

  <div class="report" data-standing={findings.standing(position)}>
    <strong>{words.status(layout, findings, position)}</strong>
    if not held_up.is_empty() { <span>"Holds up {words.buses(layout, held_up)}"</span> }
    if trip.refusal is none {
      length = words.feet(length_along(trip.track).round())
      match route.tightest_turn(trip.route.build, trip.route.poses) {
        some(radius) => <span>
          "Drives {length}, turning no tighter than {words.feet_rounded_down(radius)}"
        </span>
        none => <span>
          "Drives {length}, straight {if findings.leg == :arrival { "in" } else { "out" }}"
        </span>
      }
    }
    <Warnings hazards={trip.hazards}/>
  </div>
}
