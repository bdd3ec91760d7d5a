// The panel for whatever is selected, or else for the whole plan.
import ../rules/ground { Radius, Surface }
import ../rules/plan { Clearance, gate_radius }
import ../state/document
import ../state/entries { Entry }
import ../state/selection
import ../words
import ./bus_details { BusDetails }
import ./fields { Field, NumberField, RemoveButton }
import ./photo_fields { PhotoFields }

pub view Details() {
  <div class="stack details">
    match selection.part {
      some(:bus(position) | :waypoint(position, _) | :way_in_point(position, _)) => <BusDetails
        key={position}
        position={position}
      />
      some(:shape(position)) => <ShapeDetails key={position} position={position}/>
      some(:corner(position, index)) => <CornerDetails
        key="{position} {index}"
        position={position}
        index={index}
      />
      some(:exit(position)) => {
        <h3>"Exit"</h3>
        <p>
          "A path has to end with the front axle inside an exit's circle, which has a radius of {words.feet(gate_radius)}. A bus that's parked with any of its body in the circle blocks every other that leaves by it."
        </p>
        <div class="row"><RemoveButton part={:exit(position)} label="Remove exit"/></div>
      }
      some(:entrance(position)) => {
        <h3>"Entrance"</h3>
        <p>
          "A way in has to start with the front axle inside an entrance's circle, which has a radius of {words.feet(gate_radius)}. A bus that would be parked with any of its body in the circle waits for every other that comes in by it."
        </p>
        <div class="row"><RemoveButton part={:entrance(position)} label="Remove entrance"/></div>
      }
      some(:mark) => {
        <h3>"Measuring mark"</h3>
        <p>
          "The printed bay markings are measured from here. Drag it to something that a paint crew can find, such as a flagpole."
        </p>
      }
      none => <PlanDetails/>
    }
  </div>
}

view PlanDetails() {
  fn set_clearance(entry: Entry<F64>) {
    match Clearance.of(entry.typed) {
      some(feet) => document.change(it => it.clearance = feet)
      none => entry.turn_down("The clearance has to be from 0.1 to 5 ft.")
    }
  }

  subject = "The plan"

  <h3>"This plan"</h3>
  <Field
    subject={subject}
    label="School"
    text={document.layout.title}
    on.enter={document.change(it => it.title = value.typed.trim())}
  />
  <NumberField
    subject={subject}
    label="Clearance"
    amount={document.layout.clearance}
    on.enter={set_clearance(value)}
  />
  <small class="muted">
    "A parked bus blocks any bus whose body would pass closer than this, unless it's behind that bus and the gap never shrinks. A path has to keep this far from buildings."
  </small>
  <PhotoFields/>
}

view ShapeDetails(position: Int) {
  shape = document.layout.shapes.get(position) else return
  size = shape.outline().bounds.size()

  <h3>
    "{shape.surface.label} "
    <small class="muted">"{words.feet(size.x)} by {words.feet(size.y)}"</small>
  </h3>
  <label>
    "Surface"
    <select
      aria-label="Surface"
      value={shape.surface}
      on.change={document.change(it => it.shapes[position].surface = value)}
    >
      for choice in Surface.all { <option value={choice.name}>{choice.label}</option> }
    </select>
  </label>
  <RadiusField label="Radius of every corner" position={position} from={0} to={shape.corners.size}/>
  <small class="muted">
    "Click a corner to round just that one. Drag the dot in the middle of an edge to add a corner."
  </small>
  <div class="row"><RemoveButton part={:shape(position)} label="Remove shape"/></div>
}

view CornerDetails(position: Int, index: Int) {
  <h3>"Corner"</h3>
  <RadiusField label="Curb radius" position={position} from={index} to={index + 1}/>
  <small class="muted">
    "A curve uses at most half of each edge, so short edges make it tighter than this."
  </small>
  <div class="row"><RemoveButton part={:corner(position, index)} label="Remove corner"/></div>
}

// It shows the largest radius of a run of corners, and sets them all.
view RadiusField(label: Str, position: Int, from: Int, to: Int) {
  fn set_radius(entry: Entry<F64>) {
    match Radius.of(entry.typed) {
      some(radius) => document.change(it => {
        for i in from..to { it.shapes[position].corners[i].radius = radius }
      })
      none => entry.turn_down("The radius has to be from 0 to 200 ft.")
    }
  }

  roundest = document.layout.shapes[position].corners[from..to].max_by(it => it.radius) else return

  <NumberField
    subject="The shape"
    label={label}
    amount={roundest.radius}
    on.enter={set_radius(value)}
  />
}
