// A bus's number and measurements, and whether it leaves first. Each entry takes effect at once, or
// is turned down with a reason.
import unicode
import ../rules/bus { Build, Measurements, Model }
import ../rules/plan { Name }
import ../state/document
import ../state/entries { Entry }
import ./fields { Field, NumberField }

// The measurements, in the order that the form has them.
table Figure  | label: Str {
  length      | "Length"
  wheelbase   | "Wheelbase"
  turn_radius | "Tightest turn"
  width       | "Width"
  nose        | "Front overhang"
}

fn figure_in(measured: Measurements, figure: Figure) -> edit F64 {
  match figure {
    :length => measured.length
    :wheelbase => measured.wheelbase
    :turn_radius => measured.turn_radius
    :width => measured.width
    :nose => measured.nose
  }
}

pub view BusForm(position: Int) {
  fn set_build(build: Build) { document.change(it => it.buses[position].build = build) }

  fn measure(figure: Figure, entry: Entry<F64>) {
    var entered: Measurements = document.layout.buses[position].build
    figure_in(edit entered, figure) = entry.typed
    if entered.flaw() is some(flaw) { entry.turn_down(flaw.advice) }
    if Build.of(entered) is some(build) { set_build(build) }
  }

  fn rename(entry: Entry<Text>) {
    match Name.of(unicode.trim(entry.typed)) {
      none => entry.turn_down("A bus's number has 1 to 6 characters.")
      some(name) if (document.layout.bus_named(name) else position) != position =>
        entry.turn_down("There's already a bus {name}.")
      some(name) => document.change(it => it.buses[position].name = copy name)
    }
  }

  parked = document.layout.buses[position]
  subject = "Bus {parked.name}"
  model = Model.all.first_where(it => it.build() == parked.build)

  <div class="fields">
    <Field subject={subject} label="Number" text={parked.name} on.enter={rename(value)}/>
    <label class="double">
      "Kind"
      <select
        aria-label="Kind"
        value={model}
        on.change={if value is some(chosen) { set_build(chosen.build()) }}
      >
        if model is none { <option value="">"As measured"</option> }
        for choice in Model.all { <option value={choice.name}>{choice.label}</option> }
      </select>
    </label>
    for figure in Figure.all {
      <NumberField
        subject={subject}
        label={figure.label}
        amount={figure_in(parked.build, figure)}
        on.enter={measure(figure, value)}
      />
    }
  </div>
  <small class="muted">
    "The tightest turn is the curb-to-curb radius, at the outer front wheel."
  </small>
  <label>
    <input
      type="checkbox"
      checked={parked.leaves_first}
      on.change={document.change(it => it.buses[position].leaves_first = checked)}
    />
    "Leaves first"
  </label>
  if parked.leaves_first and not document.departures.blockers[position].is_empty() {
    <small class="muted">"Any bus that blocks it still leaves before it."</small>
  }
}
