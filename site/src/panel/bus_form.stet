// A bus's number and measurements, and whether it leaves first. Each entry takes effect at once, or
// is turned down with a reason.
import unicode
import ../rules/bus { Build, Measurements, Model }
import ../rules/plan { Name }
import ../state/document
import ./fields { Field, NumberField, turn_down }

pub view BusForm(position: Int) {
  live subject = "Bus {document.layout.buses[position].name}"

  fn refuse(reason: Str) { turn_down(@subject, reason) }

  fn measure(entered: Measurements) {
    if entered.flaw() is some(flaw) { refuse(flaw.advice) }
    if Build.of(entered) is some(build) { document.change(it => it.buses[position].build = build) }
  }

  fn rename(entered: Str) {
    match Name.of(unicode.trim(entered)) {
      none => refuse("A bus's number has 1 to 6 characters.")
      some(name) if (document.layout.bus_named(name) else position) != position =>
        refuse("There's already a bus {name}.")
      some(name) => document.change(it => it.buses[position].name = copy name)
    }
  }

  parked = document.layout.buses[position]
  now: Measurements = parked.build
  model = Model.all.first_where(it => it.build() == now)

  <div class="fields">
    <Field subject={@subject} label="Number" text={parked.name} on.enter={rename(value)}/>
    <label class="double">
      "Kind"
      <select
        aria-label="Kind"
        value={model}
        on.change={if value is some(chosen) { measure(chosen.build()) }}
      >
        if model is none { <option value="">"As measured"</option> }
        for choice in Model.all { <option value={choice.name}>{choice.label}</option> }
      </select>
    </label>
    <NumberField
      subject={@subject}
      label="Length"
      amount={now.length}
      on.enter={measure(Measurements { ..now, length: value })}
    />
    <NumberField
      subject={@subject}
      label="Wheelbase"
      amount={now.wheelbase}
      on.enter={measure(Measurements { ..now, wheelbase: value })}
    />
    <NumberField
      subject={@subject}
      label="Tightest turn"
      amount={now.turn_radius}
      on.enter={measure(Measurements { ..now, turn_radius: value })}
    />
    <NumberField
      subject={@subject}
      label="Width"
      amount={now.width}
      on.enter={measure(Measurements { ..now, width: value })}
    />
    <NumberField
      subject={@subject}
      label="Front overhang"
      amount={now.nose}
      on.enter={measure(Measurements { ..now, nose: value })}
    />
  </div>
  <small class="muted">
    "The tightest turn is the curb-to-curb radius, at the outer front wheel."
  </small>
  <label>
    <input
      type="checkbox"
      checked={parked.leaves_first}
      on.change={document.change(it => it.buses[position].leaves_first = checked)}
    />
    "Leaves first"
  </label>
  if parked.leaves_first and not document.departures.blockers[position].is_empty() {
    <small class="muted">"Any bus that blocks it still leaves before it."</small>
  }
}
