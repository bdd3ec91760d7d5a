// The plan that's open, its history, and all that follows from it.
import storage
import extra/undo { History }
import widgets/toasts
import ../rules/examples { Example }
import ../rules/ground { Ground }
import ../rules/plan { Leg, Plan }
import ../rules/review { Review }

live saved = storage.slot("plan", Example.crowded_loop.plan(), on.outside_change: hear_other_tab())

// How many times another tab has changed the plan.
pub var outside_changes = 0

pub const undo_steps = 200

var history = History<Plan>.new(max_steps: undo_steps)

// What a drag has done so far. It's shown, but isn't saved until the drag ends. Any other change
// drops it.
var draft: Plan? = none

pub live layout = @draft else @saved.value
pub live site = Ground(@layout.shapes)

pub live departures = if @draft is some(draft) {
  Review.of_departures(draft, earlier: @settled_departures)
} else {
  @settled_departures
}

live settled_departures = Review.of_departures(@saved.value)

pub live arrivals = if @draft is some(draft) {
  arrivals_of(draft, @settled_arrivals)
} else {
  @settled_arrivals
}

live settled_arrivals = arrivals_of(@saved.value, none)

// A plan with no entrance has no arrivals.
fn arrivals_of(plan: Plan, earlier: Review?) -> Review? {
  if plan.entrances.is_empty() { none } else { Review.of_arrivals(plan, earlier: earlier) }
}

var chosen_leg = Leg.departure

// What the map and the lists show.
pub live findings = if @chosen_leg == :arrival and @arrivals is some(it) { it } else { @departures }
pub live leg = @findings.leg

pub fn show(chosen: Leg) { @chosen_leg = chosen }

pub live is_first_visit = @saved.found is none
pub live has_draft = @draft is not none
pub live can_undo = @history.can_undo()
pub live can_redo = @history.can_redo()

task report_unreadable_plan {
  run while @saved.is_unreadable

  toasts.show(
    "The plan that was kept in this browser couldn't be read, so this is an example. If you saved yours to a file, open that.",
    kind: :error,
    duration: 0s,
  )
}

// Saves a plan as one step that can be undone. A held key's repeats join the step before, or they
// would soon crowd out all the others.
pub fn commit(next: Plan, is_repeat: Bool = false) {
  @draft = none
  if next == @saved.value { return }
  if not is_repeat or not @can_undo or @can_redo { @history.record(@saved.value) }
  @saved.set(next)
}

pub fn change(make_change: fn(edit Plan), is_repeat: Bool = false) {
  var next = copy @saved.value
  make_change(edit next)
  commit(next, is_repeat: is_repeat)
}

pub fn show_draft(take next: Plan) { @draft = next }

pub fn keep_draft() {
  if @draft.take() is some(next) { commit(next) }
}

pub fn drop_draft() { @draft = none }

// In the middle of a drag, this takes back just the drag.
pub fn step_back() {
  var current = copy @saved.value
  if @draft.take() is none and @history.undo(edit current) { @saved.set(current) }
}

pub fn step_forward() {
  var current = copy @saved.value
  if @draft.take() is none and @history.redo(edit current) { @saved.set(current) }
}

// Undo mustn't erase what another tab has saved.
fn hear_other_tab() {
  @draft = none
  @history.clear()
  @outside_changes += 1
}
