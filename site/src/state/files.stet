// Opening and saving whole plans.
import browser
import json { Json }
import widgets/dialog
import widgets/toasts
import ../rules/examples { Example }
import ../rules/geometry { length_along }
import ../rules/letters { Letter }
import ../rules/plan { Plan }
import ./camera
import ./document
import ./selection
import ./tools

// Each foot of path is swept whenever the page opens, so a file with far more would hang it for
// good.
const most_feet_of_path = 200_000.0

// Each bus is compared with every other, and the printout has room for this many.
pub const most_buses = 1000

pub action open_example(example: Example) {
  skip if running

  await replace_plan(example.plan())
}

pub action open_file(file: File) {
  queue if running

  text = await Files.read_text(file) else ""
  if json.try_decode<Plan>(text) is some(opened) and is_usable(opened) {
    await replace_plan(opened)
  } else {
    toasts.show(why_turned_down(text), kind: :error)
  }
}

data Bay is Json { bay: Letter }

// A Plan can't hold two bays with one letter, so this reads the letters by themselves.
fn repeated_letter(text: Str) -> Letter? {
  file = try json.try_decode<Map<Text, json.RawJson>>(text)
  bays = try json.try_decode<List<Bay>>((try file.get("buses")).text())
  letters.repeated(bays.map(it => it.bay))
}

fn why_turned_down(text: Str) -> Text {
  if repeated_letter(text) is some(letter) {
    return "That file can't be opened, because it gives two bays the letter {letter}."
  }

  "That file isn't a plan that this page can open."
}

fn is_usable(opened: Plan) -> Bool {
  if opened.buses.size > most_buses { return false }
  for position, parked in opened.buses {
    if opened.bus_named(parked.name) != Int(position) { return false }
  }

  opened.buses.sum(it => length_along([it.at] + it.waypoints) + length_along(it.line_in()))
    <= most_feet_of_path
}

// It asks first, unless the plan that's open is an example that hasn't been changed.
fn replace_plan(opened: Plan) {
  if not Example.all.any(it => it.plan() == document.layout) {
    detail = "To keep it, save it to a file first. Undo only goes back {document.undo_steps} steps, and starts over if you leave this page or make a change in another tab."
    if not await dialog.confirm("Replace your plan?", detail: detail, accept: "Replace") { return }
  }

  tools.pick(:select)
  selection.clear()
  document.commit(opened)
  camera.show_all()
}

pub fn download() {
  name = if document.layout.title.is_blank() { "Bus loop" } else { document.layout.title }
  Files.download(File([json.encode(document.layout)], "{name}.json"))
}
