// Where the warning labels go, so that they cover neither each other nor a handle. Everything here
// is in pixels.
import ../rules/geometry { Bounds, Point }

const half_height = 11.0
const row_height = 26.0

// A handle, or the ring that a label points at, fits in a square this far from its middle.
const handle_reach = 11.0

// `at` is the place that it's about.
pub data Note { at: Point, text: Text }

// A box for each note. Each takes the nearest row that's free, above or below its place, and slides
// sideways to stay in `room`.
pub fn lay_out(notes: [Note], handles: [Point], room: Bounds) -> List<Bounds> {
  var taken = (handles + notes.map(it => it.at)).map(it => Bounds.around([it]).grown(handle_reach))
  for note in notes { taken.push(free_box(note, taken, room)) }
  taken[taken.size - notes.size..]
}

fn free_box(note: Note, taken: [Bounds], room: Bounds) -> Bounds {
  for row in 0..12 {
    for side in [-1.0, 1.0] {
      box = box_in_row(note, row, side, room)
      if room.low.y <= box.low.y and box.high.y <= room.high.y and is_free(box, taken) {
        return box
      }
    }
  }

  // The map is too small for them all, so this one goes past its edge.
  var row = 0
  while not is_free(box_in_row(note, row, 1.0, room), taken) { row += 1 }
  box_in_row(note, row, 1.0, room)
}

fn box_in_row(note: Note, row: Int, side: F64, room: Bounds) -> Bounds {
  half = Point(F64(note.text.char_count()) * 3.1 + 10.0, half_height)
  middle = Point(
    max(room.low.x + half.x, min(note.at.x, room.high.x - half.x)),
    note.at.y + side * (32.0 + F64(row) * row_height),
  )

  Bounds { low: middle - half, high: middle + half }
}

fn is_free(box: Bounds, taken: [Bounds]) -> Bool { not taken.any(it => it.is_near(box, 2.0)) }
