const screen = Bounds { low: Point(0.0, 0.0), high: Point(400.0, 600.0) }

fn overlap(one: Bounds, other: Bounds) -> Bool {
  max(one.low.x, other.low.x) < min(one.high.x, other.high.x)
    and max(one.low.y, other.low.y) < min(one.high.y, other.high.y)
}

test "no label covers another, or a handle" (places: [(u8, u8); 7], handles: List<(u8, u8)>) {
  notes = places.map(((x, y)) => Note { at: Point(F64(x), F64(y)), text: "x".repeat(Int(x) % 40) })
  knobs = handles.map(((x, y)) => Point(F64(x), F64(y)))
  boxes = lay_out(notes, knobs, screen)
  expect boxes.size == 7
  for i, box in boxes {
    expect not boxes[..i].any(it => overlap(it, box))
    expect not knobs.any(it => overlap(Bounds { low: it - 10.0, high: it + 10.0 }, box))
    expect 0.0 <= box.low.x and box.high.x <= 400.0
  }
}

test "a label goes above its place, or below if a handle or the map's edge is there" {
  note = Note { at: Point(200.0, 300.0), text: "Too tight" }
  expect lay_out([note], [], screen)[0].center().y == 268.0
  expect lay_out([note], [Point(220.0, 270.0)], screen)[0].center().y == 332.0
  expect lay_out([Note { ..note, at: Point(200.0, 20.0) }], [], screen)[0].center().y == 52.0
}
