import json
import ./geometry { Point }
import ./ground { Ground }
import ./lots { queue }
import ./parts { Part }
import ./placing
import ./plan { Plan }
import ../sheet/markings

type Change = place | remove(u8) | move(u8) | save_and_open

fn letters_by_bus(layout: Plan) -> Map<Text, Text> {
  Map.of(markings.all(layout), it => (it.bus, it.bay))
}

test "whatever is changed, a bay keeps its letter, and a new one takes the first that's free" (
  changes: [Change; 12],
) {
  var layout = queue()
  var painted = Map.of([("7", "A"), ("9", "B"), ("8", "C"), ("5", "D")], it => ("{it.0}", "{it.1}"))
  for change in changes {
    count = layout.buses.size
    match change {
      :place => {
        added = placing.new_bus(layout, Ground(layout.shapes), Point(100.0, 30.0))
        free = "ABCDEFGHIJKLMNOP".bytes
          .map(it => "{Char(it)}")
          .filter(it => not painted.values().has(it))
        painted[added.name] = free[0]
        layout.buses.push(added)
      }
      :remove(n) if count > 0 => {
        _ = painted.swap_remove(layout.buses[Int(n) % count].name)
        Part.bus(Int(n) % count).remove(edit layout)
      }
      :move(n) if count > 0 => Part.bus(Int(n) % count).move(edit layout, Point(-50.0, 5.0))
      else => layout = json.decode<Plan>(json.encode(layout))
    }

    expect letters_by_bus(layout) == painted
  }
}
