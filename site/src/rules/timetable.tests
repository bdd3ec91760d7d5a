import ./examples { Example }
import ./geometry { Outline }

test "no two buses touch at any moment of a rehearsal" {
  layout = each(Example.crowded_loop, Example.angled_bays).plan()
  findings = Review.of(layout)
  :order(turns) = findings.verdict else panic("there's no order")
  times = Timetable.of(findings, turns, layout.clearance)
  for step in 0..=times.steps {
    var bodies = List<Outline>()
    for i, vehicle in layout.buses {
      body = match times.whereabouts(i, findings.trips[i].route.poses, F64(step) + 0.5) {
        :parked => vehicle.outline()
        :driving(pose) => Outline(vehicle.build.body(pose))
        :gone => continue
      }

      expect step < times.steps and not bodies.any(it => it.comes_within(body, 0.9))
      bodies.push(body)
    }
  }
}
