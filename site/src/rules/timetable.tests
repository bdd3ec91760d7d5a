import ./examples { Example }
import ./geometry { Outline, Point }
import ./lots { coming_from, lot_with_entrance }
import ./plan { Plan }

test "no two buses touch at any moment of a rehearsal" {
  layout = each(Example.crowded_loop, Example.angled_bays).plan()
  expect_apart(layout, Review.of_departures(layout))
}

test "nor do they as they arrive" {
  layout = Example.crowded_loop.plan()
  expect_apart(layout, Review.of_arrivals(layout))
}

test "a bus with a short way in doesn't park across that of one that's still coming" {
  var layout = lot_with_entrance([(260.0, 30.0), (200.0, 30.0)])
  layout.entrances.push(Point(200.0, 30.0))
  layout.buses[1] = coming_from(200.0, layout.buses[1])
  expect_apart(layout, Review.of_arrivals(layout))
}

fn expect_apart(layout: Plan, findings: Review) {
  :order(turns) = findings.verdict else panic("there's no order")
  times = Timetable.of(findings, turns, layout.clearance)
  for step in 0..=times.steps {
    var bodies = List<Outline>()
    for i, vehicle in layout.buses {
      body = match times.whereabouts(i, findings.trips[i].route.poses, F64(step) + 0.5) {
        :parked => vehicle.outline()
        :driving(pose) => Outline(vehicle.build.body(pose))
        :gone => continue
      }

      expect step < times.steps or findings.leg == :arrival
      expect not bodies.any(it => it.comes_within(body, 0.9))
      bodies.push(body)
    }

    if step == times.steps and findings.leg == :arrival {
      expect bodies == layout.buses.map(it => it.outline())
    }
  }
}
