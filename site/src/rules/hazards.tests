import ./ground { rectangle }
import ./lots { Percent, build_from }
import ./route
import ./sweep { left_turn, sample, turned }
import ../words

fn leaving_hazards(swept: Sweep, site: Ground) -> List<Hazard> {
  hazards_of(swept, site, :departure)
}

fn lot_with(shape: ground.Shape) -> Ground {
  Ground([rectangle(:driveway, Point(-99.0, -99.0), Point(99.0, 99.0)), shape])
}

test "a tail that swings out 2 ft passes 1.5 ft over a curb that's 6 inches away" {
  site = lot_with(rectangle(:sidewalk, Point(-50.0, 4.5), Point(50.0, 6.5)))
  [hazard] = leaving_hazards(left_turn(), site) else panic("expected one hazard")
  expect hazard.danger is :tail_over_sidewalk(feet) and feet.is_near(1.5, 0.01)
  expect hazard.at.distance_to(Point(0.0, 6.0)) < 1.0
}

test "a tail may swing over a lawn, but not into a building" {
  lawn = lot_with(rectangle(:lawn, Point(-50.0, 4.5), Point(50.0, 20.0)))
  expect leaving_hazards(left_turn(), lawn) == [] and not left_turn().hits_building(lawn)
  expect left_turn()
    .hits_building(lot_with(rectangle(:building, Point(-50.0, 4.5), Point(50.0, 20.0))))
}

test "the nose can pass over a sidewalk that the front wheel misses" {
  site = lot_with(rectangle(:sidewalk, Point(43.0, -90.0), Point(60.0, 90.0)))
  [hazard] = leaving_hazards(left_turn(), site) else panic("expected one hazard")
  expect hazard.danger is :nose_over_sidewalk(feet) and feet.is_near(1.82, 0.01)
}

test "a rear wheel clips an island that the front wheels clear" {
  inside = lot_with(rectangle(:lawn, Point(0.0, -31.0), Point(21.0, -10.0)))
  expect leaving_hazards(left_turn(), inside).map(it => it.danger) == [:rear_wheel_off]
  outside = lot_with(rectangle(:lawn, Point(42.0, -90.0), Point(60.0, 90.0)))
  expect leaving_hazards(left_turn(), outside).map(it => it.danger) == [:front_wheel_off]
}

// The mirror image of the left turn, beside a rectangle.
fn right_turn_beside(surface: ground.Surface, low: Point, high: Point) -> List<Danger> {
  poses = List.filled_by(46, i => turned(31.0, (F64(i) * 2.0).to_radians()))
  leaving_hazards(Sweep(sample, poses), lot_with(rectangle(surface, low, high)))
    .map(it => match it.danger {
      :tail_over_sidewalk(feet) => Danger.tail_over_sidewalk(feet.round_to(1))
      :nose_over_sidewalk(feet) => :nose_over_sidewalk(feet.round_to(1))
      other => other
    })
}

test "a right turn gets the same warnings, for the corners and wheels on the other side" {
  expect right_turn_beside(:sidewalk, Point(-50.0, -6.5), Point(50.0, -4.5))
    == [:tail_over_sidewalk(1.5)]
  expect right_turn_beside(:sidewalk, Point(-50.0, -9.0), Point(50.0, -5.93))
    == [:tail_over_sidewalk(0.1)]
  expect right_turn_beside(:sidewalk, Point(-50.0, -9.0), Point(50.0, -5.96)) == []
  expect right_turn_beside(:sidewalk, Point(43.0, -90.0), Point(60.0, 90.0))
    == [:nose_over_sidewalk(1.8)]
  expect right_turn_beside(:lawn, Point(0.0, 10.0), Point(21.0, 31.0)) == [:rear_wheel_off]
  expect right_turn_beside(:lawn, Point(42.0, -90.0), Point(60.0, 90.0)) == [:front_wheel_off]
}

// It's for a bus whose front left corner is `at` a point.
fn nose_overhang(at: Point, heading: F64, site: Ground) -> F64? {
  along = Point.toward(heading)
  overhang(
    sample,
    Pose { at: at - along * 28.0 + along.to_right() * 4.0, heading },
    :front_left,
    site,
  )?.1
}

test "a corner that swings over a sidewalk on each side is measured from each one's own curb" {
  site = Ground([
    rectangle(:driveway, Point(0.0, 0.0), Point(100.0, 20.0)),
    rectangle(:sidewalk, Point(0.0, -10.0), Point(100.0, 0.0)),
    rectangle(:sidewalk, Point(0.0, 20.0), Point(100.0, 30.0)),
  ])

  expect [(-1.0, -90.0), (10.0, 0.0), (22.0, 90.0)].map(
    ((y, degrees)) => nose_overhang(Point(50.0, y), degrees.to_radians(), site)
  ) == [1.0, none, 2.0]
}

test "a sidewalk with no curb near it is measured from its own edge" {
  site = Ground([rectangle(:sidewalk, Point(0.0, 0.0), Point(100.0, 10.0))])
  expect nose_overhang(Point(50.0, 3.0), 0.0, site) == 3.0
}

test "a tail that swings 1.5 ft past the curb is 6 inches over a sidewalk behind a 1 ft verge" {
  site = Ground([
    rectangle(:driveway, Point(-99.0, -99.0), Point(99.0, 4.5)),
    rectangle(:sidewalk, Point(-50.0, 5.5), Point(50.0, 12.0)),
  ])

  [hazard] = leaving_hazards(left_turn(), site) else panic("expected one hazard")
  expect hazard.danger is :tail_over_sidewalk(feet) and feet.is_near(0.5, 0.01)
}

test "an overhang is measured from where the sidewalk begins, whichever way its curb runs" (
  degrees: u16,
  verge: Percent,
  depth: Percent,
) {
  along = Point.toward(F64(degrees).to_radians())
  (begins, feet) = (F64(verge) / 10.0, F64(depth) / 10.0 + 0.1)
  site = Ground([strip(:driveway, along, -30.0, 0.0), strip(:sidewalk, along, begins, 25.0)])
  found = nose_overhang(along.to_right() * (begins + feet), along.to_right().angle(), site)
    else panic("it's missed")
  expect found.is_near(feet, 1e-6)
}

// It runs past (0, 0), between two distances to the right.
fn strip(surface: ground.Surface, along: Point, from: F64, to: F64) -> ground.Shape {
  corners = [(-99.0, from), (99.0, from), (99.0, to), (-99.0, to)].map(
    ((ahead, right)) => ground.on_site(along * ahead + along.to_right() * right)
  )
  ground.Shape { surface, corners: corners.map(at => ground.Corner { at, radius: 0.0 }) }
}

// A bus that leaves a curb, turned up to a right angle from straight away. Its nearer rear wheel
// starts up to a tail's length from the curb.
data Leaving { picks: [Percent; 5], skew: i8, gap: Percent, steering: i8 }

fn Leaving.poses(self, along: Point) -> List<Pose> {
  (build, skew) = (build_from(@picks), (F64(@skew) * 0.7).to_radians())
  back = build.tail() * skew.cos() * F64(@gap) / 100.0 + build.width / 2.0 * skew.sin().abs()
  away = -along.to_right()
  var poses: List<Pose> = [Pose { at: away * (back + 0.01), heading: away.angle() + skew }]
  for i in 0..12 {
    poses.push(route.roll(build, poses[i], F64(@steering) / 400.0))
  }

  poses
}

test "any swing is how far it gets over the sidewalk, whatever lies beyond that" (
  leaving: Leaving,
  degrees: u16,
  width: Percent,
) {
  (along, far_side) = (Point.toward(F64(degrees).to_radians()), 4.0 + F64(width) / 5.0)
  (build, poses) = (build_from(leaving.picks), leaving.poses(along))
  past_curb = poses.flat_map(it => build.body(it)[2..].map(at => at.dot(along.to_right())))
  reach = min(past_curb.max() else panic("it has corners"), far_side)
  is_on_driveway = poses.all(pose => build.wheels(pose).all(it => it.dot(along.to_right()) < 0.0))
  if not is_on_driveway or reach < 0.1 or not past_curb.any(it => 0.0 < it < far_side) { return }

  // Only a corner that crosses the far side has a swing of the whole width.
  crosses = [2, 3].any(i => {
    depths = poses.map(it => build.body(it)[i].dot(along.to_right()))
    depths.any(it => it > far_side) and depths.any(it => it < far_side)
  })

  if reach == far_side and not crosses { return }

  for beyond in ground.Surface.all.filter(it => it != :sidewalk) {
    site = Ground([
      strip(:driveway, along, -99.0, far_side),
      strip(beyond, along, far_side, 99.0),
      strip(:sidewalk, along, 0.0, far_side),
    ])

    expect leaving_hazards(Sweep(build, poses), site)[0].danger is :tail_over_sidewalk(feet)
      and feet.is_near(reach, 0.01)
  }
}

test "a tail or a nose near an island's end isn't measured from that end, unless it's over it" {
  site = lot_with(rectangle(:sidewalk, Point(0.0, 0.0), Point(50.0, 12.0)))
  (x, tail, nose) = each((25.0, 9.0, 3.0), (4.5, 9.0, 3.0), (4.0, 9.0, 3.0), (-2.0, 2.0, 2.0))
  facing_away = [Pose { at: Point(x, -3.0), heading: (-90.0).to_radians() }]
  facing_it = [Pose { at: Point(x, -25.0), heading: 90.0.to_radians() }]
  expect leaving_hazards(Sweep(sample, facing_away), site).map(it => words.danger(it.danger))
    == [words.danger(:tail_over_sidewalk(tail))]
  expect leaving_hazards(Sweep(sample, facing_it), site).map(it => words.danger(it.danger))
    == [words.danger(:nose_over_sidewalk(nose))]
}
