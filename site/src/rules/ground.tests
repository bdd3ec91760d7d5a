// The sidewalk covers the driveway's last 10 ft, so the curb is at y = 30.
fn street() -> Ground {
  Ground([
    rectangle(:sidewalk, Point(0.0, 30.0), Point(100.0, 50.0)),
    rectangle(:driveway, Point(0.0, 0.0), Point(100.0, 40.0)),
  ])
}

test "a sidewalk covers a driveway, whichever was drawn first" {
  surfaces = [-5.0, 20.0, 35.0].map(y => street().surface_at(Point(50.0, y)))
  expect surfaces == [:lawn, :driveway, :sidewalk]
}

test "a rounded corner keeps its radius" {
  outline = rectangle(:lawn, Point(0.0, 0.0), Point(100.0, 100.0), radius: 20.0).outline()
  arc = outline.corners.filter(it => it.x < 50.0 and it.y < 50.0)
  expect arc.size == 13 and arc.all(it => it.distance_to(Point(20.0, 20.0)).is_near(20.0, 1e-9))
}

test "a radius that's too large makes a square into a circle" {
  outline = rectangle(:lawn, Point(0.0, 0.0), Point(20.0, 20.0), radius: 200.0).outline()
  expect outline.corners.all(it => it.distance_to(Point(10.0, 10.0)).is_near(10.0, 1e-9))
}

test "a shape with no area has an outline that can be drawn" {
  outline = rectangle(:lawn, Point(0.0, 0.0), Point(each(0.0, 9.0), 0.0), radius: 5.0).outline()
  expect outline.corners.all(it => it.length().is_finite())
}

test "a covered edge isn't a curb, and a curb is on the door's side" {
  expect street().nearest_curb(Point(50.0, 39.0), 20.0)
    == Curb { at: Point(50.0, 30.0), heading: 0.0 }
  north = street().nearest_curb(Point(50.0, 5.0), 20.0) else panic("no curb")
  expect north.at == Point(50.0, 0.0) and north.heading.cos() == -1.0
  expect street().nearest_curb(Point(50.0, 15.0), 10.0) is none
}

test "a region's bands agree with its whole outline" (corners: [(i8, i8, u8); 5], x: i8, y: i8) {
  rounded = corners.map(((a, b, r)) => Corner { at: Point(F64(a), F64(b)), radius: F64(r % 50) })
  region = Region(0, Shape { surface: :lawn, corners: rounded })
  point = Point(F64(x), F64(y))
  expect region.has(point) == region.outline.has(point)
}

test "a later driveway cuts through an island" {
  site = Ground([
    rectangle(:driveway, Point(0.0, 0.0), Point(100.0, 100.0)),
    rectangle(:lawn, Point(20.0, 20.0), Point(80.0, 80.0)),
    rectangle(:driveway, Point(40.0, 0.0), Point(60.0, 100.0)),
  ])

  expect [10.0, 30.0, 50.0].map(x => site.is_paved_exactly_at(Point(x, 50.0)))
    == [true, false, true]
}

test "a building covers a sidewalk and a driveway that were drawn after it" {
  surfaces = [Surface.building, :sidewalk, :driveway]
  site = Ground(surfaces.map(it => rectangle(it, Point(0.0, 0.0), Point(10.0, 10.0))))
  expect site.surface_at(Point(5.0, 5.0)) == :building
}
