// Why a smooth curve through points on the site stays where the claims about distance apply.
part of path

spec fn is_within(point: Point, reach: F64) -> Bool {
  point.x.abs() <= reach and point.y.abs() <= reach
}

proof fn curve_stays_in_reach(
  before: Point,
  from: Point,
  to: Point,
  after: Point,
  n: Int,
  pieces: Int,
) {
  require is_near_site(before),
    is_near_site(from),
    is_near_site(to),
    is_near_site(after),
    0 < n < pieces <= 64

  spec leaving = control_point(before, from, to)
  spec arriving = control_point(after, to, from)
  claim is_in_reach(bezier(from, leaving, arriving, to, F64(n) / F64(pieces)))

  control_stays_close(before, from, to)
  control_stays_close(after, to, from)  // The other end is the same, backward.
  bezier_stays_in_reach(from, leaving, arriving, to, F64(n) / F64(pieces))
}

proof fn control_stays_close(before: Point, knot: Point, after: Point) {
  require is_near_site(before), is_near_site(knot), is_near_site(after)
  claim is_within(control_point(before, knot, after), 5000.0)

  geometry.unit_is_short(after - knot)
  geometry.unit_is_short(knot - before)
  geometry.unit_is_short((after - knot).unit() + (knot - before).unit())
  prove 0.0 <= knot.distance_to(after) <= 6000.0 and 0.0 <= knot.distance_to(before) <= 6000.0
}

proof fn bezier_stays_in_reach(a: Point, b: Point, c: Point, d: Point, t: Share) {
  require is_near_site(a), is_within(b, 5000.0), is_within(c, 5000.0), is_near_site(d)
  claim is_in_reach(bezier(a, b, c, d, t))

  mix_stays_within(a, b, t, 5000.0)
  mix_stays_within(b, c, t, 5000.0)
  mix_stays_within(c, d, t, 5000.0)
  mix_stays_within(a.mix(b, t), b.mix(c, t), t, 5001.0)
  mix_stays_within(b.mix(c, t), c.mix(d, t), t, 5001.0)
  mix_stays_within(a.mix(b, t).mix(b.mix(c, t), t), b.mix(c, t).mix(c.mix(d, t), t), t, 5002.0)
}

proof fn mix_stays_within(a: Point, b: Point, t: Share, reach: F64) {
  require 0.0 <= reach <= 6000.0, is_within(a, reach), is_within(b, reach)
  claim is_within(a.mix(b, t), reach + 1.0)
}
