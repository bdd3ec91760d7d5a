// The ground is lawn, with shapes laid over it. A curb is wherever the driveway meets anything
// else.
import ./geometry { Bounds, Outline, Point, Segment, encloses, shortest_turn, tie }

// How far the site goes from its middle, each way, in feet.
pub const site_reach = 1500.0

pub type Spot = Point where it.x.abs() <= site_reach and it.y.abs() <= site_reach, "is off the site"

pub fn on_site(point: Point) -> Spot {
  Point(point.x.clamp(-site_reach, site_reach), point.y.clamp(-site_reach, site_reach))
}

// A higher layer covers a lower one, and within a layer a later shape covers an earlier one.
pub table Surface | label: Str | layer: Int {
  driveway        | "Driveway" | 0
  lawn            | "Lawn"     | 0
  sidewalk        | "Sidewalk" | 1
  building        | "Building" | 2
}

pub type Radius = F64 where 0.0 <= it <= 200.0, "must be from 0 to 200 ft"
pub data Corner { at: Spot, radius: Radius }
pub data Shape { surface: Surface, corners: List<Corner> } where corners.size >= 3

pub fn Shape.outline(self) -> Outline {
  // A shape with no rounding, as a building usually is, is just as it was drawn.
  spec is_square_cut = every corner in @corners { corner.radius == 0.0 }
  claim result.corners.size >= @corners.size
  claim if is_square_cut {
    result.corners.size == @corners.size
      and (every i, corner in @corners { identical(result.corners[i], corner.at) })
  }

  count = @corners.size
  var points = List<Point>()
  for i, corner in @corners {
    invariant if is_square_cut {
      points.size == i and (every done in 0..i { identical(points[done], @corners[done].at) })
    }

    points.extend(
      round_off(@corners[(i + count - 1) % count].at, corner, @corners[(i + 1) % count].at)
    )
  }

  Outline(points)
}

// The arc that replaces a corner. It takes at most half of each edge, so a radius that doesn't fit
// is reduced.
fn round_off(before: Point, corner: Corner, after: Point) -> List<Point> {
  (arriving, leaving) = (corner.at - before, after - corner.at)
  turn = shortest_turn(leaving.angle() - arriving.angle())
  sharpness = (turn.abs() / 2.0).tan()
  setback = min(corner.radius * sharpness, min(arriving.length(), leaving.length()) / 2.0)
  if corner.radius == 0.0 or setback < 0.05 { return [corner.at] }

  radius = setback / sharpness
  inward = arriving.unit().to_right() * turn.sign()
  center = corner.at - arriving.unit() * setback + inward * radius
  pieces = (turn.abs().to_degrees() / 7.5).round().to_int_clamped(1, 24)
  List.filled_by(
    pieces + 1,
    i => center - Point.toward(inward.angle() + turn * F64(i) / F64(pieces)) * radius,
  )
}

// `shape` is the position of the shape that it was made from. A drag asks about thousands of points
// in each frame, so `bands` lists the few edges that reach into each east-west strip.
pub type Region {
  pub readonly shape: Int,
  pub readonly surface: Surface,
  pub readonly outline: Outline,
  bands: List<List<Segment>>,
}

const band_height = 4.0

fn Region.new(position: Int, shape: Shape) -> Region {
  outline = shape.outline()
  var bands = List.filled(band_of(outline, outline.bounds.high.y) + 1, List<Segment>())
  for edge in outline.edges {
    (one, other) = (band_of(outline, edge.from.y), band_of(outline, edge.to.y))
    for band in min(one, other)..=max(one, other) { bands[band].push(edge) }
  }

  Region { shape: position, surface: shape.surface, outline, bands }
}

fn band_of(outline: Outline, y: F64) -> Int {
  ((y - outline.bounds.low.y) / band_height).to_int_clamped(0, 1000)
}

fn Region.has(self, point: Point) -> Bool {
  @outline.bounds.has(point) and encloses(@bands[band_of(@outline, point.y)], point)
}

// The edges that may reach into a box. A long one may be listed twice.
pub fn Region.edges_near(self, box: Bounds) -> List<Segment> {
  var found = List<Segment>()
  if not @outline.bounds.is_near(box, 0.0) { return found }
  for band in band_of(@outline, box.low.y)..=min(band_of(@outline, box.high.y), @bands.size - 1) {
    for edge in @bands[band] {
      if edge.bounds().is_near(box, 0.0) { found.push(edge) }
    }
  }

  found
}

// The regions are in order from the bottom up.
pub type Ground { pub readonly regions: List<Region> }

spec fn is_region_of(shape: Shape, region: Region) -> Bool {
  region.surface == shape.surface and identical(region.outline, shape.outline())
}

pub fn Ground.new(shapes: [Shape]) -> Ground {
  // No shape is lost, and none is made up.
  claim every shape in shapes {
    any region in result.regions { is_region_of(shape, region) }
  }

  claim every region in result.regions {
    any shape in shapes { is_region_of(shape, region) }
  }

  regions = List.filled_by(shapes.size, i => Region(i, shapes[i]))
  Ground { regions: regions.sorted_by(region => region.surface.layer) }
}

pub fn Ground.region_at(self, point: Point) -> read Region? {
  @regions.last_where(region => region.has(point))
}

pub fn Ground.surface_at(self, point: Point) -> Surface { @region_at(point)?.surface else :lawn }

// Right on a curb, rounding decides this. So it suits a search, a shortcut or a point that's beside
// a curb, and a refusal or a warning uses one of the next two.
pub fn Ground.is_paved_exactly_at(self, point: Point) -> Bool { @surface_at(point) == :driveway }

// This decides whether a path is refused. It counts a point that's right on a curb, whichever way
// the curb runs and the point was rounded.
pub fn Ground.is_paved_for_white_line(self, point: Point) -> Bool {
  nudges = [Point(1e-6, 1e-6), Point(1e-6, -1e-6), Point(-1e-6, 1e-6), Point(-1e-6, -1e-6)]
  @is_paved_exactly_at(point) or nudges.any(it => @is_paved_exactly_at(point + it))
}

// This decides a warning. It counts the curb too, but looks only round the point. At the tip of a
// thin wedge of driveway, rounding would decide about the point itself, and a mirror image could
// get another warning.
pub fn Ground.is_paved_for_wheel(self, point: Point) -> Bool {
  around_wheel.any(it => @is_paved_exactly_at(point + it))
}

const around_wheel = List.filled_by(8, i => Point.toward((22.5 + F64(i) * 45.0).to_radians()) * tie)

// Where a line first reaches a surface that's wanted, even if it's only a narrow strip.
pub fn Ground.first_on(self, line: Segment, is_wanted: pure fn(Surface) -> Bool) -> Point? {
  line.first_stretch(@crossings(line), point => is_wanted(@surface_at(point)))
}

// How far along a line it crosses each edge of a shape.
pub fn Ground.crossings(self, line: Segment) -> List<F64> {
  var found = List<F64>()
  for region in @regions {
    for edge in region.edges_near(line.bounds()) {
      if line.crossing(edge) is some(share) { found.push(share) }
    }
  }

  found
}

// The curbs that reach into a box, which needn't be upright, and their lengths on either side of
// it. Each runs with the driveway on its left.
pub fn Ground.curbs_crossing(self, box: Outline) -> List<Segment> {
  var found = List<Segment>()
  for region in @regions {
    for edge in region.edges_near(box.bounds) {
      if not box.meets(edge) { continue }
      rim = edge.rim_crossings(box.bounds.center(), box.bounds.size().length())
      [from, to] = rim.map(share => edge.from.mix(edge.to, share.clamp(0.0, 1.0))) else continue
      curbs = @curbs_along(Segment { from, to })
      if curbs.any(it => box.meets(it)) { found.extend(curbs) }
    }
  }

  found
}

// Other shapes may cover parts of an edge, so that only some stretches of it are curb.
fn Ground.curbs_along(self, edge: Segment) -> List<Segment> {
  // Rounding can make an edge seem to cross itself, or another in the same line, anywhere at all.
  across = (edge.to - edge.from).unit().to_right()
  cuts = @regions
    .flat_map(it => it.edges_near(edge.bounds()))
    .filter(it => (it.to - it.from).dot(across).abs() > tie)
    .filter_map(it => edge.crossing(it))
  ends = ([0.0, 1.0] + cuts).sorted().map(share => edge.from.mix(edge.to, share))
  var found = List<Segment>()
  for i in 1..ends.size {
    (from, to) = (ends[i - 1], ends[i])
    if from.distance_to(to) < tie { continue }
    curb = @curb_at(from.mix(to, 0.5), (to - from).unit()) else continue
    is_forward = Point.toward(curb.heading).dot(to - from) > 0.0
    found.push(if is_forward { Segment { from, to } } else { Segment { from: to, to: from } })
  }

  found
}

// A bus that faces along `heading` has this curb on its right, where its door is.
pub data Curb { at: Point, heading: F64 }

pub fn Ground.nearest_curb(self, point: Point, within: F64) -> Curb? {
  var nearest: Curb? = none, distance = within
  for region in @regions {
    if not region.outline.bounds.grown(distance).has(point) { continue }
    for edge in region.outline.edges {
      if edge.distance_to(point) >= distance { continue }
      curb = @curb_at(edge.nearest(point), (edge.to - edge.from).unit()) else continue
      (nearest, distance) = (curb, edge.distance_to(point))
    }
  }

  nearest
}

// An edge is a curb only where it has driveway on just one side.
fn Ground.curb_at(self, at: Point, along: Point) -> Curb? {
  aside = along.to_right() * 0.05
  match (@is_paved_exactly_at(at - aside), @is_paved_exactly_at(at + aside)) {
    (true, false) => Curb { at, heading: along.angle() }
    (false, true) => Curb { at, heading: (-along).angle() }
    else => none
  }
}

pub fn rectangle(surface: Surface, low: Point, high: Point, radius: Radius = 0.0) -> Shape {
  corners = [low, Point(high.x, low.y), high, Point(low.x, high.y)]
  Shape { surface, corners: corners.map(at => Corner { at: on_site(at), radius }) }
}
