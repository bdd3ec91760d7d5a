// What Find a path and Find a way in offer. The searches aren't trusted: what they find is reviewed
// like a path that was drawn by hand, and they may miss a way that exists.
import ./approach
import ./geometry { Point, Segment }
import ./ground { Ground, Spot, on_site }
import ./parking { Parked, gap_behind }
import ./path
import ./plan { Bus, Leg, Plan, WayIn, gate_radius }
import ./route { step_length }
import ./search { Course, Obstacle }
import ./search_in { search_way_in }
import ./search_out { search_way_out }
import ./shutting_out { Arriving, does_shut_out }
import ./trip { Trip }
import ./way_in { way_in_of }
import ./way_out { way_out_of }

// Some bays can't be reached without a wheel over the curb, which is only a warning. These are the
// feet that it's allowed, in turn.
const overruns = [1.0, 2.5]

// The last 75 ft of a way in have too little to spare for much smoothing.
const closely_fitted_steps = 50

// A straight way in is tried from this many feet to each side of an entrance's rim.
const beside_rim = 0.01

// Without this grid, rounding could put a line that just touches an entrance outside it.
const fine_grid = 1.0 / F64(1 << 30)

// It goes round the parked buses, to an exit that none is parked in, if it can. Otherwise the bus
// will have to wait for some.
pub fn find_path(layout: Plan, site: Ground, position: Int) -> List<Spot>? {
  require 0 <= position < layout.buses.size

  // It takes the place of the path that was drawn, so it has to be one that's accepted.
  claim if result is some(waypoints) {
    way_out_of(
      Bus { ..layout.buses[position], waypoints },
      site,
      layout.exits,
      layout.clearance,
    ).refusal is none
  }

  leaving = layout.buses[position]
  for course in courses(layout, site, position, :departure) {
    driven = search_way_out(course) else continue
    waypoints = path.simplify(leaving.build, leaving.pose(), driven).map(on_site)
    if way_out_of(Bus { ..leaving, waypoints }, site, layout.exits, layout.clearance).refusal
        is none {
      return waypoints
    }
  }

  none
}

// If the search gives a way with a warning, or none, the bus drives straight in instead, so long as
// that has no warning and makes no more buses wait.
pub fn find_way_in(layout: Plan, site: Ground, position: Int) -> WayIn? {
  require 0 <= position < layout.buses.size
  claim if result is some(found) {
    way_in_of(
      Bus { ..layout.buses[position], way_in: found },
      site,
      layout.entrances,
      layout.clearance,
    ).refusal is none
  }

  searched = searched_way_in(layout, site, position)
  if searched is some(it) and it.trip.hazards.is_empty() { return it.way }

  // A tie goes to the first, so the search's way, which has a warning, comes last.
  var offers = straight_ways_in(layout, site, position)
  if take searched is some(it) { offers.push(it) }
  offers.min_by(it => count_waiting(layout, position, it.trip))?.way
}

// A way in that's accepted, and the trip that it makes.
data Offer { way: WayIn, trip: Trip }

spec fn is_accepted(layout: Plan, site: Ground, position: Int, way: WayIn) -> Bool {
  arriving = Bus { ..layout.buses[position], way_in: way }
  way_in_of(arriving, site, layout.entrances, layout.clearance).refusal is none
}

// It's none if this way in is refused.
fn offer_of(layout: Plan, site: Ground, position: Int, way: WayIn) -> Offer? {
  require 0 <= position < layout.buses.size
  claim if result is some(it) { is_accepted(layout, site, position, it.way) }

  arriving = Bus { ..layout.buses[position], way_in: way }
  trip = way_in_of(arriving, site, layout.entrances, layout.clearance)
  if trip.refusal is none { Offer { way, trip } } else { none }
}

// How many buses would have to wait outside for one that comes in by this trip.
fn count_waiting(layout: Plan, position: Int, trip: Trip) -> Int {
  arriving = Arriving(layout.buses[position], trip, layout.entrances)
  others = layout.buses[..position] + layout.buses[position + 1..]
  others.count(it => does_shut_out(Parked(it), arriving, layout.clearance))
}

// The ways in along the bay's own line that have no warning.
fn straight_ways_in(layout: Plan, site: Ground, position: Int) -> List<Offer> {
  require 0 <= position < layout.buses.size
  claim every it in result { is_accepted(layout, site, position, it.way) }

  var found = List<Offer>()
  for start in straight_starts(layout.buses[position], layout.entrances) {
    straight = WayIn { waypoints: [start], ends_in_bay: true }
    offer = offer_of(layout, site, position, straight) else continue
    if offer.trip.hazards.is_empty() { found.push(offer) }
  }

  found
}

// Some points in an entrance that are straight behind the bay's front axle. Those level with an
// entrance's middle come first. A later start passes less, so it also tries each side of each rim.
fn straight_starts(parked: Bus, entrances: [Spot]) -> List<Spot> {
  (axle, back) = (parked.build.front_axle(parked.pose()), -Point.toward(parked.heading))
  one_foot = Segment { from: axle, to: axle + back }
  rims = entrances.flat_map(it => one_foot.rim_crossings(it, gate_radius))
  middles = entrances.map(it => (it - axle).dot(back))
  (middles + rims.flat_map(feet => [feet - beside_rim, feet + beside_rim]) + [step_length])
    .filter(feet => feet > 0.0)
    .map(feet => on_site((axle + back * feet).snapped(fine_grid)))
    .filter(start => entrances.any(it => it.distance_to(start) <= gate_radius))
}

// A wheel only goes over a curb if no course can be driven without that.
fn searched_way_in(layout: Plan, site: Ground, position: Int) -> Offer? {
  require 0 <= position < layout.buses.size
  claim if result is some(it) { is_accepted(layout, site, position, it.way) }

  ranked = courses(layout, site, position, :arrival)
  for course in ranked {
    if way_in_along(layout, site, position, course, 0.0) is some(found) { return found }
  }

  last_resort = ranked[ranked.size - 1]
  for overrun in overruns {
    if way_in_along(layout, site, position, last_resort, overrun) is some(found) { return found }
  }

  none
}

fn way_in_along(layout: Plan, site: Ground, position: Int, course: Course, overrun: F64) -> Offer? {
  require 0 <= position < layout.buses.size
  claim if result is some(it) { is_accepted(layout, site, position, it.way) }

  driven = try search_way_in(course, overrun)
  close_from = max(driven.size - closely_fitted_steps, 0)
  points = approach.simplify(layout.buses[position], driven, close_from: close_from)
  way = WayIn { waypoints: points[..points.size - 1].map(on_site), ends_in_bay: true }
  offer_of(layout, site, position, way)
}

// The best comes first: round the parked buses to a gate that none is in, then round them to any
// gate, and last through as few of them as it can.
fn courses(layout: Plan, site: Ground, position: Int, leg: Leg) -> List<Course> {
  (own, gates) = (layout.buses[position], layout.gates(leg))
  buildings = site.regions
    .filter(it => it.surface == :building)
    .map(it => Obstacle { outline: it.outline, room: layout.clearance })
  others = layout.buses[..position] + layout.buses[position + 1..]
  parked = others.map(it => Parked(it))
  bodies = parked.map(it => {
    gap = match leg {
      :arrival => gap_behind(own.outline(), it.vehicle)
      :departure => gap_behind(it.body, own)
    }

    Obstacle { outline: it.body, room: min(gap else layout.clearance, layout.clearance) }
  })

  open_gates = gates.filter(gate => not parked.any(it => it.is_in_gate(gate)))

  around = Course { site, build: own.build, bay: own.pose(), gates, obstacles: buildings + bodies }

  var found: List<Course> = [around, Course { ..around, obstacles: buildings, delays: bodies }]
  if 0 < open_gates.size < gates.size { found.insert(0, Course { ..around, gates: open_gates }) }
  found
}
