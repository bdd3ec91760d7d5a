// What Find a path and Find a way in offer. The searches aren't trusted: what they find is reviewed
// like a path that was drawn by hand, and they may miss a way that exists.
import ./approach
import ./geometry { Point, Segment }
import ./ground { Ground, Spot, on_site }
import ./parking { Parked, gap_behind }
import ./path
import ./plan { Bus, Leg, Plan, WayIn, gate_radius }
import ./route { step_length }
import ./search { Course, Obstacle }
import ./search_in { search_way_in }
import ./search_out { search_way_out }
import ./shutting_out { Arriving, does_shut_out }
import ./trip { Trip }
import ./way_in { way_in_of }
import ./way_out { way_out_of }

// Some bays can't be reached without a wheel over the curb, which is only a warning. These are the
// feet that it's allowed, in turn.
const overruns = [1.0, 2.5]

// The last 75 ft of a way in have too little to spare for much smoothing.
const closely_fitted_steps = 50

// It goes round the parked buses, to an exit that none is parked in, if it can. Otherwise the bus
// will have to wait for some.
pub fn find_path(layout: Plan, site: Ground, position: Int) -> List<Spot>? {
  require 0 <= position < layout.buses.size

  // It takes the place of the path that was drawn, so it has to be one that's accepted.
  claim if result is some(waypoints) {
    way_out_of(
      Bus { ..layout.buses[position], waypoints },
      site,
      layout.exits,
      layout.clearance,
    ).refusal is none
  }

  leaving = layout.buses[position]
  for course in courses(layout, site, position, :departure) {
    driven = search_way_out(course) else continue
    waypoints = path.simplify(leaving.build, leaving.pose(), driven).map(on_site)
    if way_out_of(Bus { ..leaving, waypoints }, site, layout.exits, layout.clearance).refusal
        is none {
      return waypoints
    }
  }

  none
}

// If the search gives a way with a warning, or none, the bus drives straight in instead, so long as
// that has no warning and makes no more buses wait.
pub fn find_way_in(layout: Plan, site: Ground, position: Int) -> WayIn? {
  require 0 <= position < layout.buses.size
  claim if result is some(found) {
    way_in_of(
      Bus { ..layout.buses[position], way_in: found },
      site,
      layout.entrances,
      layout.clearance,
    ).refusal is none
  }

  var best = searched_way_in(layout, site, position), most_waiting: Int = layout.buses.size
  if best is some(searched) {
    trip = trip_in(layout, site, position, searched)
    if trip.hazards.is_empty() { return best }
    most_waiting = count_waiting(layout, position, trip)
  }

  for start in straight_starts(layout.buses[position], layout.entrances) {
    straight = WayIn { waypoints: [start], ends_in_bay: true }
    trip = trip_in(layout, site, position, straight)
    if trip.refusal is not none or not trip.hazards.is_empty() { continue }
    waiting = count_waiting(layout, position, trip)
    if waiting <= most_waiting { (best, most_waiting) = (straight, waiting - 1) }
  }

  best
}

fn trip_in(layout: Plan, site: Ground, position: Int, way: WayIn) -> Trip {
  way_in_of(Bus { ..layout.buses[position], way_in: way }, site, layout.entrances, layout.clearance)
}

// How many buses would have to wait outside for one that comes in by this trip.
fn count_waiting(layout: Plan, position: Int, trip: Trip) -> Int {
  arriving = Arriving(layout.buses[position], trip, layout.entrances)
  others = layout.buses[..position] + layout.buses[position + 1..]
  others.count(it => does_shut_out(Parked(it), arriving, layout.clearance))
}

// Some points in an entrance that are straight behind the bay's front axle. Those level with an
// entrance's middle come first. A later start passes less, so it also tries each side of each rim.
fn straight_starts(parked: Bus, entrances: [Spot]) -> List<Spot> {
  (axle, back) = (parked.build.front_axle(parked.pose()), -Point.toward(parked.heading))
  one_foot = Segment { from: axle, to: axle + back }
  rims = entrances.flat_map(it => one_foot.rim_crossings(it, gate_radius))
  middles = entrances.map(it => (it - axle).dot(back))

  // Without the grid, rounding could put a line that just touches an entrance outside it.
  (middles + rims.flat_map(feet => [feet - 0.01, feet + 0.01]) + [step_length])
    .filter(feet => feet > 0.0)
    .map(feet => on_site((axle + back * feet).snapped(1.0 / F64(1 << 30))))
    .filter(start => entrances.any(it => it.distance_to(start) <= gate_radius))
}

fn searched_way_in(layout: Plan, site: Ground, position: Int) -> WayIn? {
  require 0 <= position < layout.buses.size
  claim if result is some(found) { trip_in(layout, site, position, found).refusal is none }

  ranked = courses(layout, site, position, :arrival)
  for course in ranked {
    if way_in_along(layout, site, position, course, 0.0) is some(found) { return found }
  }

  last_resort = ranked[ranked.size - 1]
  for overrun in overruns {
    if way_in_along(layout, site, position, last_resort, overrun) is some(found) { return found }
  }

  none
}

fn way_in_along(layout: Plan, site: Ground, position: Int, course: Course, overrun: F64) -> WayIn? {
  require 0 <= position < layout.buses.size
  claim if result is some(found) { trip_in(layout, site, position, found).refusal is none }

  driven = try search_way_in(course, overrun)
  close_from = max(driven.size - closely_fitted_steps, 0)
  points = approach.simplify(layout.buses[position], driven, close_from: close_from)
  way = WayIn { waypoints: points[..points.size - 1].map(on_site), ends_in_bay: true }
  if trip_in(layout, site, position, way).refusal is none { way } else { none }
}

// The best comes first.
fn courses(layout: Plan, site: Ground, position: Int, leg: Leg) -> List<Course> {
  (own, gates) = (layout.buses[position], layout.gates(leg))
  buildings = site.regions
    .filter(it => it.surface == :building)
    .map(it => Obstacle { outline: it.outline, room: layout.clearance })
  others = layout.buses[..position] + layout.buses[position + 1..]
  parked = others.map(it => Parked(it))
  bodies = parked.map(it => {
    gap = match leg {
      :arrival => gap_behind(own.outline(), it.vehicle)
      :departure => gap_behind(it.body, own)
    }

    Obstacle { outline: it.body, room: min(gap else layout.clearance, layout.clearance) }
  })

  open_gates = gates.filter(gate => not parked.any(it => it.is_in_gate(gate)))

  around = Course { site, build: own.build, bay: own.pose(), gates, obstacles: buildings + bodies }

  var found: List<Course> = [around, Course { ..around, obstacles: buildings, delays: bodies }]
  if 0 < open_gates.size < gates.size { found.insert(0, Course { ..around, gates: open_gates }) }
  found
}
