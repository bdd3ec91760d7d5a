// Why one bus has to wait outside for another: once `parked`, it would shut that other out. `body`
// is its outline there, and `bay` and `trip` are the other's bay and way in.
import ./blocks { close_behind, gap_behind, is_behind, touching }
import ./distance {
  apart, can_measure, come_close, has_corners_in_reach, is_clear_of, is_close_to, keep_clear,
}
import ./geometry { Outline, Segment }
import ./ground { Spot }
import ./plan { Bus, gate_radius }
import ./sweep { closes_gap_ahead, keeps_gap_ahead, passes_clear, passes_close }
import ./trip { Trip }

// A bus may stop a little short of its bay, so bays that touch aren't left to the sweep.
pub fn is_in_way_in(parked: Bus, body: Outline, bay: Outline, trip: Trip, clearance: F64) -> Bool {
  claim if result {
    bars_way_in(parked, body, bay, trip, clearance)
  } else {
    leaves_way_in_open(parked, body, bay, trip, clearance)
  }

  if bay.comes_within(body, touching) { return true }
  if not trip.sweep.comes_within(body, clearance) { return false }
  gap = gap_ahead(parked, bay, trip) else return true
  trip.sweep.comes_nearer_ahead(body, gap)
}

// How far from `parked` the other stops, if its bay is close behind and neither it nor that bay
// touches `parked`.
fn gap_ahead(parked: Bus, bay: Outline, trip: Trip) -> F64? {
  spec feet = trip.stop().gap_to(parked.outline())
  claim (result is not none)
    == (is_behind(bay, parked)
      and 0.01 <= parked.outline().gap_to(bay) <= 10.0
      and 0.01 <= feet <= 10.0)
  claim if result is some(gap) { identical(gap, feet) }

  if gap_behind(bay, parked) is none { return none }
  gap = trip.stop().gap_to(parked.outline())
  if touching <= gap <= close_behind { gap } else { none }
}

// A way in may start at an entrance's rim, but its bus still has to drive through.
pub fn entrances_used(trip: Trip, entrances: [Spot]) -> List<Spot> {
  claim identical(result, entrances.filter(entrance => comes_by(trip, entrance)))

  start = trip.track.first() else return []
  entrances.filter(entrance => entrance.distance_to(start) <= gate_radius)
}

// The bays don't touch, and the way in keeps the clearance from the parked bus, or else pulls up
// behind it and is never nearer than where it stops.
pub spec fn leaves_way_in_open(
  parked: Bus,
  body: Outline,
  bay: Outline,
  trip: Trip,
  clearance: F64,
) -> Bool {
  (if can_measure(bay, body, 0.01) { keep_clear(bay, body, 0.01) })
    and (passes_clear(trip.sweep, body, clearance)
      or (gap_ahead(parked, bay, trip) is some(gap) and keeps_gap_ahead(trip.sweep, body, gap)))
}

// The bays touch, or the way in comes within the clearance, and if it pulls up behind the parked
// bus, nearer than where it stops.
pub spec fn bars_way_in(
  parked: Bus,
  body: Outline,
  bay: Outline,
  trip: Trip,
  clearance: F64,
) -> Bool {
  (if can_measure(bay, body, 0.01) { come_close(bay, body, 0.01) })
    or (passes_close(trip.sweep, body, clearance)
      and (if gap_ahead(parked, bay, trip) is some(gap) {
        closes_gap_ahead(trip.sweep, body, gap)
      }))
}

spec fn comes_by(trip: Trip, entrance: Spot) -> Bool {
  trip.track.size > 0 and apart(entrance, trip.track[0]) <= 20.0
}

// All of the parked bus is at least 20 ft from each entrance that the way in starts at.
pub spec fn leaves_entrance_open(body: Outline, trip: Trip, entrances: [Spot]) -> Bool {
  every entrance in entrances {
    if comes_by(trip, entrance) and has_corners_in_reach(body) {
      is_clear_of(body, Segment { from: entrance, to: entrance }, 20.0)
    }
  }
}

// Some of it is nearer than that to one of them.
pub spec fn stands_in_entrance(body: Outline, trip: Trip, entrances: [Spot]) -> Bool {
  any entrance in entrances {
    comes_by(trip, entrance)
      and (if has_corners_in_reach(body) {
        is_close_to(body, Segment { from: entrance, to: entrance }, 20.0)
      })
  }
}
