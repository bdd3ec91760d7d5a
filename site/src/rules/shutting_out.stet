// Why one bus has to wait outside for another: once parked, it would shut that other out.
// blocks.stet is the same for departures.
import ./distance {
  apart, can_measure, come_close, has_corners_in_reach, is_clear_of, is_close_to, keep_clear,
}
import ./geometry { Outline, Segment, touching }
import ./ground { Spot }
import ./parking { Parked, close_behind, gap_behind, is_behind }
import ./plan { Bus, gate_radius }
import ./sweep { closes_gap_ahead, keeps_gap_ahead, passes_clear, passes_close }
import ./trip { Trip }

// A bus on its way in to its `bay`, with the `entrances` that it starts at.
pub type Arriving { vehicle: read Bus, bay: Outline, trip: read Trip, entrances: List<Spot> }
  claim identical(@bay, @vehicle.outline())

pub fn Arriving.new(vehicle: Bus, trip: Trip, all_entrances: [Spot]) -> Arriving {
  Arriving { vehicle, bay: vehicle.outline(), trip, entrances: entrances_used(trip, all_entrances) }
}

pub fn does_shut_out(parked: Parked, arriving: Arriving, clearance: F64) -> Bool {
  is_in_way_in(parked, arriving, clearance) or parked.is_in_any_gate(arriving.entrances)
}

// A bus may stop a little short of its bay, so bays that touch aren't left to the sweep.
pub fn is_in_way_in(parked: Parked, arriving: Arriving, clearance: F64) -> Bool {
  claim if result {
    bars_way_in(parked.vehicle, arriving.vehicle, arriving.trip, clearance)
  } else {
    leaves_way_in_open(parked.vehicle, arriving.vehicle, arriving.trip, clearance)
  }

  if arriving.bay.comes_within(parked.body, touching) { return true }
  if not arriving.trip.sweep.comes_within(parked.body, clearance) { return false }
  gap = gap_ahead(parked.vehicle, arriving.bay, arriving.trip) else return true
  arriving.trip.sweep.comes_nearer_ahead(parked.body, gap)
}

// How far from `parked` the other stops, if its bay is close behind and neither it nor that bay
// touches `parked`.
fn gap_ahead(parked: Bus, bay: Outline, trip: Trip) -> F64? {
  spec feet = trip.stop().gap_to(parked.outline())
  claim (result is not none)
    == (is_behind(bay, parked)
      and 0.01 <= parked.outline().gap_to(bay) <= 10.0
      and 0.01 <= feet <= 10.0)
  claim if result is some(gap) { identical(gap, feet) }

  if gap_behind(bay, parked) is none { return none }
  gap = trip.stop().gap_to(parked.outline())
  if touching <= gap <= close_behind { gap } else { none }
}

// A way in may start at an entrance's rim, but its bus still has to drive through.
fn entrances_used(trip: Trip, entrances: [Spot]) -> List<Spot> {
  claim identical(result, entrances.filter(entrance => comes_by(trip, entrance)))

  start = trip.track.first() else return []
  entrances.filter(entrance => entrance.distance_to(start) <= gate_radius)
}

// The bays don't touch, and the way in keeps the clearance from the parked bus, or else pulls up
// behind it and is never nearer than where it stops.
pub spec fn leaves_way_in_open(parked: Bus, arriving: Bus, trip: Trip, clearance: F64) -> Bool {
  (body, bay) = (parked.outline(), arriving.outline())
  (if can_measure(bay, body, 0.01) { keep_clear(bay, body, 0.01) })
    and (passes_clear(trip.sweep, body, clearance)
      or (gap_ahead(parked, bay, trip) is some(gap) and keeps_gap_ahead(trip.sweep, body, gap)))
}

// The bays touch, or the way in comes within the clearance, and if it pulls up behind the parked
// bus, nearer than where it stops.
pub spec fn bars_way_in(parked: Bus, arriving: Bus, trip: Trip, clearance: F64) -> Bool {
  (body, bay) = (parked.outline(), arriving.outline())
  (if can_measure(bay, body, 0.01) { come_close(bay, body, 0.01) })
    or (passes_close(trip.sweep, body, clearance)
      and (if gap_ahead(parked, bay, trip) is some(gap) {
        closes_gap_ahead(trip.sweep, body, gap)
      }))
}

spec fn comes_by(trip: Trip, entrance: Spot) -> Bool {
  trip.track.size > 0 and apart(entrance, trip.track[0]) <= 20.0
}

// All of the parked bus is at least 20 ft from each entrance that the way in starts at.
pub spec fn leaves_entrance_open(parked: Bus, trip: Trip, entrances: [Spot]) -> Bool {
  body = parked.outline()
  every entrance in entrances {
    if comes_by(trip, entrance) and has_corners_in_reach(body) {
      is_clear_of(body, Segment { from: entrance, to: entrance }, 20.0)
    }
  }
}

// Some of it is nearer than that to one of them.
pub spec fn stands_in_entrance(parked: Bus, trip: Trip, entrances: [Spot]) -> Bool {
  body = parked.outline()
  any entrance in entrances {
    comes_by(trip, entrance)
      and (if has_corners_in_reach(body) {
        is_close_to(body, Segment { from: entrance, to: entrance }, 20.0)
      })
  }
}
