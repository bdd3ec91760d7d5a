// One bus's way in, and whether it's accepted.
import ./bus { Build, Pose, corners_of }
import ./distance { apart }
import ./geometry { Point }
import ./ground { Ground, Spot }
import ./path { is_track_from }
import ./plan { Bus }
import ./route { can_step, has_front_axle_at }
import ./sweep { is_sweep_of, passes_clear, passes_close }
import ./trip { Trip, goes_astray, is_astray, is_drivable }

// A corner may stop 6 in from its place. The last digit is for rounding.
pub const bay_tolerance = 0.500001

// It goes from the first waypoint through the rest, and then to the bay if it's meant to.
spec fn is_track_in(parked: Bus, track: [Point]) -> Bool {
  opaque

  axle = Point {
    x: parked.at.x + parked.heading.cos() * parked.build.wheelbase,
    y: parked.at.y + parked.heading.sin() * parked.build.wheelbase,
  }

  drawn: [Point] = parked.way_in.waypoints
  line = if parked.way_in.ends_in_bay or drawn.is_empty() { drawn + [axle] } else { drawn }
  is_track_from(line[0], line[1..], track)
}

// The track comes from the bus's line, the poses from the track, and the sweep from the poses.
pub spec fn is_traced_in(parked: Bus, trip: Trip) -> Bool {
  (build, poses) = (parked.build, trip.route.poses)
  is_track_in(parked, trip.track)
    and identical(trip.route.build, build)
    and 1 <= poses.size <= trip.track.size
    and (every i, pose in poses { has_front_axle_at(build, pose, trip.track[i]) })
    and (if trip.track.size > 1 {
      (from, to) = (trip.track[0], trip.track[1])
      identical(poses[0].heading, (to.y - from.y).atan2(to.x - from.x))
    })
    and is_sweep_of(build, poses, trip.sweep)
}

// A way in is accepted only if nothing's wrong with it, and is refused only for a reason that's
// true.
pub spec fn is_judged_fairly_in(
  parked: Bus,
  site: Ground,
  entrances: [Spot],
  clearance: F64,
  trip: Trip,
) -> Bool {
  reached = trip.route.poses.size
  match trip.refusal {
    none => is_drivable(parked, trip)
      and starts_at_entrance(trip.track, entrances)
      and (every point in trip.track { not is_astray(point, site, entrances) })
      and (every region in site.regions {
        if region.surface == :building {
          passes_clear(trip.sweep, region.outline, 0.01)
            and passes_clear(trip.sweep, region.outline, clearance)
        }
      })
      and ends_in_its_bay(parked, trip)
    some(:no_path) => trip.track.size == 1
    some(:too_tight(at)) => 1 <= reached < trip.track.size
      and identical(at, trip.track[reached])
      and {
        wanted = route.follow(parked.build, trip.route.poses[0], trip.track)
        not can_step(parked.build, wanted[reached - 1], wanted[reached])
      }
    some(:hits_building) => any region in site.regions {
      region.surface == :building and passes_close(trip.sweep, region.outline, 0.01)
    }
    some(:misses_entrance) => not starts_at_entrance(trip.track, entrances)
    some(:leaves_driveway(_)) => goes_astray(trip.track, site, entrances)
    some(:near_building) => any region in site.regions {
      region.surface == :building and passes_close(trip.sweep, region.outline, clearance)
    }
    some(:misses_bay) => not ends_in_its_bay(parked, trip)
    some(:misses_exit) => false
  }
}

spec fn starts_at_entrance(track: [Point], entrances: [Spot]) -> Bool {
  track.size > 0 and (any entrance in entrances { apart(entrance, track[0]) <= 20.0 })
}

pub spec fn ends_in_its_bay(parked: Bus, trip: Trip) -> Bool {
  poses = trip.route.poses
  poses.size > 0 and is_square(parked.build, poses[poses.size - 1], parked.pose(), 0.500001)
}

// Each corner of a bus that stands at `stop` is `within` so many feet of that corner of its bay.
spec fn is_square(build: Build, stop: Pose, bay: Pose, within: F64) -> Bool {
  opaque

  (body, paint) = (corners_of(build, stop, 0.0), corners_of(build, bay, 0.0))
  every i in 0..4 { apart(body[i], paint[i]) <= within }
}

// Like a way out, it doesn't depend on the other buses.
pub fn way_in_of(parked: Bus, site: Ground, entrances: [Spot], clearance: F64) -> Trip {
  claim is_traced_in(parked, result)
  claim is_judged_fairly_in(parked, site, entrances, clearance, result)

  track = track_in(parked)
  poses = drive(parked, track)
  var found = Trip.judged(:arrival, parked.build, track, poses, site, entrances, clearance)
  stop = found.route.poses[found.route.poses.size - 1]
  if found.refusal is none and not stops_square(parked.build, stop, parked.pose(), bay_tolerance) {
    found.refusal = :misses_bay
  }

  found
}

pub fn track_in(parked: Bus) -> List<Point> {
  claim result.size > 0 and is_track_in(parked, result)

  line = parked.line_in()
  path.track_from(line[0], line[1..])
}

// The bus starts out facing along the track's first step.
pub fn drive(parked: Bus, track: [Point]) -> List<Pose> {
  require track.size > 0

  heading = if track.size > 1 { (track[1] - track[0]).angle() } else { parked.heading }
  route.follow(parked.build, pose_behind(parked.build, track[0], heading), track)
}

pub fn pose_behind(build: Build, axle: Point, heading: F64) -> Pose {
  Pose { at: axle - Point.toward(heading) * build.wheelbase, heading }
}

pub fn stops_square(build: Build, stop: Pose, bay: Pose, within: F64) -> Bool {
  claim result == is_square(build, stop, bay, within)

  (body, paint) = (build.body(stop), build.body(bay))
  for i in 0..4 {
    if not (body[i].distance_to(paint[i]) <= within) { return false }
  }

  true
}
