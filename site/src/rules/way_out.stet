// One bus's way out, which the page calls its path, and whether it's accepted.
import ./distance { apart }
import ./geometry { Point }
import ./ground { Ground, Spot }
import ./path { is_track_of }
import ./plan { Bus }
import ./route { can_step, has_front_axle_at }
import ./sweep { is_sweep_of, passes_clear, passes_close }
import ./trip { Trip, goes_astray, is_astray, is_drivable }

// The track comes from the bus's waypoints, the poses from the track, and the sweep from the poses.
pub spec fn is_traced_out(parked: Bus, trip: Trip) -> Bool {
  (build, poses) = (parked.build, trip.route.poses)
  is_track_of(build, parked.pose(), parked.waypoints, trip.track)
    and identical(trip.route.build, build)
    and 1 <= poses.size <= trip.track.size
    and identical(poses[0], parked.pose())
    and (every i in 1..poses.size { has_front_axle_at(build, poses[i], trip.track[i]) })
    and is_sweep_of(build, poses, trip.sweep)
}

// A path is accepted only if nothing's wrong with it, and is refused only for a reason that's true.
pub spec fn is_judged_fairly_out(
  parked: Bus,
  site: Ground,
  exits: [Spot],
  clearance: F64,
  trip: Trip,
) -> Bool {
  reached = trip.route.poses.size
  match trip.refusal {
    none => is_drivable(parked, trip)
      and ends_at_exit(trip.track, exits)
      and (every point in trip.track { not is_astray(point, site, exits) })
      and (every region in site.regions {
        if region.surface == :building {
          passes_clear(trip.sweep, region.outline, 0.01)
            and passes_clear(trip.sweep, region.outline, clearance)
        }
      })
    some(:no_path) => trip.track.size == 1
    some(:too_tight(at)) => {
      wanted = route.follow(parked.build, parked.pose(), trip.track)
      1 <= reached < trip.track.size
        and identical(at, trip.track[reached])
        and not can_step(parked.build, wanted[reached - 1], wanted[reached])
    }
    some(:hits_building) => any region in site.regions {
      region.surface == :building and passes_close(trip.sweep, region.outline, 0.01)
    }
    some(:misses_exit) => not ends_at_exit(trip.track, exits)
    some(:leaves_driveway(_)) => goes_astray(trip.track, site, exits)
    some(:near_building) => any region in site.regions {
      region.surface == :building and passes_close(trip.sweep, region.outline, clearance)
    }
    some(:misses_entrance | :misses_bay) => false
  }
}

spec fn ends_at_exit(track: [Point], exits: [Spot]) -> Bool {
  track.size > 0 and (any exit in exits { apart(exit, track[track.size - 1]) <= 20.0 })
}

// A way out depends on its own bus, the ground, the exits and the clearance, and not on the other
// buses.
pub fn way_out_of(parked: Bus, site: Ground, exits: [Spot], clearance: F64) -> Trip {
  claim is_traced_out(parked, result)
  claim is_judged_fairly_out(parked, site, exits, clearance, result)

  track = path.track(parked.build, parked.pose(), parked.waypoints)
  poses = route.follow(parked.build, parked.pose(), track)
  Trip.judged(:departure, parked.build, track, poses, site, exits, clearance)
}
