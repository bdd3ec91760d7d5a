// One bus's way out, and whether it's accepted.
import ./distance { apart }
import ./geometry { Point }
import ./ground { Ground, Spot }
import ./path { is_track_of }
import ./plan { Bus, exit_radius }
import ./route { Route, can_step, has_front_axle_at }
import ./sweep { Hazard, Sweep, is_sweep_of, passes_clear, passes_close }

// `too_tight` has the place where the bus runs out of steering.
pub type Refusal = no_path | too_tight(Point) | hits_building | misses_exit

// One bus's way out. `track` is the path as it's drawn, and `route` is as much of that as the bus
// can drive. The path is accepted if there's no `refusal`.
pub data Trip {
  track: List<Point>,
  route: Route,
  sweep: Sweep,
  hazards: List<Hazard>,
  refusal: Refusal?,
}

// The track comes from the bus's waypoints, the poses from the track, and the sweep from the poses.
pub spec fn is_traced_from(parked: Bus, trip: Trip) -> Bool {
  (build, poses) = (parked.build, trip.route.poses)
  is_track_of(build, parked.pose(), parked.waypoints, trip.track)
    and identical(trip.route.build, build)
    and 1 <= poses.size <= trip.track.size
    and identical(poses[0], parked.pose())
    and (every i in 1..poses.size { has_front_axle_at(build, poses[i], trip.track[i]) })
    and is_sweep_of(build, poses, trip.sweep)
}

// The route is the whole of the path, and never backs up, slides or turns tighter than the bus can.
pub spec fn is_drivable(parked: Bus, trip: Trip) -> Bool {
  poses = trip.route.poses
  poses.size == trip.track.size
    and poses.size >= 2
    and (every i in 1..poses.size { can_step(parked.build, poses[i - 1], poses[i]) })
}

// A path is accepted only if nothing's wrong with it, and is refused only for a reason that's true.
pub spec fn is_judged_fairly(parked: Bus, site: Ground, exits: [Spot], trip: Trip) -> Bool {
  reached = trip.route.poses.size
  match trip.refusal {
    none => is_drivable(parked, trip)
      and ends_at_exit(trip.track, exits)
      and (every point in trip.track { not is_astray(point, site, exits) })
      and (every region in site.regions {
        if region.surface == :building { passes_clear(trip.sweep, region.outline, 0.01) }
      })
    some(:no_path) => trip.track.size == 1
    some(:too_tight(at)) => {
      wanted = route.follow(parked.build, parked.pose(), trip.track)
      1 <= reached < trip.track.size
        and identical(at, trip.track[reached])
        and not can_step(parked.build, wanted[reached - 1], wanted[reached])
    }
    some(:hits_building) => any region in site.regions {
      region.surface == :building and passes_close(trip.sweep, region.outline, 0.01)
    }
    some(:misses_exit) => not ends_at_exit(trip.track, exits)
  }
}

spec fn ends_at_exit(track: [Point], exits: [Spot]) -> Bool {
  track.size > 0 and (any exit in exits { apart(exit, track[track.size - 1]) <= 20.0 })
}

// It's off the driveway, and more than 20 ft from every exit.
spec fn is_astray(point: Point, site: Ground, exits: [Spot]) -> Bool {
  not site.is_paved(point) and not (any exit in exits { apart(exit, point) <= 20.0 })
}

// A trip depends on its own bus, the ground and the exits, and not on the other buses.
pub fn trip_of(parked: Bus, site: Ground, exits: [Spot]) -> Trip {
  claim is_traced_from(parked, result)
  claim is_judged_fairly(parked, site, exits, result)

  track = path.track(parked.build, parked.pose(), parked.waypoints)
  driven = Route.as_far_as_possible(parked.build, route.follow(parked.build, parked.pose(), track))
  swept = Sweep(parked.build, driven.poses)
  refusal: Refusal? = if track.size < 2 {
    :no_path
  } else if driven.poses.size < track.size {
    :too_tight(track[driven.poses.size])
  } else if swept.hits_building(site) {
    :hits_building
  } else if not exits.any(exit => exit.distance_to(track[track.size - 1]) <= exit_radius) {
    :misses_exit
  } else {
    none
  }

  Trip { track, route: driven, hazards: swept.hazards(site), sweep: swept, refusal }
}
