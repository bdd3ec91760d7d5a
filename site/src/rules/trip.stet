// One bus's way out, and whether it's accepted. A way in is a Trip too, and way_in.stet judges
// that.
import ./distance { Share, apart, point_on }
import ./geometry { Outline, Point, Segment }
import ./ground { Ground, Spot }
import ./path { is_track_of }
import ./plan { Bus, gate_radius }
import ./route { Route, can_step, has_front_axle_at }
import ./sweep { Hazard, Sweep, is_sweep_of, passes_clear, passes_close }
import ./bus

// `too_tight` has the place where the bus runs out of steering, and `leaves_driveway` has the
// first where its front axle is off the driveway and away from the exits, or for a way in, the
// entrances. Only a way in can miss an entrance or its bay.
pub type Refusal =
  | no_path
  | too_tight(Point)
  | hits_building
  | misses_exit
  | leaves_driveway(Point)
  | near_building
  | misses_entrance
  | misses_bay

// One bus's way out or in. `track` is the path as it's drawn, and `route` is as much of that as the
// bus can drive. The path is accepted if there's no `refusal`.
pub data Trip {
  track: List<Point>,
  route: Route,
  sweep: Sweep,
  hazards: List<Hazard>,
  refusal: Refusal?,
}

// The bus's body where its route ends.
pub fn Trip.stop(self) -> Outline {
  require @route.poses.size > 0
  claim identical(
    result.corners,
    bus.corners_of(@route.build, @route.poses[@route.poses.size - 1], 0.0),
  )

  Outline(@route.build.body(@route.poses[@route.poses.size - 1]))
}

// The track comes from the bus's waypoints, the poses from the track, and the sweep from the poses.
pub spec fn is_traced_out(parked: Bus, trip: Trip) -> Bool {
  (build, poses) = (parked.build, trip.route.poses)
  is_track_of(build, parked.pose(), parked.waypoints, trip.track)
    and identical(trip.route.build, build)
    and 1 <= poses.size <= trip.track.size
    and identical(poses[0], parked.pose())
    and (every i in 1..poses.size { has_front_axle_at(build, poses[i], trip.track[i]) })
    and is_sweep_of(build, poses, trip.sweep)
}

// The route is the whole of the path, and never backs up, slides or turns tighter than the bus can.
pub spec fn is_drivable(parked: Bus, trip: Trip) -> Bool {
  poses = trip.route.poses
  poses.size == trip.track.size
    and poses.size >= 2
    and (every i in 1..poses.size { can_step(parked.build, poses[i - 1], poses[i]) })
}

// A path is accepted only if nothing's wrong with it, and is refused only for a reason that's true.
pub spec fn is_judged_fairly_out(
  parked: Bus,
  site: Ground,
  exits: [Spot],
  clearance: F64,
  trip: Trip,
) -> Bool {
  reached = trip.route.poses.size
  match trip.refusal {
    none => is_drivable(parked, trip)
      and ends_at_exit(trip.track, exits)
      and (every point in trip.track { not is_astray(point, site, exits) })
      and (every region in site.regions {
        if region.surface == :building {
          passes_clear(trip.sweep, region.outline, 0.01)
            and passes_clear(trip.sweep, region.outline, clearance)
        }
      })
    some(:no_path) => trip.track.size == 1
    some(:too_tight(at)) => {
      wanted = route.follow(parked.build, parked.pose(), trip.track)
      1 <= reached < trip.track.size
        and identical(at, trip.track[reached])
        and not can_step(parked.build, wanted[reached - 1], wanted[reached])
    }
    some(:hits_building) => any region in site.regions {
      region.surface == :building and passes_close(trip.sweep, region.outline, 0.01)
    }
    some(:misses_exit) => not ends_at_exit(trip.track, exits)
    some(:leaves_driveway(_)) => goes_astray(trip.track, site, exits)
    some(:near_building) => any region in site.regions {
      region.surface == :building and passes_close(trip.sweep, region.outline, clearance)
    }
    some(:misses_entrance | :misses_bay) => false
  }
}

spec fn ends_at_exit(track: [Point], exits: [Spot]) -> Bool {
  track.size > 0 and (any exit in exits { apart(exit, track[track.size - 1]) <= 20.0 })
}

pub spec fn goes_astray(track: [Point], site: Ground, gates: [Spot]) -> Bool {
  opaque

  any step, point in track {
    has_point_astray(Segment { from: track[max(step, 1) - 1], to: point }, site, gates)
  }
}

spec fn has_point_astray(line: Segment, site: Ground, gates: [Spot]) -> Bool {
  opaque

  is_astray(line.to, site, gates)
    or (any share: Share { is_astray(point_on(line, share), site, gates) })
}

// A way out depends on its own bus, the ground, the exits and the clearance, and not on the other
// buses.
pub fn way_out_of(parked: Bus, site: Ground, exits: [Spot], clearance: F64) -> Trip {
  claim is_traced_out(parked, result)
  claim is_judged_fairly_out(parked, site, exits, clearance, result)

  track = path.track(parked.build, parked.pose(), parked.waypoints)
  driven = Route.as_far_as_possible(parked.build, route.follow(parked.build, parked.pose(), track))
  swept = Sweep(parked.build, driven.poses)
  refusal: Refusal? = if track.size < 2 {
    :no_path
  } else if driven.poses.size < track.size {
    :too_tight(track[driven.poses.size])
  } else if swept.hits_building(site) {
    :hits_building
  } else if not exits.any(exit => exit.distance_to(track[track.size - 1]) <= gate_radius) {
    :misses_exit
  } else if first_astray(track, site, exits) is some(at) {
    :leaves_driveway(at)
  } else if swept.nears_building(site, clearance) {
    :near_building
  } else {
    none
  }

  Trip { track, route: driven, hazards: swept.hazards(site), sweep: swept, refusal }
}

pub fn first_astray(track: [Point], site: Ground, gates: [Spot]) -> Point? {
  claim if result is none {
    every point in track { not is_astray(point, site, gates) }
  } else {
    goes_astray(track, site, gates)
  }

  for step, point in track {
    rolled = Segment { from: track[max(step, 1) - 1], to: point }
    if astray_in_step(rolled, site, gates) is some(at) { return at }
  }

  none
}

fn astray_in_step(rolled: Segment, site: Ground, gates: [Spot]) -> Point? {
  claim if result is none {
    not is_astray(rolled.to, site, gates)
  } else {
    has_point_astray(rolled, site, gates)
  }

  // Most steps are all on the driveway, and needn't be compared with the gates.
  edges = site.crossings(rolled)
  if edges.is_empty() and site.is_paved(rolled.from) and site.is_paved(rolled.to) { return none }

  cuts = edges + gates.flat_map(it => rolled.rim_crossings(it, gate_radius))
  if rolled.first_stretch(cuts, it => is_astray(it, site, gates)) is some(at) { return at }
  if is_astray(rolled.to, site, gates) { rolled.to } else { none }
}

pub fn is_astray(point: Point, site: Ground, gates: [Spot]) -> Bool {
  claim result
    == (not site.touches_driveway(point) and not (any gate in gates { apart(gate, point) <= 20.0 }))

  not site.touches_driveway(point) and not gates.any(it => it.distance_to(point) <= gate_radius)
}
