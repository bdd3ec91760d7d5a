// What a way out and a way in have in common: each is a Trip, and one chain of refusals judges
// both. way_out.stet and way_in.stet trace them, and claim what each refusal means.
import ./bus { Build, Pose }
import ./distance { Share, apart, point_on }
import ./geometry { Outline, Point, Segment }
import ./ground { Ground, Spot }
import ./hazards { Hazard, hazards_of }
import ./plan { Bus, Leg, gate_radius }
import ./route { Route, can_step }
import ./sweep { Sweep }

// `too_tight` has the place where the bus runs out of steering, and `leaves_driveway` has the
// first where its front axle is off the driveway and away from its leg's gates. Only a way out
// can miss an exit, and only a way in can miss an entrance or its bay.
pub type Refusal =
  | no_path
  | too_tight(Point)
  | hits_building
  | misses_exit
  | leaves_driveway(Point)
  | near_building
  | misses_entrance
  | misses_bay

// One bus's way out or in. `track` is the path as it's drawn, and `route` is as much of that as the
// bus can drive. The path is accepted if there's no `refusal`.
pub data Trip {
  track: List<Point>,
  route: Route,
  sweep: Sweep,
  hazards: List<Hazard>,
  refusal: Refusal?,
} where route.poses.size > 0

// The trip of a bus that would have to take these `poses` to follow the `track`. It's refused for
// the first reason that applies. That a way in misses its bay comes last, and is left to way_in_of.
pub fn Trip.judged(
  leg: Leg,
  build: Build,
  take track: List<Point>,
  poses: [Pose],
  site: Ground,
  gates: [Spot],
  clearance: F64,
) -> Trip {
  driven = Route.as_far_as_possible(build, poses)
  swept = Sweep(build, driven.poses)
  refusal: Refusal? = if track.size < 2 {
    :no_path
  } else if driven.poses.size < track.size {
    :too_tight(track[driven.poses.size])
  } else if swept.hits_building(site) {
    :hits_building
  } else if leg == :departure and not is_at_gate(track[track.size - 1], gates) {
    :misses_exit
  } else if leg == :arrival and not is_at_gate(track[0], gates) {
    :misses_entrance
  } else if first_astray(track, site, gates) is some(at) {
    :leaves_driveway(at)
  } else if swept.nears_building(site, clearance) {
    :near_building
  } else {
    none
  }

  Trip { track, route: driven, hazards: hazards_of(swept, site, leg), sweep: swept, refusal }
}

fn is_at_gate(point: Point, gates: [Spot]) -> Bool {
  gates.any(it => it.distance_to(point) <= gate_radius)
}

// The bus's body where its route ends.
pub fn Trip.stop(self) -> Outline {
  claim identical(
    result.corners,
    bus.corners_of(@route.build, @route.poses[@route.poses.size - 1], 0.0),
  )

  Outline(@route.build.body(@route.poses[@route.poses.size - 1]))
}

// The route is the whole of the path, and never backs up, slides or turns tighter than the bus can.
pub spec fn is_drivable(parked: Bus, trip: Trip) -> Bool {
  poses = trip.route.poses
  poses.size == trip.track.size
    and poses.size >= 2
    and (every i in 1..poses.size { can_step(parked.build, poses[i - 1], poses[i]) })
}

pub spec fn goes_astray(track: [Point], site: Ground, gates: [Spot]) -> Bool {
  opaque

  any step, point in track {
    has_point_astray(Segment { from: track[max(step, 1) - 1], to: point }, site, gates)
  }
}

spec fn has_point_astray(line: Segment, site: Ground, gates: [Spot]) -> Bool {
  opaque

  is_astray(line.to, site, gates)
    or (any share: Share { is_astray(point_on(line, share), site, gates) })
}

pub fn first_astray(track: [Point], site: Ground, gates: [Spot]) -> Point? {
  claim if result is none {
    every point in track { not is_astray(point, site, gates) }
  } else {
    goes_astray(track, site, gates)
  }

  for step, point in track {
    rolled = Segment { from: track[max(step, 1) - 1], to: point }
    if astray_in_step(rolled, site, gates) is some(at) { return at }
  }

  none
}

fn astray_in_step(rolled: Segment, site: Ground, gates: [Spot]) -> Point? {
  claim if result is none {
    not is_astray(rolled.to, site, gates)
  } else {
    has_point_astray(rolled, site, gates)
  }

  // Most steps are all on the driveway, and needn't be compared with the gates.
  edges = site.crossings(rolled)
  if edges.is_empty()
      and site.is_paved_exactly_at(rolled.from)
      and site.is_paved_exactly_at(rolled.to) {
    return none
  }

  cuts = edges + gates.flat_map(it => rolled.rim_crossings(it, gate_radius))
  if rolled.first_stretch(cuts, it => is_astray(it, site, gates)) is some(at) { return at }
  if is_astray(rolled.to, site, gates) { rolled.to } else { none }
}

pub fn is_astray(point: Point, site: Ground, gates: [Spot]) -> Bool {
  claim result
    == (not site.is_paved_for_white_line(point)
      and not (any gate in gates { apart(gate, point) <= 20.0 }))

  not site.is_paved_for_white_line(point) and not is_at_gate(point, gates)
}
