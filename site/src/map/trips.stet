// Departure paths or ways in, and the ground that one bus sweeps.
import ../rules/bus { Pose }
import ../rules/geometry { Point }
import ../rules/ground { Ground }
import ../rules/plan { Leg, Plan }
import ../rules/trip { Trip }
import ../words
import ./labels { Note }
import ./pins { Callouts }
import ./svg

// The body is outlined once in this many steps.
const steps_between_ghosts = 20

pub view Tracks(trips: [Trip]) {
  for i, trip in trips key i {
    <path class="track" class.refused={trip.refusal is not none} d={svg.line(trip.track)}/>
  }
}

// The swept ground is drawn a second time in red, cut to the sidewalks and buildings.
pub view SweptGround(trip: Trip, site: Ground) {
  area = trip.sweep.patches.map(it => svg.polygon(it.corners)).join("")

  <clipPath id="keep-clear">
    for region in site.regions key region.shape {
      if region.surface is :sidewalk | :building { <path d={svg.polygon(region.outline.corners)}/> }
    }
  </clipPath>
  <path class="swept" d={area}/>
  <path class="overhang" d={area} clip-path="url(#keep-clear)"/>
  for step in 0..trip.route.poses.size by steps_between_ghosts {
    <path class="ghost-body" d={svg.polygon(trip.route.build.body(trip.route.poses[step]))}/>
  }
  if trip.refusal == :misses_bay {
    <path class="ghost-body" d={svg.polygon(trip.stop().corners)}/>
  }
}

pub view Traces(trip: Trip) {
  <path class="trace tail" d={lines(trip.sweep.tail)}/>
  <path class="trace rear" d={lines(trip.sweep.rear_wheels)}/>
  if trip.refusal is some(:too_tight(_)) {
    <path class="trace front" d={svg.line(trip.track[..trip.route.poses.size])}/>
    <path class="trace too-tight" d={svg.line(trip.track[trip.route.poses.size - 1..])}/>
  } else {
    <path class="trace front" d={svg.line(trip.track)}/>
  }
}

fn lines(traces: [List<Point>]) -> Text { traces.map(it => svg.line(it)).join("") }

pub view Troubles(trip: Trip, leg: Leg, handles: [Point]) {
  <Callouts notes={notes_on(trip, leg)} handles={handles}/>
}

fn notes_on(trip: Trip, leg: Leg) -> List<Note> {
  warnings = trip.hazards.map(it => Note { at: it.at, text: words.danger(it.danger) })
  match trip.refusal {
    // Such a path has a pile of warnings in the same place, which would bury this mark.
    some(:leaves_driveway(at)) => [
      Note { at, text: "{words.refusal(leg, :leaves_driveway(at))} here" },
    ]
    some(:too_tight(at)) => warnings + [Note { at, text: "Too tight for this bus" }]
    some(:misses_bay) => warnings
      + [Note { at: trip.track[trip.track.size - 1], text: words.refusal(leg, :misses_bay) }]
    else => warnings
  }
}

pub view Halo(layout: Plan, position: Int, is_blocker: Bool = false) {
  parked = layout.buses[position]

  <path
    class="halo"
    class.blocker={is_blocker}
    data-bus={parked.name}
    d={svg.polygon(parked.outline().corners)}
  />
}

// An arrow from each bus in a circle to the one that it waits for.
pub view CircleArrows(layout: Plan, members: [Int]) {
  for i, position in members key i {
    next = members[(i + 1) % members.size]
    <Arrow from={layout.buses[position].middle()} to={layout.buses[next].middle()}/>
  }
}

// It bows to the left, so the two arrows between a pair of buses don't hide each other.
view Arrow(from: Point, to: Point) {
  bend = from.mix(to, 0.5) - (to - from).unit().to_right() * 44.0
  (start, tip) = (from + (bend - from).unit() * 7.0, to + (bend - to).unit() * 7.0)

  <g class="arrow">
    <path d="M{start.x} {start.y}Q{bend.x} {bend.y} {tip.x} {tip.y}"/>
    <path
      d="M-3 -2.2L0 0L-3 2.2"
      transform={svg.posed(Pose { at: tip, heading: (tip - bend).angle() })}
    />
  </g>
}
