// The sentences and figures that the page and the printed sheet share.
import ./rules/hazards { Danger }
import ./rules/parking { are_too_close }
import ./rules/plan { Bus, Leg, Plan }
import ./rules/review { Review }
import ./rules/trip { Refusal }

pub fn feet(length: F64) -> Text { "{length.round_to(1)} ft" }

// A limit can't be rounded to the nearest figure, since it might then be untrue.
pub fn clearance(layout: Plan) -> Text { "{layout.clearance} ft" }

// What an order promises. Two buses in one are only closer than the clearance if they're nose to
// tail.
pub fn room_to_pass(layout: Plan) -> Text {
  promise = "Each passes at least {clearance(layout)} from those still parked."
  bodies = layout.buses.map(it => it.outline())
  for i, body in bodies {
    if bodies[..i].any(it => it.comes_within(body, layout.clearance)) {
      return "{promise} If one is parked closer than that behind it, it gets no closer."
    }
  }

  promise
}

// The same for an arrival order. There it's where a bus stops that counts, and not its bay.
pub fn room_to_pull_in(layout: Plan, arrivals: Review) -> Text {
  promise = "Each passes at least {clearance(layout)} from those already parked."
  bays = layout.buses.map(it => it.outline())
  for arriving, trip in arrivals.trips {
    stop = trip.stop()
    for other, bay in bays {
      if other != arriving
          and stop.comes_within(bay, layout.clearance)
          and not arrivals.blockers[other].has(arriving) {
        return "{promise} If it pulls up closer than that behind one, it's never nearer than where it stops."
      }
    }
  }

  promise
}

pub fn feet_rounded_down(length: F64) -> Text { feet((length * 10.0).floor() / 10.0) }

// Such as "7, 8 and 9".
pub fn bus_names(layout: Plan, positions: [Int]) -> Text {
  names = positions.map(it => "{layout.buses[it].name}")
  last = names.last() else return ""
  if names.size == 1 { last } else { "{names[..names.size - 1].join(", ")} and {last}" }
}

// Such as "bus 7", or "buses 7 and 8".
pub fn buses(layout: Plan, positions: [Int]) -> Text {
  "{if positions.size == 1 { "bus" } else { "buses" }} {bus_names(layout, positions)}"
}

pub table path(leg: Leg) -> Str {
  :arrival   => "way in"
  :departure => "path"
}

// Such as "no accepted path for bus 7".
pub fn missing_paths(layout: Plan, findings: Review) -> Text {
  "no accepted {path(findings.leg)} for {buses(layout, findings.buses_that_are(:refused))}"
}

// It's none if they can.
pub fn why_not_all_in(layout: Plan, arrivals: Review) -> Text? {
  match arrivals.verdict {
    :order(_) => none
    :circles(_) => "Buses {bus_names(layout, arrivals.buses_that_are(:in_circle))} wait for one another to arrive."
    :unfinished => "There's {missing_paths(layout, arrivals)}."
  }
}

pub fn refusal(leg: Leg, why: Refusal) -> Text {
  subject = if leg == :arrival { "Way in" } else { "Path" }
  match why {
    :no_path => "No {path(leg)} yet"
    :too_tight(_) => "{subject} turns too tightly"
    :hits_building => "{subject} hits a building"
    :misses_exit => "{subject} doesn't end at an exit"
    :misses_entrance => "{subject} doesn't start at an entrance"
    :leaves_driveway(_) => "{subject} leaves the driveway"
    :near_building => "{subject} is closer to a building than the clearance"
    :misses_bay => "Bus stops more than 6 in out of its bay"
  }
}

pub fn danger(kind: Danger) -> Text {
  match kind {
    :tail_over_sidewalk(depth) => "Tail swings {feet(depth)} over the sidewalk"
    :nose_over_sidewalk(depth) => "Nose swings {feet(depth)} over the sidewalk"
    :body_over_sidewalk => "The body passes over a sidewalk"
    :rear_wheel_off => "A rear wheel leaves the driveway"
    :front_wheel_off => "A front wheel leaves the driveway"
    :curb_between_wheels => "A curb passes between the wheels"
  }
}

// It's said beside a ticked bus, but only of its departure.
pub fn long_route(parked: Bus, leg: Leg) -> Text? {
  if parked.leaves_first and leg == :departure { "Long route" } else { none }
}

pub fn status(layout: Plan, findings: Review, position: Int) -> Text {
  if findings.trips[position].refusal is some(why) { return refusal(findings.leg, why) }
  if findings.blockers[position].is_empty() {
    return if findings.leg == :arrival { "Any time" } else { "Free to leave" }
  }

  "Waits for {blockers(layout, findings, position)}"
}

// Such as "7 and 8", or "7, and for 8, which is parked in the exit".
pub fn blockers(layout: Plan, findings: Review, position: Int) -> Text {
  at_gate = findings.in_turn(findings.gate_blockers(position))
  in_way = findings.in_turn(findings.blockers[position]).filter(it => not at_gate.has(it))
  if at_gate.is_empty() { return bus_names(layout, in_way) }
  named = match findings.leg {
    :arrival => "{bus_names(layout, at_gate)} because it would be parked in the entrance"
    :departure => "{bus_names(layout, at_gate)}, which {parked_in_exit(at_gate)}"
  }

  if in_way.is_empty() { named } else { "{bus_names(layout, in_way)}, and for {named}" }
}

fn parked_in_exit(positions: [Int]) -> Text {
  "{if positions.size == 1 { "is" } else { "are" }} parked in the exit"
}

pub fn circle(layout: Plan, findings: Review, members: [Int]) -> Text {
  if members is [one, other]
      and are_too_close(layout.buses[one], layout.buses[other], layout.clearance) {
    return "{bus_names(layout, members)} are parked less than {clearance(layout)} apart."
  }

  (first, rest) = (layout.buses[members[0]].name, members[1..] + [members[0]])
  chain =
    "{first} waits for {rest.map(it => "{layout.buses[it].name}").join(", which waits for ")}."
  is_arrival = findings.leg == :arrival
  var in_gate = List<Int>()
  for i, awaited in rest {
    if findings.gate_blockers(members[i]).has(awaited) {
      in_gate.push(if is_arrival { members[i] } else { awaited })
    }
  }

  if in_gate.is_empty() { return chain }
  noun = if in_gate.size == 1 { "Bus" } else { "Buses" }
  place: Text = if is_arrival { "would be parked in the entrance" } else { parked_in_exit(in_gate) }
  "{chain} {noun} {bus_names(layout, in_gate.sorted())} {place}."
}
