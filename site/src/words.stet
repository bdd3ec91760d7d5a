// The sentences and figures that the page and the printed sheet share.
import ./rules/blocks { are_too_close }
import ./rules/plan { Plan }
import ./rules/review { Review }
import ./rules/sweep { Danger }
import ./rules/trip { Refusal }

pub fn feet(length: F64) -> Text { "{length.round_to(1)} ft" }

// A limit can't be rounded to the nearest figure, since it might then be untrue.
pub fn clearance(layout: Plan) -> Text { "{layout.clearance} ft" }

// What an order promises. Two buses in one are only closer than the clearance if they're nose to
// tail.
pub fn room_to_pass(layout: Plan) -> Text {
  promise = "Each passes at least {clearance(layout)} from those still parked."
  bodies = layout.buses.map(it => it.outline())
  for i, body in bodies {
    if bodies[..i].any(it => it.comes_within(body, layout.clearance)) {
      return "{promise} If one is parked closer than that behind it, it gets no closer."
    }
  }

  promise
}

pub fn feet_rounded_down(length: F64) -> Text { feet((length * 10.0).floor() / 10.0) }

// Such as "7, 8 and 9".
pub fn bus_names(layout: Plan, positions: [Int]) -> Text {
  names = positions.map(it => "{layout.buses[it].name}")
  last = names.last() else return ""
  if names.size == 1 { last } else { "{names[..names.size - 1].join(", ")} and {last}" }
}

// Such as "bus 7", or "buses 7 and 8".
pub fn buses(layout: Plan, positions: [Int]) -> Text {
  "{if positions.size == 1 { "bus" } else { "buses" }} {bus_names(layout, positions)}"
}

pub fn refused_buses(layout: Plan, findings: Review) -> Text {
  buses(layout, findings.buses_that_are(:refused))
}

pub table refusal(why: Refusal) -> Str {
  :no_path            => "No path yet"
  :too_tight(_)       => "Path turns too tightly"
  :hits_building      => "Path hits a building"
  :misses_exit        => "Path doesn't end at an exit"
  :leaves_driveway(_) => "Path leaves the driveway"
  :near_building      => "Path is closer to a building than the clearance"
  :misses_entrance    => "Way in doesn't start at an entrance"
  :misses_bay         => "Way in doesn't stop square in the bay"
}

pub fn danger(kind: Danger) -> Text {
  match kind {
    :tail_over_sidewalk(depth) => "Tail swings {feet(depth)} over the sidewalk"
    :nose_over_sidewalk(depth) => "Nose swings {feet(depth)} over the sidewalk"
    :body_over_sidewalk => "The body passes over a sidewalk"
    :rear_wheel_off => "A rear wheel leaves the driveway"
    :front_wheel_off => "A front wheel leaves the driveway"
    :curb_between_wheels => "A curb passes between the wheels"
  }
}

pub fn status(layout: Plan, findings: Review, position: Int) -> Text {
  if findings.trips[position].refusal is some(why) { return refusal(why) }
  if findings.blockers[position].is_empty() { return "Free to leave" }
  "Waits for {blockers(layout, findings, position)}"
}

// Such as "7 and 8", or "7, and for 8, which is parked in the exit".
pub fn blockers(layout: Plan, findings: Review, position: Int) -> Text {
  in_exit = findings.in_turn(findings.gate_blockers(position))
  in_way = findings.in_turn(findings.blockers[position]).filter(it => not in_exit.has(it))
  if in_exit.is_empty() { return bus_names(layout, in_way) }
  named = "{bus_names(layout, in_exit)}, which {parked_in_exit(in_exit)}"
  if in_way.is_empty() { named } else { "{bus_names(layout, in_way)}, and for {named}" }
}

fn parked_in_exit(positions: [Int]) -> Text {
  "{if positions.size == 1 { "is" } else { "are" }} parked in the exit"
}

pub fn circle(layout: Plan, findings: Review, members: [Int]) -> Text {
  if members is [one, other]
      and are_too_close(layout.buses[one], layout.buses[other], layout.clearance) {
    return "{bus_names(layout, members)} are parked less than {clearance(layout)} apart."
  }

  (first, rest) = (layout.buses[members[0]].name, members[1..] + [members[0]])
  chain =
    "{first} waits for {rest.map(it => "{layout.buses[it].name}").join(", which waits for ")}."
  var in_exit = List<Int>()
  for i, awaited in rest {
    if findings.gate_blockers(members[i]).has(awaited) { in_exit.push(awaited) }
  }

  if in_exit.is_empty() { return chain }
  noun = if in_exit.size == 1 { "Bus" } else { "Buses" }
  "{chain} {noun} {bus_names(layout, in_exit.sorted())} {parked_in_exit(in_exit)}."
}
