// A rehearsal of the dismissal or the arrival. Every bus drives at one speed, so time is counted in
// steps.
import ./bus { Pose }
import ./plan { Leg }
import ./review { Review }
import ./route { step_length }
import ./trip { Trip }

pub const miles_an_hour = 5.0
pub const steps_a_second = miles_an_hour * 5280.0 / 3600.0 / step_length

// Each bus starts at least this long after the one before it, which is about three seconds.
const least_gap = 15

// One bus's turn to leave or to come in, which begins at the step `start`.
pub data Drive { bus: Int, start: Int }

pub data Timetable { leg: Leg, drives: List<Drive>, steps: Int }

// Each bus sets off in its turn, as soon as it can do so without meeting one that's on its way.
pub fn Timetable.of(findings: Review, turns: [Int], clearance: F64) -> Timetable {
  claim result.drives.map(it => it.bus) == turns

  // Three seconds at 5 mph is 22 ft, or 14.7 steps.
  claim every turn in 1..turns.size {
    result.drives[turn].start - result.drives[turn - 1].start >= 15
  }

  var drives = List<Drive>(), steps = 0
  for position in turns {
    trip = findings.trips[position]
    var start = drives.last().map(it => it.start + least_gap) else 0
    while drives.any(it => {
      first = findings.trips[it.bus]
      would_meet(first, trip, start - it.start, clearance)
        or (findings.leg == :arrival
          and would_park_too_soon(first, trip, start - it.start, clearance))
    }) {
      start += 3
    }

    drives.push(Drive { bus: position, start })
    steps = max(steps, start + trip.route.poses.size - 1)
  }

  Timetable { leg: findings.leg, drives, steps }
}

fn would_meet(first: Trip, second: Trip, head_start: Int, clearance: F64) -> Bool {
  for step, patch in second.sweep.patches {
    ahead = first.sweep.patches.get(step + head_start) else break
    if patch.comes_within(ahead, clearance) { return true }
  }

  false
}

// A bus with a short way in could otherwise be parked across that of one that set off before it.
fn would_park_too_soon(first: Trip, second: Trip, head_start: Int, clearance: F64) -> Bool {
  stop = second.stop()
  passed = min(head_start + second.route.poses.size, first.sweep.patches.size)
  first.sweep.patches[passed..].any(it => it.comes_within(stop, clearance))
}

// A bus that hasn't arrived yet is `gone` too.
pub type Whereabouts = parked | driving(Pose) | gone

pub fn Timetable.whereabouts(self, position: Int, poses: [Pose], step: F64) -> Whereabouts {
  drive = @drives.first_where(it => it.bus == position) else return :parked
  driven = step - F64(drive.start)
  if @leg == :departure and driven <= 0.0 { return :parked }
  if driven < 0.0 { return :gone }
  passed = driven.floor().to_int_clamped(0, poses.size)
  if passed + 1 >= poses.size {
    return if @leg == :arrival { :parked } else { :gone }
  }

  :driving(poses[passed].mix(poses[passed + 1], driven - F64(passed)))
}
