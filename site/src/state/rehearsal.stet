// Playing departures or arrivals on the map.
import ../rules/timetable { Timetable, Whereabouts, steps_a_second }
import ./document

pub var times: Timetable? = none
pub var step = 0.0
pub var is_playing = false

pub fn start(turns: [Int]) {
  @times = Timetable.of(document.findings, turns, document.layout.clearance)
  (@step, @is_playing) = (0.0, true)
}

pub fn stop() { (@times, @is_playing) = (none, false) }

pub fn play_or_pause() {
  if @step >= last_step() { @step = 0.0 }
  @is_playing = not @is_playing
}

pub fn seek(to: Int) { (@step, @is_playing) = (F64(to), false) }

fn last_step() -> F64 { F64(@times?.steps else 0) }

pub fn whereabouts(position: Int) -> Whereabouts {
  running = @times else return :parked
  trip = document.findings.trips[position]
  place = running.whereabouts(position, trip.route.poses, @step)

  // A way in that's refused may never reach the bay.
  if running.leg == :arrival
      and place == :parked
      and trip.refusal is not none
      and running.drives.any(it => it.bus == position) {
    return :driving(trip.route.poses[trip.route.poses.size - 1])
  }

  place
}

// A whole dismissal is shown much faster than life, and a single bus slowly enough to watch its
// tail.
task advance {
  run while @is_playing

  var last_frame = await Window.next_frame()
  while @step < last_step() {
    now = await Window.next_frame()
    speed = if @times?.drives.size == 1 { 3.0 } else { 8.0 }
    seconds = min(now - last_frame, 250.0) / 1000.0 * speed
    (@step, last_frame) = (min(@step + seconds * steps_a_second, last_step()), now)
  }

  @is_playing = false
}

// A timetable is only good for the plan, and the half of the day, that it was made from.
task stop_at_any_change {
  restart on document.layout, document.leg

  stop()
}
