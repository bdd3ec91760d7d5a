// The rehearsal's controls.
import icons { Icon }
import ../rules/timetable { miles_an_hour, steps_a_second }
import ../state/document
import ../state/rehearsal
import ../state/selection
import ../state/tools

pub view Player() {
  if rehearsal.times is some(times) {
    <Controls steps={times.steps}/>
  } else if document.findings.verdict is :order(turns) and not turns.is_empty() {
    <div class="tray">
      <button
        class="primary"
        on.click={
          tools.pick(:select)
          selection.clear()
          rehearsal.start(turns)
        }
      >
        <Icon name={icons.play}/>
        {if document.leg == :arrival { "Run the arrival" } else { "Run the dismissal" }}
      </button>
    </div>
  }
}

view Controls(steps: Int) {
  <div class="tray player">
    <button
      class="primary icon"
      autofocus
      aria-label={if rehearsal.is_playing { "Pause" } else { "Play" }}
      on.click={rehearsal.play_or_pause()}
    >
      <Icon name={if rehearsal.is_playing { icons.pause } else { icons.play }}/>
    </button>
    <input
      type="range"
      aria-label="Time"
      min="0"
      max={steps}
      value={rehearsal.step.to_int_clamped(0, steps)}
      on.input={rehearsal.seek(value)}
    />
    <span class="clock">
      "{clock(rehearsal.step)} / {clock(F64(steps))}"
      <span class="muted wide-only">" at {miles_an_hour} mph"</span>
    </span>
    <button class="ghost" on.click={rehearsal.stop()}>"Done"</button>
  </div>
}

fn clock(step: F64) -> Text {
  seconds = (step / steps_a_second).round().to_int_clamped()
  "{seconds / 60}:{(seconds % 60).zero_pad(2)}"
}
