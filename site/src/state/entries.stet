// When an entry ends. The browser hands one over as its field loses the focus, which isn't always
// the right moment.
import browser

const text_fields = "aside input:not([type])"

// The control that's being pressed, while a field still has the focus.
var pressed: Element? = none

// The listeners last as long as whatever calls this.
pub fn watch() {
  // A finger moves the focus only after it lifts, by when the map may have taken the field away.
  window.on_pointerdown(
    event => if target(event, "#map") is not none { end_entry() },
    capture: true,
  )

  // An entry can move a control, or cover it with a notice. So it waits until the press is let go,
  // which settles what's clicked. A tap sends these two events as well.
  window.on_mousedown(event => hold_focus(event))
  window.on_mouseup(_ => pass_focus())

  window.on_pagehide(_ => end_entry())
}

fn focused_field() -> Element? { document.query_selector("{text_fields}:focus") }

fn end_entry() { focused_field()?.blur() }

// A field or a select needs no click, since it takes the focus as it's pressed.
fn hold_focus(event: Event) {
  is_held = focused_field() is not none and target(event, "{text_fields}, select") is none
  @pressed = if is_held { target(event, "button, label") } else { none }
  if @pressed is not none { event.prevent_default() }
}

fn pass_focus() {
  control = @pressed.take() else return
  end_entry()
  control.focus(focus_visible: false, prevent_scroll: true)
}

fn target(event: Event, selector: Str) -> Element? {
  event.target?.as<Element>()?.closest(selector)
}
