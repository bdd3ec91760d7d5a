// When an entry ends, and how it's turned down. The fields that entries are typed in are in
// panel/fields.stet. The browser hands an entry over as its field loses the focus, which isn't
// always the right moment.
import browser
import widgets/toasts

// Field gives its input this class, and the listeners here know a field by nothing else.
pub const field_class: Literal = "entry-field"

// What was typed in a field. `subject` is what it was typed for, such as "Bus 7".
pub data Entry<T> { subject: Text, typed: T }

// The click that ends an entry may also take its panel away, so the reason can't be shown there.
pub fn Entry.turn_down(self, reason: Str) {
  toasts.show("{@subject} wasn't changed. {reason}", kind: :error, duration: 15s)
}

// The control that's being pressed, while a field still has the focus.
var pressed: Element? = none

// The listeners last as long as whatever calls this.
pub fn watch() {
  // A finger moves the focus only after it lifts, by when the map may have taken the field away.
  window.on_pointerdown(
    event => if target(event, "#map") is not none { end_entry() },
    capture: true,
  )

  // An entry can move a control, or cover it with a notice. So it waits until the press is let go,
  // which settles what's clicked. A tap sends these two events as well.
  window.on_mousedown(event => hold_focus(event))
  window.on_mouseup(_ => pass_focus())

  window.on_pagehide(_ => end_entry())
}

fn focused_field() -> Element? { document.query_selector(".{field_class}:focus") }

fn end_entry() { focused_field()?.blur() }

// A field or a select needs no click, since it takes the focus as it's pressed.
fn hold_focus(event: Event) {
  is_held = focused_field() is not none and target(event, ".{field_class}, select") is none
  @pressed = if is_held { target(event, "button, label") } else { none }
  if @pressed is not none { event.prevent_default() }
}

fn pass_focus() {
  control = @pressed.take() else return
  end_entry()
  control.focus(focus_visible: false, prevent_scroll: true)
}

fn target(event: Event, selector: Str) -> Element? {
  event.target?.as<Element>()?.closest(selector)
}
