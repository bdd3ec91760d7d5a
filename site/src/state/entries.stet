// When an entry ends. The browser hands one over as its field loses the focus, which isn't always
// the right moment.
import browser

// The listeners last as long as whatever calls this.
pub fn watch() {
  // A finger moves the focus only after it has lifted, by when the map may have taken the field
  // away.
  window.on_pointerdown(
    event => if pressed(event, "#map") is not none { end_entry() },
    capture: true,
  )
  window.on_pagehide(_ => end_entry())
}

fn end_entry() { document.query_selector("aside input:focus")?.blur() }

fn pressed(event: Event, selector: Str) -> Element? {
  event.target?.as<Element>()?.closest(selector)
}
