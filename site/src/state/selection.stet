// What's selected, and which tab of the side panel is showing.
import ../rules/parts { Part }
import ./document

pub table Tab | label: Str {
  order       | "Order"
  blocking    | "Who blocks whom"
  details     | "Details"
}

// A first visit opens on a bus whose tail swings over the sidewalk.
var picked: Part? = if document.is_first_visit { :bus(2) } else { none }
pub var tab = Tab.order

// Undo or another tab may have taken away what was picked.
pub live part: Part? = if @picked is some(it) and it.is_in(document.layout) { it } else { none }
pub live chosen_bus = @part?.its_bus()
pub live chosen_shape = @part?.its_shape()

pub fn select(chosen: Part?) { @picked = chosen }

pub fn inspect(chosen: Part?) { (@picked, @tab) = (chosen, :details) }

pub fn clear() {
  (@picked, @tab) = (none, if @tab == :details { :order } else { @tab })
}

pub fn show(chosen: Tab) { @tab = chosen }
