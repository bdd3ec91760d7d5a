// What's selected, and which tab of the side panel is showing.
import ../rules/parts { Part }
import ./document

pub table Tab | label: Str {
  order       | "Order"
  blocking    | "Who blocks whom"
  details     | "Details"
}

// A first visit opens on a bus whose tail swings over the sidewalk.
pub var part: Part? = if document.is_first_visit { :bus(2) } else { none }
pub var tab = Tab.order

pub live chosen_bus = @part?.its_bus()
pub live chosen_shape = @part?.its_shape()

pub fn select(chosen: Part?) { @part = chosen }

pub fn inspect(chosen: Part) { (@part, @tab) = (chosen, :details) }

pub fn clear() {
  (@part, @tab) = (none, if @tab == :details { :order } else { @tab })
}

pub fn show(chosen: Tab) { @tab = chosen }
