// What's selected, and which tab of the side panel is showing.
import ../rules/parts { Part }
import ../rules/plan { Leg }
import ./document

pub table Tab | label: Str {
  order       | "Order"
  blocking    | "Who blocks whom"
  details     | "Details"
}

// A first visit opens on a bus whose tail swings over the sidewalk.
var picked: Part? = if document.is_first_visit { :bus(2) } else { none }
var changes_when_picked = 0
pub var tab = Tab.order

// Another tab may have put something else in the position that was picked.
live current: Part? = if @changes_when_picked == document.outside_changes { @picked } else { none }

// Undo may have taken it away.
pub live part: Part? = if @current is some(it) and it.is_in(document.layout) { it } else { none }
pub live chosen_bus = @part?.its_bus()
pub live chosen_shape = @part?.its_shape()

pub fn select(chosen: Part?) {
  (@picked, @changes_when_picked) = (chosen, document.outside_changes)
}

pub fn inspect(chosen: Part?) {
  select(chosen)
  @tab = :details
}

pub fn clear() {
  (@picked, @tab) = (none, if @tab == :details { :order } else { @tab })
}

pub fn show(chosen: Tab) { @tab = chosen }

// A point of one path can't stay selected while the other is shown.
pub fn show_leg(chosen: Leg) {
  if @chosen_bus is some(position) { select(:bus(position)) }
  document.show(chosen)
}
