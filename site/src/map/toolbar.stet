// The tools, and a line that says what to do with the one in hand.
import icons { Icon }
import ../icon_button { IconButton }
import ../state/camera
import ../state/document
import ../state/rehearsal
import ../state/selection
import ../state/tools { Tool }

table icon_for(tool: Tool) -> icons.Drawing {
  :select   => icons.mouse_pointer_2
  :driveway => icons.pentagon
  :sidewalk => icons.footprints
  :lawn     => icons.trees
  :building => icons.school
  :entrance => icons.log_in
  :exit     => icons.log_out
  :bus      => icons.bus
  :path     => icons.spline
}

pub view Toolbar() {
  <div class="tray tools" role="group" aria-label="Tools">
    for tool in Tool.all {
      <button class="ghost" aria-pressed={tools.tool == tool} on.click={tools.pick(tool)}>
        <Icon name={icon_for(tool)}/>{tool.label}
      </button>
    }
  </div>
  <p class="hint">
    {hint()}
    if tools.corners.size >= 3 {
      <button class="small primary" on.click={tools.finish_shape()}>"Finish"</button>
    }
  </p>
}

fn hint() -> Str {
  if rehearsal.times is not none { return "Drag the slider to look at any moment." }
  match tools.tool {
    :select if document.layout.shapes.is_empty() =>
      "Start with the Driveway tool. Its edges are the curbs."
    :select if selection.chosen_bus is not none and document.leg == :arrival =>
      "Drag the arrow at an entrance to the bus's bay, or drag the white line to bend its way in."
    :select if selection.chosen_bus is not none =>
      "Drag the arrow at the bus's nose to an exit, or drag the white line to bend its path."
    :select if selection.chosen_shape is not none => "Drag the shape or its corners."
    :select => "Click a bus to see what it sweeps, or drag it to move its bay."
    :entrance => "Click where the buses come onto the driveway."
    :exit => "Click where the buses leave the driveway."
    :bus => "Click to place a bus. Near a curb, it pulls up with its door to the curb."
    :path if document.leg == :arrival =>
      "Drag from an entrance to a bay. The bus follows as closely as its steering allows."
    :path => "Drag from a bus to an exit. It follows as closely as its steering allows."
    _ if tools.corners.is_empty() => "Click each corner in turn, or drag out a rectangle."
    else => "Click the next corner, or the first one to finish."
  }
}

pub view ZoomButtons() {
  <div class="tray" role="group" aria-label="Zoom">
    <IconButton label="Zoom out" icon={icons.minus} on.click={camera.zoom(1.0 / 1.5)}/>
    <IconButton label="Zoom in" icon={icons.plus} on.click={camera.zoom(1.5)}/>
    <IconButton label="Show the whole site" icon={icons.maximize} on.click={camera.show_all()}/>
  </div>
}
