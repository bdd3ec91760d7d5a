// The handles of whatever is selected.
import icons { Icon }
import ../rules/drags { Handle }
import ../state/document
import ../state/pointer
import ../state/selection
import ../state/tools
import ../words
import ./pins { Pin }
import ./svg

pub view Handles() {
  if selection.chosen_shape is some(position) {
    <path class="frame" d={svg.polygon(document.layout.shapes[position].corners.map(it => it.at))}/>
  }
  for i, handle in pointer.handles key i {
    <Pin at={handle.at}><Knob handle={handle}/></Pin>
  }
  if not pointer.sketch.is_empty() { <path class="sketch" d={svg.line(pointer.sketch)}/> }
}

// The shape that's being drawn, with the length of the edge that the next click would add.
pub view Unfinished() {
  last = tools.corners.last() else return
  aim = tools.aim else last

  <path class="frame unfinished" d={svg.line(tools.corners + [aim])}/>
  for i, corner in tools.corners key i { <Pin at={corner}><circle class="point" r="4.5"/></Pin> }
  if aim != last {
    <Pin at={last.mix(aim, 0.5)}>
      <text class="length" y="-8">{words.feet(last.distance_to(aim))}</text>
    </Pin>
  }
}

view Knob(handle: Handle) {
  match handle.grip {
    :part(part) => <circle class="point" class.chosen={selection.part == part} r="4.5"/>
    :new_corner(_, _) | :new_waypoint(_, _) | :new_way_in_point(_, _) => <circle
      class="spare"
      r="3.5"
    />
    :swivel(_) => <Button icon={icons.rotate_cw} tip="Drag to turn the bay"/>
    :tow(position) => <g transform="rotate({document.layout.buses[position].heading.to_degrees()})">
      <Button icon={icons.arrow_right} tip="Drag to an exit to draw a new path"/>
    </g>
    :lead_in(_) => <Button icon={icons.log_in} tip="Drag to the bay to draw a new way in"/>
  }
}

view Button(icon: icons.Drawing, tip: Str) {
  <g class="knob" data-tip={tip}>
    <circle r="10"/>
    <Icon name={icon} x="-6.5" y="-6.5" width="13" height="13"/>
  </g>
}
