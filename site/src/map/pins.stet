// Things that keep their size on the screen as the map zooms.
import ../rules/geometry { Bounds, Point }
import ../state/camera
import ./labels { Note }
import ./svg

// Its children are drawn in pixels.
pub view Pin(at: Point, children: view()) {
  <g transform="{svg.moved_to(at)} scale({camera.pixel})">children()</g>
}

// Labels on stalks, which keep clear of each other and of the `handles`. All the places are in
// feet.
pub view Callouts(notes: [Note], handles: [Point]) {
  shown = notes.filter(it => camera.shown.has(it.at))
  edge = Point(6.0, camera.room_for_controls / 2.0)
  boxes = labels.lay_out(
    shown.map(it => Note { ..it, at: on_screen(it.at) }),
    handles.map(it => on_screen(it)),
    Bounds { low: edge, high: on_screen(camera.shown.high) - edge },
  )

  // The stalks go first, so that none is drawn across a label.
  for i, note in shown key i {
    <Pin at={note.at}>
      rise = boxes[i].center().y - on_screen(note.at).y
      <g class="stalk"><path d="M0 {7.0 * rise.sign()}V{rise}"/><circle r="7"/></g>
    </Pin>
  }
  for i, note in shown key i {
    <Pin at={note.at}>
      <Label
        text={note.text}
        middle={boxes[i].center() - on_screen(note.at)}
        size={boxes[i].size()}
      />
    </Pin>
  }
}

fn on_screen(point: Point) -> Point { (point - camera.shown.low) / camera.pixel }

view Label(text: Str, middle: Point, size: Point) {
  corner = middle - size / 2.0

  <g class="callout">
    <rect x={corner.x} y={corner.y} width={size.x} height={size.y} rx="6"/>
    <text x={middle.x} y={middle.y} textLength={size.x - 18.0} lengthAdjust="spacingAndGlyphs">
      {text}
    </text>
  </g>
}
