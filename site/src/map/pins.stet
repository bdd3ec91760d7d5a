// Things that keep their size on the screen as the map zooms.
import ../rules/geometry { Point }
import ../state/camera
import ./svg

// Its children are drawn in pixels.
pub view Pin(at: Point, children: view()) {
  <g transform="{svg.moved_to(at)} scale({camera.pixel})">children()</g>
}

// A label on a stalk. It slides sideways to stay on the screen, and `level` lifts it clear of
// others.
pub view Callout(at: Point, text: Str, level: Int = 0) {
  if not camera.shown.has(at) { return }

  half = F64(text.char_count()) * 3.1 + 10.0
  (left, right) =
    ((camera.shown.low.x - at.x) / camera.pixel, (camera.shown.high.x - at.x) / camera.pixel)
  x = max(left + half + 6.0, min(0.0, right - half - 6.0))
  y = -32.0 - F64(level) * 26.0

  <Pin at={at}>
    <g class="callout">
      <path d="M0 -7V{y}"/>
      <circle r="7"/>
      <rect x={x - half} y={y - 11.0} width={half * 2.0} height="22" rx="6"/>
      <text x={x} y={y} textLength={half * 2.0 - 18.0} lengthAdjust="spacingAndGlyphs">{text}</text>
    </g>
  </Pin>
}
