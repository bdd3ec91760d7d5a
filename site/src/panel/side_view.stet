// A bus from the side, to scale, with its overhangs and wheelbase marked. The rear bumper is at 0.
import ../rules/bus { Build }
import ../words

pub view SideView(build: Build) {
  (length, rear_axle) = (build.length, build.tail())
  front_axle = rear_axle + build.wheelbase
  cabin = if build.nose < 5.0 { length - 4.5 } else { length }
  frame = max(length + 6.0, 50.0)

  <svg
    class="side-view"
    viewBox="{(length - frame) / 2.0} 0 {frame} 15"
    role="img"
    aria-label="The bus from the side"
  >
    <rect class="body" y="0.3" width={cabin} height="7.9" rx="1.1"/>
    <rect class="body" y="4.4" width={length} height="3.8" rx="0.8"/>
    for i in 0..((cabin - 4.6) / 2.6).to_int_clamped(0, 30) {
      <rect class="glass" x={1.2 + F64(i) * 2.6} y="1.6" width="2.1" height="2.2" rx="0.3"/>
    }
    <path class="rails" d="M0 5H{cabin - 3.6}M0 6.2H{cabin - 3.6}"/>
    <rect class="glass" x={cabin - 3.1} y="1.6" width="2.1" height="6" rx="0.3"/>
    <circle cx={rear_axle} cy="8.2" r="1.25"/>
    <circle cx={front_axle} cy="8.2" r="1.25"/>
    <Dimension from={0.0} to={rear_axle}/>
    <Dimension from={rear_axle} to={front_axle}/>
    <Dimension from={front_axle} to={length}/>
  </svg>
}

view Dimension(from: F64, to: F64) {
  <path class="dimension" d="M{from} 10.6v1.2m0 -0.6H{to}m0 -0.6v1.2"/>
  <text x={(from + to) / 2.0} y="14">{words.feet(to - from)}</text>
}
