// A bus, seen from above.
import math
import ../rules/bus { Build, Pose }
import ../rules/plan { Bus }
import ../rules/review { Review }
import ./svg

pub view BusPicture(vehicle: Bus, pose: Pose) {
  build = vehicle.build
  upright = if pose.heading.cos() < -0.01 { pose.heading - math.pi } else { pose.heading }
  roof = Pose { at: pose.ahead(build.length * 0.55 - build.tail()), heading: upright }
  size = min(5.8, build.length * 0.6 / F64(vehicle.name.char_count()))

  <g class="bus" data-bus={vehicle.name}>
    <g transform={svg.posed(pose)}><Body build={build}/></g>
    <text transform={svg.posed(roof)} font-size={size}>{vehicle.name}</text>
  </g>
}

// The rear axle is at the origin, and the bus faces along x. A short nose is drawn as a hood.
view Body(build: Build) {
  (half, front, rear) = (build.width / 2.0, build.wheelbase + build.nose, -build.tail())
  glass = if build.nose < 5.0 { front - 5.0 } else { front - 1.9 }

  for axle in [0, 1] {
    <rect
      class="tires"
      x={F64(axle) * build.wheelbase - 1.7}
      y={-half - 0.45}
      width="3.4"
      height={build.width + 0.9}
      rx="0.5"
    />
  }
  <rect class="body" x={rear} y={-half} width={build.length} height={build.width} rx="1.3"/>
  <rect
    class="roof"
    x={rear + 1.0}
    y={1.0 - half}
    width={glass - rear - 1.8}
    height={build.width - 2.0}
    rx="1"
  />
  <rect class="glass" x={glass} y={0.7 - half} width="1.3" height={build.width - 1.4} rx="0.6"/>
}

// The paint that shows once a bus has pulled away.
pub view EmptyBay(vehicle: Bus) {
  <g class="empty-bay">
    <path d={svg.polygon(vehicle.outline().corners)}/>
    <text transform={svg.moved_to(vehicle.middle())} font-size="5.4">{vehicle.bay}</text>
  </g>
}

// A disc on the back of the roof, with the bus's turn to go if there's an order.
pub view TurnBadge(vehicle: Bus, position: Int, findings: Review, scale: F64 = 1.0) {
  at = vehicle.pose().ahead(4.0 - vehicle.build.tail())

  <g
    class="turn"
    data-standing={findings.standing(position)}
    transform="{svg.moved_to(at)} scale({scale})"
  >
    <circle r="4.7"/>
    <text font-size="5.4">{turn_label(findings, position)}</text>
  </g>
}

pub fn turn_label(findings: Review, position: Int) -> Text {
  if findings.verdict is :order(turns) and turns.find(position) is some(turn) {
    return "{turn + 1}"
  }

  match findings.standing(position) {
    :free => "✓"
    :waiting => "…"
    :in_circle => "↻"
    :refused => "?"
  }
}
