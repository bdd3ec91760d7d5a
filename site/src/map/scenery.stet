// What stays put: the ground, the entrances, the exits and the measuring mark.
import ../rules/geometry { Point }
import ../rules/ground { Ground }
import ../rules/plan { gate_radius }
import ./svg

// The driveways' curbs are drawn under all of the asphalt, so two that overlap look like one.
pub view Surfaces(site: Ground) {
  for region in site.regions key region.shape {
    if region.surface == :driveway {
      <path class="curb" d={svg.polygon(region.outline.corners)}/>
    }
  }
  for region in site.regions key region.shape {
    <path class="surface {region.surface.name}" d={svg.polygon(region.outline.corners)}/>
  }
}

pub view Exit(at: Point) {
  <g class="exit" transform={svg.moved_to(at)}>
    <circle r={gate_radius}/>
    <text>"EXIT"</text>
  </g>
}

// Its name is above its middle, so that both can be read where it's on top of an exit.
pub view Entrance(at: Point) {
  <g class="entrance" transform={svg.moved_to(at)}>
    <circle r={gate_radius}/>
    <text y="-7.5">"ENTRANCE"</text>
  </g>
}

pub view Mark(at: Point) {
  <g class="mark" transform={svg.moved_to(at)}>
    <circle r="2.4"/>
    <path d="M-4 0H4M0 -4V4"/>
    <text y="10">"Measuring mark"</text>
  </g>
}
