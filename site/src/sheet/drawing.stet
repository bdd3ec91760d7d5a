// The bays as they're to be painted, in few enough colors for an office printer.
import ../map/scenery { Entrance, Exit, Mark, Surfaces }
import ../map/svg
import ../rules/bus { BusCorner, Pose, door_corners }
import ../rules/geometry { Bounds, Point }
import ../rules/plan { Bus }
import ../state/document

pub view Drawing() {
  site = document.layout.bounds().grown(8.0)
  frame = Bounds { low: site.low - Point(14.0, 0.0), high: site.high + 14.0 }

  <svg class="drawing" viewBox={svg.view_box(frame)} role="img" aria-label="Drawing of the bays">
    <Surfaces site={document.site}/>
    for i, trip in document.departures.trips key i {
      if trip.refusal is none { <path class="way-out" d={svg.line(trip.track)}/> }
    }
    if document.arrivals is some(arrivals) {
      for i, trip in arrivals.trips key i {
        if trip.refusal is none { <path class="way-in" d={svg.line(trip.track)}/> }
      }
    }
    for i, exit in document.layout.exits key i { <Exit at={exit}/> }
    for i, entrance in document.layout.entrances key i { <Entrance at={entrance}/> }
    <Mark at={document.layout.mark}/>
    for i, parked in document.layout.buses key i { <Bay parked={parked}/> }
    <g class="scale" transform={svg.moved_to(Point(site.low.x + 8.0, site.high.y + 7.0))}>
      <path d="M0 -2V1H50V-2M25 -1V1"/>
      <text x="54" y="1.5">"50 ft. North is up."</text>
    </g>
  </svg>
}

view Bay(parked: Bus) {
  corners = parked.outline().corners
  bumper = BusCorner.front_left.of(corners).mix(BusCorner.front_right.of(corners), 0.5)
  nose = Pose { at: bumper, heading: parked.heading }

  <g class="bay">
    <path class="box" d={svg.polygon(corners)}/>
    <path d="M-5.5 -2.2L-2.5 0L-5.5 2.2" transform={svg.posed(nose)}/>
    for corner in door_corners {
      <circle r="1" transform={svg.moved_to(corner.of(corners))}/>
    }
    <text transform={svg.moved_to(parked.middle())}>{parked.bay}</text>
  </g>
}
