// The map that the plan is drawn on.
import page
import extra/gestures
import ../state/camera
import ../state/commands
import ../state/document
import ../state/pointer
import ../state/rehearsal
import ../state/selection
import ../state/tools
import ./buses { BusPicture, EmptyBay, TurnBadge }
import ./handles { Handles, Unfinished }
import ./scenery { Entrance, Exit, Mark, Surfaces }
import ./svg
import ./trips { CircleArrows, Halo, SweptGround, Traces, Tracks, Troubles }

pub view Stage() {
  task measure {
    await page.watch_rect("#map", box => if box is some(it) { camera.resize(it.width, it.height) })
  }

  <svg
    id="map"
    class.drawing={tools.tool != :select}
    role="application"
    aria-label="Map of the driveway"
    tabindex="0"
    viewBox={svg.view_box(camera.shown)}
    on.pointerdown={pointer.press(event)}
    on.pointermove={pointer.move(event)}
    on.pointerup={pointer.lift(event)}
    on.pointercancel={pointer.cancel(event)}
    on.keydown={commands.nudge(event)}
    on.wheel.prevent={camera.follow(gestures.wheel(event, always_zooms: true))}
  >
    <Surfaces site={document.site}/>
    for i, exit in document.layout.exits key i { <Exit at={exit}/> }
    for i, entrance in document.layout.entrances key i { <Entrance at={entrance}/> }
    <Mark at={document.layout.mark}/>
    for i, vehicle in document.layout.buses key i { <EmptyBay vehicle={vehicle}/> }
    <Tracks trips={document.findings.trips}/>
    if selection.chosen_bus is some(position) { <ChosenTrip position={position}/> }
    for position in document.findings.positions() { <BusOnMap position={position}/> }
    if document.findings.verdict is :circles(named) {
      for i, members in named key i {
        <CircleArrows layout={document.layout} members={members}/>
      }
    }
    if selection.chosen_bus is some(position) {
      <Troubles
        trip={document.findings.trips[position]}
        leg={document.leg}
        handles={pointer.handles.map(it => it.at)}
      />
    }
    if rehearsal.times is none { <Handles/> }
    <Unfinished/>
  </svg>
}

view ChosenTrip(position: Int) {
  findings = document.findings
  trip = findings.trips[position]

  // The buses in an arriving bus's way are those that wait for it.
  in_its_way = if findings.leg == :arrival {
    findings.held_up_by(position)
  } else {
    findings.blockers[position]
  }

  <Halo layout={document.layout} position={position}/>
  <SweptGround trip={trip} site={document.site}/>
  <Traces trip={trip}/>
  for other in in_its_way {
    <Halo layout={document.layout} position={other} is_blocker={true}/>
  }
}

view BusOnMap(position: Int) {
  vehicle = document.layout.buses[position]

  match rehearsal.whereabouts(position) {
    :parked => {
      scale = (camera.pixel * 2.4).clamp(0.55, 1.0)
      <BusPicture vehicle={vehicle} pose={vehicle.pose()}/>
      <TurnBadge vehicle={vehicle} position={position} findings={document.findings} scale={scale}/>
    }
    :driving(pose) => <BusPicture vehicle={vehicle} pose={pose}/>
    :gone => {}
  }
}
