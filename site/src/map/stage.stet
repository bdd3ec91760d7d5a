// The map that the plan is drawn on.
import page
import extra/gestures
import ../state/camera
import ../state/document
import ./buses { BusPicture, TurnBadge }
import ./scenery { Exit, Mark, Surfaces }
import ./svg

pub view Stage() {
  var pointers = gestures.Pointers.new()

  task measure {
    await page.watch_rect("#map", box => if box is some(it) { camera.resize(it.width, it.height) })
  }

  <svg
    id="map"
    role="application"
    aria-label="Map of the driveway"
    tabindex="0"
    viewBox={svg.view_box(camera.shown)}
    on.pointerdown={@pointers.press(event)}
    on.pointermove={if @pointers.move(event) is some(motion) { camera.follow(motion) }}
    on.pointerup={@pointers.lift(event)}
    on.pointercancel={@pointers.cancel(event)}
    on.wheel.prevent={camera.follow(gestures.wheel(event, always_zooms: true))}
  >
    <Surfaces site={document.site}/>
    for i, exit in document.layout.exits key i { <Exit at={exit}/> }
    <Mark at={document.layout.mark}/>
    <ParkedBuses/>
  </svg>
}

view ParkedBuses() {
  for i, parked in document.layout.buses key i {
    <BusPicture vehicle={parked} pose={parked.pose()}/>
    <TurnBadge vehicle={parked} position={i} findings={document.findings}/>
  }
}
