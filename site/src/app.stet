// School Bus Loop Fit. rules/ has the geometry and the proofs, state/ has what the page remembers,
// and map/ and panel/ have its views.
import ./map/legend { Legend }
import ./map/stage { Stage }
import ./panel/sidebar { Sidebar }
import ./state/selection

view Page() {
  <div class="planner">
    <h1>"School Bus Loop Fit"</h1>
    <main>
      <div class="workspace">
        <Stage/>
        <div class="overlay bottom">
          if selection.chosen_bus is not none { <Legend/> }
        </div>
      </div>
      <Sidebar/>
    </main>
  </div>
}
