// School Bus Loop Fit. rules/ has the geometry and the proofs, state/ has what the page remembers,
// and map/ and panel/ have its views.
import ./map/stage { Stage }
import ./panel/sidebar { Sidebar }

view Page() {
  <div class="planner">
    <h1>"School Bus Loop Fit"</h1>
    <main><Stage/><Sidebar/></main>
  </div>
}
