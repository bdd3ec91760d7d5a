import widgets/dialog
import widgets/shortcuts
import ./state/commands

pub view Help(on.close) {
  <dialog.Dialog aria-label="Help" on.close={on.close()}>
    <header class="row">
      <h2>"How to plan a loop"</h2>
      <button class="end" on.click={on.close()}>"Close"</button>
    </header>
    <ol>
      <li>"Draw the driveway, and lay sidewalks, lawns and buildings over it. Mark the exit."</li>
      <li>
        "Place each bus in its bay, and enter its measurements under Details. Tick Leaves first there if it has a long route."
      </li>
      <li>"Drag from each bus to the exit, or choose Find a path."</li>
      <li>
        "To plan the arrival too, mark an entrance and choose Arrival. With the Path tool, drag from the entrance to each bay, or choose Find a way in."
      </li>
      <li>"Move bays and paths until you like the order, and then print it."</li>
    </ol>
    <p>
      "Drag the ground to pan, and scroll or pinch to zoom. On the map, the arrow keys move what's selected by 6 inches, or by 5 ft with Shift."
    </p>
    <shortcuts.Sheet commands={commands.all}/>
  </dialog.Dialog>
}
