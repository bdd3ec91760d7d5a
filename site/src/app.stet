// School Bus Loop Fit. rules/ has the geometry and the proofs, state/ has what the page remembers,
// and map/, panel/ and sheet/ have its views.
import widgets/dialog
import widgets/shortcuts
import widgets/toasts
import widgets/tooltips
import ./map/guides { Photo, ScaleBar }
import ./map/legend { Legend }
import ./map/player { Player }
import ./map/stage { Stage }
import ./map/toolbar { Toolbar, ZoomButtons }
import ./panel/sidebar { Sidebar }
import ./state/commands
import ./state/entries
import ./state/selection
import ./top_bar { TopBar }

view Page() {
  var listener = shortcuts.Listener()

  <div
    class="planner"
    on.mount={entries.watch()}
    on.keydown={
      if @listener.press(event, commands.all) is some(chosen) {
        commands.perform(chosen, is_repeat: event.repeat)
      }
    }
  >
    <TopBar/>
    <main>
      <Workspace/><Sidebar/>
    </main>
    <tooltips.Tooltips/>
    <toasts.ToastList/>
    <dialog.ConfirmDialog/>
  </div>
}

view Workspace() {
  <div class="workspace">
    <div class="overlay top"><Toolbar/></div>
    <Stage/>
    <Photo/>
    <div class="overlay bottom">
      if selection.chosen_bus is not none { <Legend/> }
      <div class="trays"><ZoomButtons/><ScaleBar/><Player/></div>
    </div>
  </div>
}
