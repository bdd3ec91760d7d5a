import icons { Icon }
import ./sheet/sheet { Sheet }
import ./state/commands
import ./state/document

pub view TopBar() {
  var shows_sheet = false

  task print_the_sheet {
    loop {
      await Window.wait_for(["beforeprint"])
      @shows_sheet = true
    }
  }

  <header>
    <img src="/icon.svg" alt="" width="30" height="30"/>
    <h1>"School Bus Loop Fit"</h1>
    <span class="title muted">{document.layout.title}</span>
    <button
      class="ghost icon"
      aria-label="Undo"
      data-tip="Undo"
      disabled={not document.can_undo}
      on.click={commands.perform(:undo)}
    >
      <Icon name={icons.undo_2}/>
    </button>
    <button
      class="ghost icon"
      aria-label="Redo"
      data-tip="Redo"
      disabled={not document.can_redo}
      on.click={commands.perform(:redo)}
    >
      <Icon name={icons.redo_2}/>
    </button>
    <button class="primary" aria-label="Printout" on.click={@shows_sheet = true}><Icon name={icons.printer}/><span class="wide-only">"Printout"</span></button>
  </header>
  if @shows_sheet { <Sheet on.close={@shows_sheet = false}/> }
}
