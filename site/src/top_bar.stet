import icons { Icon }
import ./state/commands
import ./state/document

pub view TopBar() {
  <header>
    <img src="/icon.svg" alt="" width="30" height="30"/>
    <h1>"School Bus Loop Fit"</h1>
    <span class="title muted">{document.layout.title}</span>
    <button
      class="ghost icon"
      aria-label="Undo"
      data-tip="Undo"
      disabled={not document.can_undo}
      on.click={commands.perform(:undo)}
    >
      <Icon name={icons.undo_2}/>
    </button>
    <button
      class="ghost icon"
      aria-label="Redo"
      data-tip="Redo"
      disabled={not document.can_redo}
      on.click={commands.perform(:redo)}
    >
      <Icon name={icons.redo_2}/>
    </button>
  </header>
}
