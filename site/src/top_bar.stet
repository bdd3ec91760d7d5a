import icons { Icon }
import uploads
import widgets/menus
import ./help { Help }
import ./icon_button { IconButton }
import ./sheet/sheet { Sheet }
import ./state/commands
import ./state/document
import ./state/files
import ./state/selection
import ./rules/examples { Example }

pub view TopBar() {
  var shows_sheet = false
  var shows_help = false

  task print_the_sheet {
    loop {
      await Window.wait_for(["beforeprint"])
      (@shows_sheet, @shows_help) = (true, false)
    }
  }

  <header>
    <img src="/icon.svg" alt="" width="30" height="30"/>
    <h1>"School Bus Loop Fit"</h1>
    <span class="title">
      <button class="ghost" aria-label="Plan settings" on.click={selection.inspect(none)}>
        {document.layout.title}<Icon name={icons.settings_2}/>
      </button>
    </span>
    <IconButton
      label="Undo"
      icon={icons.undo_2}
      disabled={not document.can_undo}
      on.click={commands.perform(:undo)}
    />
    <IconButton
      label="Redo"
      icon={icons.redo_2}
      disabled={not document.can_redo}
      on.click={commands.perform(:redo)}
    />
    <FileButtons/>
    <IconButton label="Help" icon={icons.circle_question_mark} on.click={@shows_help = true}/>
    <button class="primary" aria-label="Printout" on.click={@shows_sheet = true}>
      <Caption icon={icons.printer} text="Printout"/>
    </button>
  </header>
  if @shows_sheet { <Sheet on.close={@shows_sheet = false}/> }
  if @shows_help { <Help on.close={@shows_help = false}/> }
}

view FileButtons() {
  <menus.Menu class="ghost" aria-label="New">
    view label() { <Caption icon={icons.file_plus} text="New"/> }
    for example in Example.all {
      <menus.MenuItem on.click={files.open_example(example)}>{example.label}</menus.MenuItem>
    }
  </menus.Menu>
  <uploads.FileButton
    class="ghost"
    aria-label="Open"
    accept=".json"
    multiple={false}
    on.files={for file in value { files.open_file(file) }}
  >
    <Caption icon={icons.folder_open} text="Open"/>
  </uploads.FileButton>
  <button class="ghost" aria-label="Save" on.click={files.download()}>
    <Caption icon={icons.download} text="Save"/>
  </button>
}

view Caption(icon: icons.Drawing, text: Str) {
  <Icon name={icon}/>
  <span class="wide-only">{text}</span>
}
