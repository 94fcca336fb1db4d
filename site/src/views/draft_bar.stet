// What can be done with the draft as a whole.
import icons { Icon }
import uploads { DropZone, FileButton }
import widgets/dialog { Dialog }
import ../drafts

// The draft can't be started from itself.
pub view DraftButtons(can_start: Bool, on.start, on.open, on.undo) {
  var is_choosing_file = false

  <div class="row" role="group" aria-label="Drafts">
    <button
      disabled={not can_start}
      title={if not can_start { "To start again, choose the official or the traveled map." }}
      on.click={on.start()}
    >
      <Icon name={icons.pencil}/>"Start a draft"
    </button>
    <button on.click={@is_choosing_file = true}>
      <Icon name={icons.folder_open}/>"Open a draft"
    </button>
    if drafts.current is some(draft) {
      <button on.click={drafts.download(draft)}>
        <Icon name={icons.download}/>"Download draft"
      </button>
    }
    if drafts.current is not none or drafts.can_undo {
      <button disabled={not drafts.can_undo} on.click={on.undo()}>
        <Icon name={icons.undo_2}/>"Undo"
      </button>
    }
  </div>
  if @is_choosing_file {
    <DraftDialog on.open={on.open()} on.close={@is_choosing_file = false}/>
  }
}

view DraftDialog(on.open, on.close) {
  var problem: Text? = none

  action open(files: List<File>) {
    restart if running

    [file] = files else {
      @problem = "Choose just one file."
      return
    }

    await drafts.open(file) catch refusal {
      @problem = "{Files.name(file)} wasn't opened. {refusal.message}"
      return
    }

    await on.open()
    await on.close()
  }

  <Dialog class="opening" aria-label="Open a draft" on.close={on.close()}>
    <div class="stack">
      <h2>"Open a draft"</h2>
      <p>"The file has a row for each town, in any order. It replaces any draft that's here."</p>
      <pre>"town,region\nUmburana,Chapada"</pre>
      <DropZone class="empty" on.files={open(value)}>
        <FileButton class="primary" accept=".csv,text/csv" multiple={false} on.files={open(value)}>
          "Choose a CSV file"
        </FileButton>
        <small>"or drop it here."</small>
      </DropZone>
      if @problem is some(message) { <p class="alert danger" role="alert">{message}</p> }
      <div class="row"><button class="ghost end" on.click={on.close()}>"Close"</button></div>
    </div>
  </Dialog>
}
