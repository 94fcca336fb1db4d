// What can be done with the draft as a whole.
import icons { Icon }
import ../drafts
import ./file_dialog { FileDialog }

// The draft can't be started from itself.
pub view DraftButtons(can_start: Bool, on.start, on.open, on.undo) {
  var is_choosing_file = false

  <div class="row" role="group" aria-label="Drafts">
    <button
      disabled={not can_start}
      title={if not can_start { "To start again, choose the official or the traveled map." }}
      on.click={on.start()}
    >
      <Icon name={icons.pencil}/>"Start a draft"
    </button>
    <button on.click={@is_choosing_file = true}>
      <Icon name={icons.folder_open}/>"Open a draft"
    </button>
    if drafts.current is some(draft) {
      <button on.click={drafts.download(draft)}>
        <Icon name={icons.download}/>"Download draft"
      </button>
    }
    if drafts.current is not none or drafts.can_undo {
      <button disabled={not drafts.can_undo} on.click={on.undo()}>
        <Icon name={icons.undo_2}/>"Undo"
      </button>
    }
  </div>
  if @is_choosing_file {
    <FileDialog
      title="Open a draft"
      example="town,region\nUmburana,Chapada"
      drop_hint="or drop it here."
      too_many="Choose just one file."
      read={drafts.read}
      on.open={
        drafts.replace(value.1, "Opened a draft from a file.")
        on.open()
      }
      on.close={@is_choosing_file = false}
    >
      "The file has a row for each town, in any order. It replaces any draft that's here."
    </FileDialog>
  }
}
