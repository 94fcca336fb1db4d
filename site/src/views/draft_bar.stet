// What can be done with the draft as a whole.
import icons { Icon }
import ../drafts

// The draft can't be started from itself.
pub view DraftButtons(can_start: Bool, on.start, on.undo) {
  <div class="row" role="group" aria-label="Drafts">
    <button
      disabled={not can_start}
      title={if not can_start { "To start again, choose the official or the traveled map." }}
      on.click={on.start()}
    >
      <Icon name={icons.pencil}/>"Start a draft"
    </button>
    if drafts.current is not none or drafts.can_undo {
      <button disabled={not drafts.can_undo} on.click={on.undo()}>
        <Icon name={icons.undo_2}/>"Undo"
      </button>
    }
  </div>
}

pub view DamagedLink(on.dismiss) {
  <div class="alert warning damaged">
    <p role="alert">
      "The draft in this link is damaged, so it wasn't opened. Ask for the link again."
    </p>
    <button class="ghost small" on.click={on.dismiss()}>"Dismiss"</button>
  </div>
}
