// The dialog that opens a CSV file, of counts or of a draft.
import uploads { DropZone, FileButton }
import widgets/dialog { Dialog }
import ../local_files
import ../rules/csv_file { Problem }

// `children` say what the file is for, and `too_many` is the answer to several files at once.
// `on.open` gets the file's name and what `read` made of it. A file that's refused never gets that
// far, so it changes nothing.
pub view FileDialog<T: Copy + Owned>(
  title: Str,
  example: Str,
  drop_hint: Str,
  too_many: Str,
  read: fn(Str) -> T fails Problem,
  on.open: (Text, T),
  on.close,
  children: view(),
  buttons: view(),
) {
  var problem: Text? = none

  action open(files: List<File>) {
    restart if running

    [file] = files else {
      @problem = too_many
      return
    }

    contents = read(await local_files.text_of(file)) catch refusal {
      @problem = "{Files.name(file)} wasn't opened. {refusal.message}"
      return
    }

    await on.open((Files.name(file), contents))
    await on.close()
  }

  <Dialog class="opening" aria-label={title} on.close={on.close()}>
    <div class="stack">
      <h2>{title}</h2>
      <p>children()</p>
      <pre>{example}</pre>
      <DropZone class="empty" on.files={open(value)}>
        <FileButton class="primary" accept=".csv,text/csv" multiple={false} on.files={open(value)}>
          "Choose a CSV file"
        </FileButton>
        <small>{drop_hint}</small>
      </DropZone>
      if @problem is some(message) { <p class="alert danger" role="alert">{message}</p> }
      <div class="row">
        buttons()
        <button class="ghost end" on.click={on.close()}>"Close"</button>
      </div>
    </div>
  </Dialog>
}
