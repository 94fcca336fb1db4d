// The top of the page, with the choice of year and of the counts themselves. `children` go beside
// those.
import icons { Icon }
import uploads { DropZone, FileButton }
import widgets/dialog { Dialog }
import ../dataset
import ../made_up/state

pub view Masthead(year: Int, on.year: Int, on.use_made_up, children: view()) {
  var is_choosing_file = false

  <header class="masthead">
    <hgroup>
      <h1>"Hospital Regions " <em>"as Traveled"</em></h1>
      <p>
        "Where the people of {state.name} go for care. "
        if dataset.file_name is some(name) {
          "The counts are from {name}."
        } else {
          "The state and its counts are made up."
        }
      </p>
    </hgroup>
    <div class="row">
      children()
      <select aria-label="Year" value={year} on.change={on.year(value)}>
        for choice in dataset.years { <option value={choice}>"{choice}"</option> }
      </select>
      <button on.click={@is_choosing_file = true}>
        <Icon name={icons.folder_open}/>"Open counts"
      </button>
    </div>
  </header>
  if @is_choosing_file {
    <CountsDialog
      year={year}
      on.use_made_up={on.use_made_up()}
      on.close={@is_choosing_file = false}
    />
  }
}

view CountsDialog(year: Int, on.use_made_up, on.close) {
  var problem: Text? = none

  action open(files: List<File>) {
    restart if running

    [file] = files else {
      @problem = "Choose one file, with all the years in it."
      return
    }

    await dataset.open(file) catch refusal {
      @problem = "{Files.name(file)} wasn't opened. {refusal.message}"
      return
    }

    await on.close()
  }

  <Dialog class="counts" aria-label="Open counts" on.close={on.close()}>
    <div class="stack">
      <h2>"Open counts"</h2>
      <p>
        "To try other figures for these towns, download a year, change it in a spreadsheet and open it here. "
        "Each row is a yearly total, and never a person."
      </p>
      <pre>
        "year,home,hospital,specialty,urgency,admissions\n2026,Umburana,Santa Iolanda,oncology,elective,140"
      </pre>
      <DropZone class="empty" on.files={open(value)}>
        <FileButton class="primary" accept=".csv,text/csv" multiple={false} on.files={open(value)}>
          "Choose a CSV file"
        </FileButton>
        <small>"or drop it here. It stays on this device, until the page is reloaded."</small>
      </DropZone>
      if @problem is some(message) { <p class="alert danger" role="alert">{message}</p> }
      <div class="row">
        <button on.click={dataset.download(year)}>
          <Icon name={icons.download}/>"Download {year}"
        </button>
        if dataset.file_name is not none {
          <button
            on.click={
              on.use_made_up()
              on.close()
            }
          >
            "Use the made-up counts"
          </button>
        }
        <button class="ghost end" on.click={on.close()}>"Close"</button>
      </div>
    </div>
  </Dialog>
}
