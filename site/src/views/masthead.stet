// The top of the page, with the choice of year and of the counts themselves. `children` go beside
// those.
import icons { Icon }
import ../dataset
import ../made_up/state
import ./file_dialog { FileDialog }

pub view Masthead(year: Int, on.year: Int, on.use_made_up, children: view()) {
  var is_choosing_file = false

  <header class="masthead">
    <hgroup>
      <h1>"Hospital Regions " <em>"as Traveled"</em></h1>
      <p>
        "Where the people of {state.name} go for care. "
        if dataset.file_name is some(name) {
          "The counts are from {name}."
        } else {
          "The state and its counts are made up."
        }
      </p>
    </hgroup>
    <div class="row">
      children()
      <select aria-label="Year" value={year} on.change={on.year(value)}>
        for choice in dataset.years { <option value={choice}>"{choice}"</option> }
      </select>
      <button on.click={@is_choosing_file = true}>
        <Icon name={icons.folder_open}/>"Open counts"
      </button>
    </div>
  </header>
  if @is_choosing_file {
    <CountsDialog
      year={year}
      on.use_made_up={on.use_made_up()}
      on.close={@is_choosing_file = false}
    />
  }
}

view CountsDialog(year: Int, on.use_made_up, on.close) {
  <FileDialog
    title="Open counts"
    example="year,home,hospital,specialty,urgency,admissions\n2026,Umburana,Santa Iolanda,oncology,elective,140"
    drop_hint="or drop it here. It stays on this device, until the page is reloaded."
    too_many="Choose one file, with all the years in it."
    read={dataset.read}
    on.open={dataset.open(value.0, value.1)}
    on.close={on.close()}
  >
    "To try other figures for these towns, download a year, change it in a spreadsheet and open it here. "
    "Each row is a yearly total, and never a person."
    view buttons() {
      <button on.click={dataset.download(year)}>
        <Icon name={icons.download}/>"Download {year}"
      </button>
      if dataset.file_name is not none {
        <button
          on.click={
            on.use_made_up()
            on.close()
          }
        >
          "Use the made-up counts"
        </button>
      }
    }
  </FileDialog>
}
