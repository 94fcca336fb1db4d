// Drives the page, and reads back what it shows.
import test_tabs { BrowserTab, css, open_tab }
import ../made_up/state { towns }

pub const header = "year,home,hospital,specialty,urgency,admissions\n"

pub fn region_of(tab: BrowserTab, town: Str) -> Text? {
  tab.attribute(css(`.map.traveled [data-town="` + town + `"]`), "data-region")
}

// `dialog` is the button that opens it. It may still be open, after a file that was refused.
pub fn open_file(tab: BrowserTab, dialog: Str, name: Str, bytes: [u8]) {
  if not tab.is_visible("Choose a CSV file") { tab.click(dialog) }
  tab.add_file(name, "text/csv", bytes)
  tab.drop_files(css(".drop-zone"), [name])
}

pub fn open_counts(tab: BrowserTab, name: Str, bytes: [u8]) {
  open_file(tab, "Open counts", name, bytes)
}

pub fn open_draft(tab: BrowserTab, text: Str) { open_file(tab, "Open a draft", "theirs.csv", text) }

// A year that's small enough to work out by hand. Porto Araçá and its neighbor Ibinhama are in the
// official region Metropolitana. Santa Iolanda is in Agreste, and its neighbor Jacitinã is in
// Chapada, along with Campo do Umbu, whose small hospital has only general medicine.
const small_year = """
  2026,Porto Araçá,Porto Araçá,general,urgent,1000
  2026,Porto Araçá,Santa Iolanda,oncology,elective,50
  2026,Ibinhama,Porto Araçá,oncology,elective,150
  2026,Santa Iolanda,Santa Iolanda,general,urgent,600
  2026,Santa Iolanda,Porto Araçá,neurosurgery,emergency,100
  2026,Jacitinã,Santa Iolanda,oncology,elective,200
  2026,Jacitinã,Santa Iolanda,oncology,urgent,19
  2026,Jacitinã,Porto Araçá,general,urgent,30
  2026,Jacitinã,Porto Araçá,oncology,elective,11
  2026,Jacitinã,Campo do Umbu,general,urgent,40
  """

pub fn open_small_year(address: Str = "/") -> BrowserTab {
  tab = open_tab(address)
  open_counts(tab, "small.csv", header + small_year)
  tab
}

// Returns an attribute of every element that matches, sorted by character code.
pub fn attributes(tab: BrowserTab, selector: Str, name: Str) -> List<Text> {
  List
    .filled_by(
      tab.count(css(selector)),
      i => tab.attribute(css(":nth-child({i + 1} of {selector})"), name) else "",
    )
    .sorted()
}

pub fn click_town(tab: BrowserTab, town: Str) { tab.click(css(`.map [data-town="` + town + `"]`)) }

// Opens the page with a fresh draft of the official map. `choices` go on the end of its query.
pub fn open_official_draft(choices: Str = "") -> BrowserTab {
  tab = open_tab("/?scheme=official{choices}")
  tab.click("Start a draft")
  tab
}

// Each town's region on the large map, whichever that is.
pub fn drawn_regions(tab: BrowserTab) -> List<Text> {
  towns.map(
    town => tab.attribute(css(`.map [data-town="` + town.name + `"]`), "data-region") else ""
  )
}

// How many regions the draft's list has and how many it marks, with the totals under it.
pub fn draft_summary(tab: BrowserTab) -> (Int, Int, Text) {
  if tab.is_visible("Whole state") { tab.click("Whole state") }
  (
    tab.count(css(".list-draft .region")),
    tab.count(css(".list-draft .region.missed")),
    tab.texts(css(".list-draft .balance")).join(""),
  )
}

// The size and standing of a town's region.
pub fn standing(tab: BrowserTab, town: Str) -> (Text, Text) {
  click_town(tab, town)
  (tab.texts(css(".about"))[0].split_text(" · ").list()[1], tab.texts(css(".standing p"))[0])
}

pub fn totals(admissions: Str) -> Text {
  "Between regions, {admissions} sent = {admissions} received"
}

pub fn save_name(tab: BrowserTab, name: Str) {
  tab.type("Name", name)
  tab.click("Save")
}
