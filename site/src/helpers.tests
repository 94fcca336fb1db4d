import test_tabs { BrowserTab, css }

pub const header = "year,home,hospital,specialty,urgency,admissions\n"

pub fn region_of(tab: BrowserTab, town: Str) -> Text? {
  tab.attribute(css(`.traveled [data-town="` + town + `"]`), "data-region")
}

pub fn open_file(tab: BrowserTab, name: Str, bytes: [u8]) {
  if not tab.is_visible("Choose a CSV file") { tab.click("Open counts") }
  tab.add_file(name, "text/csv", bytes)
  tab.drop_files(css(".drop-zone"), [name])
}
