// What's alike in both dialogs that open a file and in all four downloads, and what differs.
import test_tabs { BrowserTab, TestFile, css, open_tab, role }
import ./helpers/page {
  drawn_regions, header, open_draft, open_file, open_official_draft, save_name,
}

with test_tabs

test "two files at once are refused, in each dialog's own words, and neither is opened" {
  tab = open_official_draft()
  tab.click("Download draft")
  (dialog, good, refusal) = each(
    (
      "Open counts",
      header + "2019,Umburana,Umburana,general,urgent,5",
      "Choose one file, with all the years in it.",
    ),
    ("Open a draft", tab.downloads()[0].text(), "Choose just one file."),
  )

  tab.click("Undo")
  tab.click(dialog)
  for name in ["a.csv", "b.csv"] { tab.add_file(name, "text/csv", good) }
  tab.drop_files(css(".drop-zone"), ["a.csv", "b.csv"])
  expect tab.texts(role(:alert)) == [refusal]
  tab.click("Close")
  expect tab.address() == "/" and tab.has_text(css("hgroup"), "made up")
}

test "a file of 20 MB is read, and one byte more is refused unread" {
  set_time_limit(3m)
  (dialog, columns) = each(
    ("Open counts", "year, home, hospital, specialty, urgency, admissions"),
    ("Open a draft", "town, region"),
  )

  tab = open_tab("/")
  for (size, reason) in [
    (20_000_001, "The file is larger than 20 MB."),
    (20_000_000, "The first line has to name just these columns: {columns}."),
  ] {
    open_file(tab, dialog, "a.csv", "a".repeat(size))
    expect tab.texts(role(:alert)) == ["a.csv wasn't opened. {reason}"]
  }
}

test "a file that isn't UTF-8 is refused in either dialog" {
  tab = open_tab("/")
  open_file(tab, each("Open counts", "Open a draft"), "a.csv", [0xe7, 0xe1])
  expect tab.texts(role(:alert))
    == ["a.csv wasn't opened. The file isn't UTF-8 text. In a spreadsheet, save it as “CSV UTF-8”."]
}

// Renames Chapada in a draft of the official map, and downloads all that there is.
fn downloads_with(tab: BrowserTab, name: Str) -> List<TestFile> {
  tab.click("Rename")
  save_name(tab, name)
  for button in [
    "Download draft", "Download all towns", "Download scorecard", "Open counts", "Download 2026",
    "Close",
  ] {
    tab.click(button)
  }

  tab.downloads()
}

// A writer may put quotes round any cell.
fn has_cell(file: TestFile, cell: Str) -> Bool {
  file.text().replace("\"", "").lines().any(line => line.split(',').list().has(cell))
}

test "every download begins with a byte-order mark, and no name in one can run as a formula" {
  set_time_limit(2m)
  files = downloads_with(open_official_draft("&town=Umburana&sheet=towns"), "=Sul")
  expect files.map(file => file.name) == [
    "draft.csv", "regions-2026-all-any-70.csv", "scorecard-2026-any-70.csv", "admissions-2026.csv",
  ]
  expect files.all(file => file.body.starts_with([0xef, 0xbb, 0xbf]))
  expect files[..3].all(file => has_cell(file, "'=Sul") and not has_cell(file, "=Sul"))

  tab = open_tab("/")
  open_draft(tab, files[0].body.utf8_lossy())
  expect drawn_regions(tab).count(region => region == "=Sul") == 12
}

test "a name like a negative number is marked as text in the draft and the scorecard alone" {
  set_time_limit(2m)
  files = downloads_with(open_official_draft("&town=Umburana&sheet=towns"), "-5")
  expect files[..3].map(file => (has_cell(file, "'-5"), has_cell(file, "-5")))
    == [(true, false), (false, true), (true, false)]
}
