// A draft's way out to a file or a link, and back.
import test_tabs { BrowserTab, css, open_tab, role, wait }
import ./app
import ./helpers/page {
  draft_summary, drawn_regions, open_draft, open_official_draft, save_name, totals,
}
import ./made_up/state { towns }

with test_tabs

fn downloaded_lines(tab: BrowserTab) -> List<Text> {
  tab.click("Download draft")
  tab.downloads()[0].text().lines().map(line => Text(line))
}

test "an edited draft comes back from its link and its file, with its rows in any order" {
  set_time_limit(2m)
  name = `Centro, "Sul" & São João`
  tab = open_official_draft("&town=Umburana")
  tab.click("Join to Agreste")
  tab.click("Rename")
  save_name(tab, name)
  regions = drawn_regions(tab)
  expect regions.count(it => it == name) == 25
  lines = downloaded_lines(tab)
  expect lines.size == 126 and lines[0].ends_with("town,region")

  linked = open_tab(tab.address())
  expect drawn_regions(linked) == regions and draft_summary(linked) == (9, 4, totals("64,714"))
  for rows in [lines[1..].map(it => copy it), lines[1..].reversed()] {
    other = open_tab("/")
    open_draft(other, "{lines[0]}\n{rows.join("\n")}")
    expect other.count(css(".map.draft")) == 1 and other.count(css("dialog")) == 0
    expect drawn_regions(other) == regions and draft_summary(other) == (9, 4, totals("64,714"))
  }
}

test "a bad file is refused, naming the culprit, and leaves the draft as it was" {
  tab = open_official_draft()
  address = tab.address()
  good = "{downloaded_lines(tab).join("\n")}\n"
  for (text, reason) in [
    (good.replace("Umburana,Chapada\n", ""), "There's no row for Umburana."),
    (good + "Umburana,Chapada", "Line 127: Umburana is listed twice."),
    (good + "Atlântida,Chapada", "Line 127: “Atlântida” isn't a town of this state."),
    (
      good.replace("Porto Araçá,Metropolitana", "Porto Araçá,Gerais"),
      "The region “Gerais” is in pieces.",
    ),
  ] {
    open_draft(tab, text)
    expect tab.texts(role(:alert)) == ["theirs.csv wasn't opened. {reason}"]
    expect tab.address() == address
  }

  open_draft(tab, "town,region\n")
  expect tab.has_text(role(:alert), "Umburana, Buriti Fundo and 115 more.")

  // None of that was a step.
  tab.click("Close")
  expect draft_summary(tab) == (10, 5, totals("69,799"))
  tab.click("Undo")
  expect not tab.is_visible("Draft")
}

test "Undo brings back the draft that a file replaced" {
  tab = open_official_draft()
  address = tab.address()
  open_draft(tab, downloaded_lines(tab).join("\n").replace(",Chapada", ",Agreste"))
  expect draft_summary(tab) == (9, 4, totals("64,714"))
  tab.click("Undo")
  expect tab.address() == address and draft_summary(tab) == (10, 5, totals("69,799"))
}

// Every town is a region, with a name of 40 characters.
fn largest_draft(letter: Str) -> Text {
  rows = List.filled_by(towns.size, it => "{towns[it].name},{letter.repeat(37)}{it.zero_pad(3)}")
  "town,region\n{rows.join("\n")}"
}

test "the largest draft comes back from its link, and has every row in the scorecard" {
  set_time_limit(2m)
  tab = open_tab("/")
  open_draft(tab, largest_draft("🏥"))
  regions = drawn_regions(tab)
  tab.reload()
  expect drawn_regions(tab) == regions and Set.of(regions).size == 125
  names = tab.texts(css(".scorecard tbody tr > :first-child"))
  expect names[..125].sorted() == regions.sorted()
  expect names[125..] == ["The state, draft", "The state, official"]
}

test "the longest names fit a phone, a tablet and a laptop" {
  set_time_limit(2m)
  tab = open_tab("/?town=Umburana&sheet=bypasses")
  open_draft(tab, largest_draft("W"))
  tab.click(css(".move:first-of-type"))
  for width in [340, 900, 1280] {
    tab.resize(width, 720)
    for part in ["html", ".panel", ".fixed"] { expect not tab.overflows_horizontally(css(part)) }
    tab.click("Rename")
    save_name(tab, "W".repeat(60))
    expect not tab.overflows_horizontally(css("dialog"))
    tab.click("Cancel")
  }
}

test "a name that looks like a number is shown as it was typed" {
  tab = open_official_draft("&town=Umburana&sheet=towns")
  tab.click("Rename")
  save_name(tab, "02030")
  tab.type(css(".tables input[type=search]"), "Jacitinã")
  wait(1s)
  expect tab.texts(css(".tables tbody tr > :nth-child(5)")) == ["02030"]
}
