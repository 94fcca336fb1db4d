import test_tabs { BrowserTab, css }
import ./app
import ./helpers/page { header, open_counts, open_official_draft }

with test_tabs

// A region's cell in a table, whose rows each have ten and begin with the name.
fn cell(tab: BrowserTab, section: Str, region: Str, column: Size) -> Text? {
  rows = tab.texts(css("{section} tbody tr > *")).chunks(10)
  rows.first_where(row => row[0] == region).map(row => copy row[column])
}

test "the tables round to the nearest bed, while the panel says when there's less than one" {
  set_time_limit(2m)
  tab = open_official_draft("&town=Jacitinã")

  // Each stay is 5 days, so these are just under and over half a bed, and a whole one.
  for (admissions, filled, chapada, agreste, scored) in [
    (36, "less than one bed", "0", "0", "0"),
    (37, "less than one bed", "-1", "+1", "1"),
    (72, "less than one bed", "-1", "+1", "1"),
    (73, "about 1 bed", "-1", "+1", "1"),
  ] {
    open_counts(tab, "one.csv", header + "2026,Jacitinã,Santa Iolanda,general,urgent,{admissions}")
    expect tab.is_visible("Its residents fill {filled} in other regions on an average day.")
    expect cell(tab, ".tables", "Chapada", 8) == chapada
    expect cell(tab, ".tables", "Agreste", 8) == agreste
    expect cell(tab, ".scorecard", "Chapada", 9) == scored
  }
}
