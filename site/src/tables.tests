import test_tabs { BrowserTab, css, open_tab, wait }
import ./app
import ./helpers/page { attributes, header, open_counts, open_official_draft, open_small_year }
import ./helpers/places { towns_in }
import ./made_up/state { towns }

with test_tabs

fn cells(tab: BrowserTab, row: Int) -> List<Text> {
  tab.texts(css(".tables tbody tr:nth-of-type({row}) > *"))
}

test "the table of regions has each one's figures" {
  tab = open_small_year()
  members = towns_in(:metropolitan)
  residents = members.sum(town => towns[town].population).with_commas()

  // Metropolitana imports 1,316 bed days and sends away 300.
  expect cells(tab, 1) == [
    "Metropolitana",
    "{members.size}",
    residents,
    "1,200",
    "95%",
    "Met",
    "50",
    "141",
    "+3",
    "50",
  ]

  // Chapada sends away 219 and 11 stays of 6 days, and 30 of 5.
  tab.click(css(".tables th button", text: "Net beds"))
  expect cells(tab, 1)[3..] == ["300", "13%", "Missed", "260", "0", "-4", "41"]
  tab.click(css(".tables td button", text: "Chapada"))
  expect tab.texts(css(".panel h2")) == ["Chapada"]
  tab.click("Traveled regions")
  expect tab.texts(css(".tables tbody tr > :nth-child(7)")).sorted() == ["141", "50"]
}

test "every town is listed and downloaded once, with both its regions" {
  tab = open_small_year("/?sheet=towns")
  tab.type(css(".tables input[type=search]"), "Jacitinã")
  wait(1s)
  expect cells(tab, 1)[2..] == ["Chapada", "Santa Iolanda", "No hospital"]
  tab.click("Download all towns")
  file = tab.downloads()[0]
  lines = file.text().lines()
  expect file.name == "regions-2026-all-any-70.csv" and lines.size == 126
  expect lines.count(
    line => line.starts_with("Jacitinã,") and line.ends_with(",Chapada,Santa Iolanda,Missed,Met")
  ) == 1
}

test "the table of bypasses has the state's, or else the selected region's" {
  tab = open_small_year("/?sheet=bypasses&lens=bypasses")
  expect tab.texts(css(".tables tbody tr > :nth-child(4)")) == ["50", "30", "11"]
  tab.click("Towns")
  tab.type("Find a town", "Jacitinã")
  tab.press("enter")
  tab.click("See all in a table")
  wait(1s)
  expect tab.texts(css(".tables tbody tr > :nth-child(4)")) == ["30", "11"]
  expect cells(tab, 1)
    == ["Jacitinã", "Porto Araçá", "General medicine", "30", "231", "Campo do Umbu", "47"]
  expect tab.is_focused(css("#tables"))
}

test "a row of the traveled regions leads to the traveled map" {
  tab = open_small_year("/?scheme=official&sheet=traveled")
  tab.click(css(".tables td button", text: "Santa Iolanda"))
  expect tab.texts(css(".panel h2")) == ["Santa Iolanda"] and tab.count(css(".map.traveled")) == 1
}

test "the state's table of bypasses reaches the first town and the last, with a row for each specialty" {
  (first, last) = (towns[0].name, towns[towns.size - 1].name)
  tab = open_tab("/?sheet=bypasses")
  open_counts(
    tab,
    "ends.csv",
    header + """
      2026,{first},Barra do Jatobá,general,urgent,4
      2026,{last},Barra do Jatobá,general,urgent,3
      2026,{last},Porto Araçá,general,urgent,2
      2026,{last},Porto Araçá,obstetrics,urgent,1
      """,
  )
  expect List.filled_by(4, row => cells(tab, row + 1)[..4].join(", ")) == [
    "{first}, Barra do Jatobá, General medicine, 4",
    "{last}, Barra do Jatobá, General medicine, 3",
    "{last}, Porto Araçá, General medicine, 2",
    "{last}, Porto Araçá, Obstetrics, 1",
  ]
}

test "the link to all of a region's bypasses shows them, whatever was searched for before" {
  tab = open_small_year("/?sheet=bypasses&lens=bypasses&town=Jacitinã")
  tab.type(css(".tables input[type=search]"), "Neurosurgery")
  wait(1s)
  tab.click("See all in a table")
  wait(1s)
  expect tab.texts(css(".tables tbody tr > :nth-child(4)")) == ["30", "11"]
}

type Browsing = searching | paging | sorting

test "however the table was left, that link leads to the panel's list and the rest of it" {
  tab = open_tab("/?sheet=bypasses&lens=bypasses&specialty=cardiology&town=Umburana")
  untouched = tab.texts(css(".tables"))
  match each(Browsing.all) {
    :searching => tab.type(css(".tables input[type=search]"), "Pedra")
    :paging => tab.click(css(".tables button", text: "2"))
    :sorting => tab.click(css(".tables th button", text: "Trip, km"))
  }

  wait(1s)
  expect tab.texts(css(".tables")) != untouched
  tab.click("See all in a table")
  wait(1s)
  expect tab.texts(css(".tables")) == untouched
  expect tab.value(css(".tables input[type=search]")) == ""
  expect tab.texts(css(".tables tbody tr > :nth-child(4)"))[..6]
    == tab.texts(css(".detour .line > :last-child"))
}

test "a download marks the regions that miss the target, and is named for its size limit too" {
  tab = open_small_year("/?sheet=towns&limit=5&target=90")
  tab.click("Download all towns")
  file = tab.downloads()[0]
  expect file.text().lines().first_where(line => line.starts_with("Santa Iolanda,"))
    == "Santa Iolanda,410000,Agreste,Santa Iolanda,Missed,Missed"
  expect file.name == "regions-2026-all-any-90-max5.csv"
}

test "for any choices, a download has the map's regions and marks, and a name of its own" {
  set_time_limit(2m)
  choices = ["", "&year=2024", "&specialty=oncology", "&urgency=urgent", "&target=90", "&limit=10"]
  var names = Set<Text>()
  for choice in choices {
    tab = open_tab("/?sheet=towns{choice}")
    tab.click("Download all towns")
    file = tab.downloads().last() else panic("there's a download")
    names.add(file.name)
    rows = file.text().lines()[1..].map(line => line.split(',').list().map(cell => Text(cell)))
    for (map, column) in [(".small-official", 2), (".small-traveled", 3)] {
      short = attributes(tab, "{map} .short", "data-region")
      expect rows.map(row => row[column]).sorted() == attributes(tab, "{map} .town", "data-region")
      for row in rows {
        expect row.get(column + 2) == if short.has(row[column]) { "Missed" } else { "Met" }
      }
    }
  }

  expect names.size == choices.size
}

test "the keyboard can find out what a town's hospital offers" {
  tab = open_tab("/?sheet=towns")
  tab.type(css(".tables input[type=search]"), "Campo do Umbu")
  wait(1s)
  expect cells(tab, 1).has("General medicine")
}

test "all that the map's tooltips say of the towns is in their table" {
  tab = open_tab("/?sheet=towns")
  var told = List<Text>()
  for page in 1..=5 {
    tab.click(css(".tables button", text: "{page}"))
    for row in tab.texts(css(".tables tbody tr > *")).chunks(5) {
      [town, residents, _, region, offers] = row else panic("a row has five cells")
      hospital = if offers == "No hospital" { offers } else { "Offers {offers.lower_ascii()}" }
      told.push("{town}, {residents} residents, in the {region} region. {hospital}.")
    }
  }

  expect told.sorted() == attributes(tab, ".map .town", "data-tip")
}

test "a draft has a table of its regions, which leads to its map" {
  tab = open_small_year("/?scheme=official&sheet=draft")
  official = tab.texts(css(".tables tbody tr"))
  expect official.size == 10 and not tab.is_visible("Draft regions")
  tab.click("Start a draft")
  expect tab.texts(css(".tables tbody tr")) == official
  tab.click("As traveled")
  tab.click("Start a draft")
  expect tab.texts(css(".tables tbody tr > :nth-child(7)")).sorted() == ["141", "50"]
  tab.click("Official")
  tab.click(css(".tables td button", text: "Santa Iolanda"))
  expect tab.texts(css(".panel h2")) == ["Santa Iolanda"] and tab.count(css(".map.draft")) == 1
}

test "a draft has a column in the table of towns, and in its download" {
  tab = open_official_draft("&sheet=towns")
  tab.type(css(".tables input[type=search]"), "Jacitinã")
  wait(1s)
  expect cells(tab, 1)[2..] == ["Chapada", "Santa Iolanda", "Chapada", "No hospital"]
  tab.click("Download all towns")
  lines = tab.downloads()[0].text().lines()
  expect lines[0].ends_with(",traveled status,draft region,draft status")
  expect lines.count(
    line => line.starts_with("Jacitinã,") and line.ends_with(",Missed,Met,Chapada,Missed")
  ) == 1
}
