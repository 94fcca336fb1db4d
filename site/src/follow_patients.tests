import test_tabs { BrowserTab, css, open_tab, wait }
import text_search
import ./app
import ./helpers/page {
  draft_summary, drawn_regions, header, open_counts, open_official_draft, save_name, standing,
  totals,
}
import ./made_up/state { towns }

with test_tabs

// Clicks the button and returns the towns that the page lists, having checked them against the map.
fn follow(tab: BrowserTab) -> List<Text> {
  before = drawn_regions(tab)
  tab.click("Follow the patients")
  var changed = List<Text>()
  for town, region in drawn_regions(tab) {
    if region != before[town] {
      changed.push("{towns[town].name}, from {before[town]} to {region}")
    }
  }

  listed = tab.texts(css(".followed li"))
  expect listed.sorted() == changed.sorted()
  said = match listed.size {
    0 => "No town moved."
    1 => "1 town moved."
    else => "{listed.size} towns moved."
  }

  expect tab.texts(css(".fixed strong, .followed h3")) == [said, said]
  listed
}

// Opens counts of urgent admissions in general medicine, each as a home, a hospital and a number.
fn open_trips(tab: BrowserTab, trips: [(Text, Text, Int)]) {
  rows = trips.map(((home, hospital, count)) => "2026,{home},{hospital},general,urgent,{count}\n")
  open_counts(tab, "trips.csv", header + rows.join(""))
}

fn open_traveled_draft() -> BrowserTab {
  tab = open_tab("/?year=2025&target=80")
  tab.click("Start a draft")
  tab
}

test "towns follow their patients in the made-up counts, and a reload keeps them there" {
  tab = open_traveled_draft()
  expect draft_summary(tab) == (4, 0, totals("34,260"))
  expect follow(tab) == [
    "Alto do Ipê, from Serra da Glória to Santa Iolanda",
    "Caritinã, from Barra do Jatobá to Porto Araçá",
    "Mararema, from Barra do Jatobá to Santa Iolanda",
    "Morro do Ipê, from Santa Iolanda to Barra do Jatobá",
  ]
  expect tab.count(css(".held")) == 0
  expect standing(tab, "Barra do Jatobá")
    == ("36 towns", "It treats 88% of its own: 64,122 of 72,110 admissions.")
  expect draft_summary(tab).2 == totals("33,854")
  expect tab.texts(css(".list-traveled .balance")) == [totals("34,260")]
  tab.reload()
  expect draft_summary(tab).2 == totals("33,854")
}

test "a click that moves no town is no step, so one Undo takes back the click before it" {
  tab = open_traveled_draft()
  before = drawn_regions(tab)
  expect follow(tab).size == 4
  expect follow(tab) == []
  tab.click("Undo")
  expect drawn_regions(tab) == before and draft_summary(tab).2 == totals("34,260")
  expect tab.count(css(".followed")) == 0
}

test "the button and its list are only shown with the draft" {
  tab = open_traveled_draft()
  tab.click("Follow the patients")
  for map in ["Official", "As traveled"] {
    tab.click(map)
    expect not tab.is_visible("Follow the patients") and tab.count(css(".followed")) == 0
  }
}

test "a region's hospitals count together" {
  tab = open_official_draft()
  open_trips(tab, [
    ("Jacitinã", "Santa Iolanda", 30),
    ("Jacitinã", "Vale do Cedro", 20),
    ("Jacitinã", "Pedra Sonora", 40),
    ("Jacitinã", "Umburana", 35),
  ])
  expect draft_summary(tab).2 == totals("90")
  expect follow(tab) == ["Jacitinã, from Chapada to Agreste"]
  expect standing(tab, "Jacitinã")
    == ("14 towns", "It treats 40% of its own: 50 of 125 admissions.")
  expect tab.is_visible("▼ Misses the 70% target") and draft_summary(tab).2 == totals("75")
}

const tied: List<(Text, Text, Int)> = [
  ("Jacitinã", "Pedra Sonora", 40), ("Jacitinã", "Santa Iolanda", 40),
]

test "a tie between other regions goes to the first name" {
  set_time_limit(2m)
  (name, winner) = each(("Agreste", "Agreste"), ("Vila", "Serras"), ("águas", "águas"))
  tab = open_official_draft("&town=Santa Iolanda")
  open_trips(tab, tied)
  if name != "Agreste" {
    tab.click("Rename")
    save_name(tab, name)
  }

  expect follow(tab) == ["Jacitinã, from Chapada to {winner}"]
}

test "a town stays if its own region ties for the most" {
  tab = open_official_draft()
  open_trips(tab, tied + [("Jacitinã", "Umburana", 40)])
  expect follow(tab) == [] and tab.count(css(".held")) == 0
}

test "towns follow the chosen care" {
  set_time_limit(2m)
  (care, region) = each(
    ("All specialties", "Serras"),
    ("Oncology", "Agreste"),
    ("Elective", "Agreste"),
    ("Cardiology", "Chapada"),
  )

  tab = open_official_draft()
  rows =
    "2026,Jacitinã,Santa Iolanda,oncology,elective,50\n2026,Jacitinã,Pedra Sonora,general,urgent,60"
  open_counts(tab, "care.csv", header + rows)
  tab.click(care)
  expect follow(tab)
    == if region == "Chapada" { [] } else { ["Jacitinã, from Chapada to {region}"] }
}

test "every town is judged by the draft as it stood, whatever the target and the size limit" {
  set_time_limit(2m)
  tab = open_official_draft(each("", "&target=100&limit=5"))
  open_trips(tab, [("Vale do Cedro", "Porto Araçá", 100), ("Morro do Tatu", "Vale do Cedro", 10)])
  expect draft_summary(tab).2 == totals("100")
  expect follow(tab) == ["Vale do Cedro, from Agreste to Metropolitana"]
  expect draft_summary(tab).2 == totals("10")
  expect follow(tab) == ["Morro do Tatu, from Agreste to Metropolitana"]
  expect draft_summary(tab).2 == totals("0")
}

test "a region is gone when its last town follows its patients, and Undo brings it back" {
  tab = open_official_draft("&town=Ilha Serena")
  open_trips(tab, [("Ilha Serena", "Ilha Serena", 20), ("Ilha Serena", "Serra da Glória", 30)])
  tab.click("Make it a new region")
  save_name(tab, "Ilhas")
  expect follow(tab) == ["Ilha Serena, from Ilhas to Litoral Sul"] and draft_summary(tab).0 == 10
  tab.click("Undo")
  expect draft_summary(tab).0 == 11 and drawn_regions(tab).has("Ilhas")
}

test "a town is held back if it couldn't reach its region, or would cut another off" {
  tab = open_official_draft()

  // Umburana is far from Metropolitana. Rancho do Ingá borders Carirema's region, Zona da Mata, but
  // it's Ilha Serena's only way to the rest of Litoral Sul.
  open_trips(tab, [
    ("Umburana", "Porto Araçá", 9),
    ("Rancho do Ingá", "Carirema", 9),
    ("Jacitinã", "Santa Iolanda", 9),
  ])
  held: List<Text> = [
    "2 towns were held back, as moving either or both would leave a region in pieces.",
  ]
  expect follow(tab) == ["Jacitinã, from Chapada to Agreste"] and tab.texts(css(".held")) == held
  expect follow(tab) == [] and tab.texts(css(".held")) == held
  tab.click("Undo")
  expect draft_summary(tab).2 == totals("27")
}

test "two towns that can move only together do" {
  set_time_limit(2m)
  tab = open_tab("/?specialty=cardiology&urgency=elective&limit=15")
  tab.click("Start a draft")
  expect draft_summary(tab).2 == totals("2,633")
  listed = follow(tab)
  for town in ["Buriti Fundo", "Vale do Caju"] {
    expect listed.has("{town}, from Buriti Fundo to Barra do Jatobá")
  }

  expect listed.size == 23
    and tab.texts(css(".held")) == [
      "21 towns were held back, as moving any one or two of them would leave a region in pieces.",
    ]
  expect draft_summary(tab).2 == totals("2,127")
  tab.click("Undo")
  expect draft_summary(tab).2 == totals("2,633")
}

test "with many towns held back, each region ends at a known size, and a second click moves none" {
  set_time_limit(2m)
  tab = open_official_draft("&specialty=oncology")
  expect draft_summary(tab).2 == totals("10,357")
  expect follow(tab).size == 55 and tab.has_text(css(".held"), "26 towns were held back")
  expect draft_summary(tab).0 == 10 and draft_summary(tab).2 == totals("6,350")
  regions = drawn_regions(tab)
  for (name, size) in [
    ("Metropolitana", 29), ("Agreste", 26), ("Vale do Jatobá", 22), ("Sertão", 15),
    ("Litoral Sul", 12), ("Serras", 9), ("Litoral Norte", 7), ("Gerais", 3), ("Chapada", 1),
    ("Zona da Mata", 1),
  ] {
    expect regions.count(region => region == name) == size
  }

  expect follow(tab) == [] and tab.has_text(css(".held"), "26 towns were held back")
}

test "a long list leaves the map its size, and one Undo takes it all back" {
  set_time_limit(2m)
  tab = open_official_draft()
  tab.resize(each(340, 900, 1280), 720)
  (before, frame) = (tab.address(), tab.bounding_box(css(".frame")))
  listed = follow(tab)
  expect listed.size == 38 and listed == listed.sorted_by(it => text_search.fold(it))
  expect tab.has_text(css(".held"), "7 towns were held back")
  expect draft_summary(tab).2 == totals("56,407")
  after = tab.bounding_box(css(".frame"))
  expect after.width == frame.width and after.height >= frame.height
  for part in ["html", ".panel", ".followed ul"] {
    expect not tab.overflows_horizontally(css(part))
  }

  tab.click("Undo")
  expect tab.address() == before
}

test "the list goes when another draft's link is pasted in" {
  tab = open_official_draft()
  official = tab.address()
  tab.click("Follow the patients")
  expect tab.count(css(".followed")) == 1
  tab.visit(official)
  wait(1s)
  expect tab.count(css(".followed")) == 0 and draft_summary(tab).2 == totals("69,799")
}
