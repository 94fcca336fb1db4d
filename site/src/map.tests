import test_tabs { BrowserTab, css, open_tab, role, wait }
import ./app
import ./drawing/arcs { Arc }
import ./helpers/page { attributes, open_small_year, region_of }
import ./helpers/places { number_of, town_drawn_at }
import ./made_up/plane { Point }
import ./made_up/state { towns }
import ./rules/flows { Flow }

with test_tabs

test "towns join the hospital that they use, and trips between regions stand out" {
  tab = open_small_year()
  for town in ["Jacitinã", "Campo do Umbu"] { expect region_of(tab, town) == "Santa Iolanda" }
  expect region_of(tab, "Ibinhama") == "Porto Araçá"

  // Porto Araçá keeps 1,150 of 1,200, and Santa Iolanda 859 of 1,000.
  expect tab.texts(css(".map .labels text")).sorted() == ["Porto Araçá95%", "Santa Iolanda85%"]
  expect attributes(tab, "path.inside", "data-trip")
    == ["Ibinhama → Porto Araçá", "Jacitinã → Campo do Umbu", "Jacitinã → Santa Iolanda"]
  expect attributes(tab, "path.crossing", "data-trip")
    == ["Jacitinã → Porto Araçá", "Porto Araçá → Santa Iolanda", "Santa Iolanda → Porto Araçá"]
}

test "a specialty or an urgency redraws the flows and the hospitals" {
  tab = open_small_year()
  tab.click("Neurosurgery")
  expect attributes(tab, ".flows path", "data-trip") == ["Santa Iolanda → Porto Araçá"]
  expect attributes(tab, ".hospital", "data-hospital")
    == ["Barra do Jatobá", "Porto Araçá", "Serra da Glória"]
  tab.click("Oncology")
  tab.click("Urgent")
  expect attributes(tab, ".flows path", "data-trip") == ["Jacitinã → Santa Iolanda"]
}

test "zooming in names the towns, and dragging the map selects nothing" {
  tab = open_tab("/")
  tab.resize(1440, 900)
  expect tab.count(css(".town-names")) == 0
  tab.click("Zoom in")
  wait(1s)
  expect tab.texts(css(".town-names text")).has("Jacitinã")
  tab.point_at(css(".frame"), 300.0, 300.0)
  tab.pointer_down()
  tab.point_at(css(".frame"), 340.0, 320.0)
  tab.pointer_up()
  expect tab.count(css(".selected")) == 0
  wait(1s)
  tab.pointer_down()
  tab.pointer_up()
  expect tab.count(css(".selected")) == 1
}

test "the specialty buttons count the regions for the chosen urgency" {
  tab = open_small_year()
  tab.click("Emergency")
  expect tab.texts(css(".specialty small"))
    == ["1 region"] + List<Text>.filled(6, "No admissions") + ["1 region"]
}

test "the target decides the merging, on the map and on the buttons" {
  // Santa Iolanda's region keeps 85.9% of its own.
  tab = open_small_year()
  tab.type("Target", "85")
  expect region_of(tab, "Jacitinã") == "Santa Iolanda"
  expect tab.texts(css(".specialty[aria-pressed=true] small")) == ["2 regions"]
  tab.type("Target", "86")
  expect tab.texts(css(".map .labels text")) == ["Porto Araçá100%"]
  expect tab.texts(css(".specialty[aria-pressed=true] small")) == ["1 region"]
}

test "regions grow to the size limit and no further, and the buttons mark them by the chosen target" {
  tab = open_small_year("/?limit=5&target=90")
  regions = attributes(tab, ".map .town", "data-region")
  expect regions.map(region => regions.count(other => other == region)).max() == 5

  // Only Porto Araçá's region treats 90% of its own.
  short = Set.of(regions).size - 1
  expect tab.count(css(".map .short")) == short
  expect tab.texts(css(".specialty[aria-pressed=true] .missed")) == ["▼ {short}"]
}

test "a trip is as wide as its admissions, against the largest between two towns" {
  tab = open_small_year()
  (home, hospital) = (number_of("Santa Iolanda"), number_of("Porto Araçá"))
  arc = Arc { flow: Flow { home, hospital, admissions: 100 }, width: 12.0 * 100.0 / 219.0 }
  expect tab.attribute(css(`.flows [data-trip="Santa Iolanda → Porto Araçá"]`), "d")
    == arc.path(1.0)
}

test "a town is named even if its own region's label has been left out" {
  // Caripoema is a region by itself here, and its neighbors' labels leave no room for its own.
  tab = open_tab("/?specialty=general&town=Caripoema")
  tab.resize(1440, 900)
  expect tab.texts(css(".pin")) == ["Caripoema"]

  // Before any merge, every town is a region, and those with no hospital get no label.
  tab.type("Merges made", "0")
  tab.click("Zoom in")
  wait(1s)
  expect tab.texts(css(".town-names text")).has("Jacitinã")
}

// Every town that the map names, whether by a region's label, beside its seat or over the pin.
fn named_towns(tab: BrowserTab) -> List<Text> {
  tab.texts(css(".map.traveled .labels tspan:first-child, .town-names text, .pin text")).sorted()
}

test "zoomed in, the map names every town once, however it's divided" {
  tab = open_tab(each("/?specialty=general", "/?specialty=oncology&limit=5&town=Umburana"))
  tab.resize(1440, 900)
  tab.click("Zoom in")
  wait(1s)
  everyone = towns.map(town => town.name).sorted()
  expect named_towns(tab) == everyone
  for step in [0, 40, 80] {
    tab.type("Merges made", "{step}")
    expect named_towns(tab) == everyone
  }

  tab.click("Official")
  expect named_towns(tab) == everyone
}

test "zoomed out, the pinned town is named once, whichever region it leads" {
  set_time_limit(5m)
  tab = open_tab("/?specialty=general&limit=5")
  for hub in tab.texts(css(".list-traveled .name")) {
    tab.type("Find a town", hub)
    tab.click(role(:option, hub))
    expect named_towns(tab).count(name => name == hub) == 1
  }
}

// Returns each line of a label that the browser has drawn over one of these marks.
fn overprinted(tab: BrowserTab, marks: [Text]) -> List<Text> {
  boxes = marks.map(mark => tab.bounding_box(css(mark)))
  var found = List<Text>()
  for label in 1..=tab.count(css(".map .labels text")) {
    for line in 1..=2 {
      words = css(".map .labels text:nth-of-type({label}) tspan:nth-of-type({line})")
      a = tab.bounding_box(words)
      if boxes.any(
        b => a.x < b.x + b.width
          and b.x < a.x + a.width
          and a.y < b.y + b.height
          and b.y < a.y + a.height
      ) {
        found.append(tab.texts(words))
      }
    }
  }

  found
}

test "no label is under the pin or its town's name" {
  tab = open_tab("/?specialty=obstetrics&limit=10&target=85&town=Jacitinã")
  tab.resize(each(390, 1280, 1440), 900)
  expect tab.texts(css(".pin")) == ["Jacitinã"] and named_towns(tab).has("Santa Iolanda")
  expect overprinted(tab, [".pin text", ".pin path"]) == []
}

test "no official region's label covers a hospital" {
  tab = open_tab("/?specialty=cardiology&scheme=official&town=Umburana")
  tab.resize(each(1280, 1440, 1920), 900)
  hospitals = attributes(tab, ".hospital", "data-hospital")
  expect hospitals.has("Areia Clara") and tab.count(css(".map .labels text")) == 10
  expect overprinted(tab, hospitals.map(name => `[data-hospital="` + name + `"]`)) == []
}

const maps: List<Text> = [".map", ".small-official svg", ".small-traveled svg"]

fn labeled(tab: BrowserTab, map: Str) -> List<Text> {
  tab.texts(css("{map} .labels tspan:first-child"))
}

// Returns each label whose middle the browser has drawn on another region, or nearer to one.
fn misplaced(tab: BrowserTab, map: Str) -> List<Text> {
  // The viewBox is 730 by 660, and is centered on (375, 335).
  frame = tab.bounding_box(css(map))
  km = max(730.0 / frame.width, 660.0 / frame.height)
  names = labeled(tab, map)
  var found = List<Text>()
  for i, box in tab.bounding_boxes(css("{map} .labels text")) {
    town = town_drawn_at(Point {
      x: 375.0 + km * (box.x + box.width / 2.0 - frame.x - frame.width / 2.0),
      y: 335.0 + km * (box.y + box.height / 2.0 - frame.y - frame.height / 2.0),
    })

    under = tab.attribute(css("{map} [data-town='{towns[town].name}']"), "data-region") else ""
    if under != names[i] { found.push("{names[i]} on {under}") }
  }

  found
}

test "no label's middle is on another region, on the large map or the small ones" {
  set_time_limit(2m)
  tab = open_tab(each("/?specialty=general", "/?limit=10"))
  for (width, height) in [(1366, 650), (1440, 900), (390, 800)] {
    tab.resize(width, height)
    for map in maps { expect misplaced(tab, map) == [] }
  }
}

test "nor is one during the replay, zoomed in, or beside a pin" {
  set_time_limit(2m)
  tab = open_tab("/?specialty=general&town=Itarema")
  tab.resize(1366, 650)
  expect misplaced(tab, ".map") == []
  for step in [0, 60] {
    tab.type("Merges made", "{step}")
    expect misplaced(tab, ".map") == []
  }

  tab.click("Zoom in")
  wait(1s)
  expect misplaced(tab, ".map") == []
}

test "on a laptop, the largest regions keep their labels among many small ones" {
  tab = open_tab("/?specialty=general")
  for (width, height) in [(1366, 650), (1440, 900)] {
    tab.resize(width, height)
    expect labeled(tab, ".map")[..7] == [
      "Porto Araçá", "Santa Iolanda", "Serra da Glória", "Barra do Jatobá", "Pedra Sonora",
      "Areia Clara", "Juazeiro Velho",
    ]
  }
}

test "of those small ones, just the few that have no room go without a label" {
  tab = open_tab("/?specialty=general")
  regions = tab.texts(css(".list-traveled .name"))
  expect regions.size == 18
  tab.resize(1366, 650)
  expect unlabeled(tab, ".map", regions) == ["Vale do Cedro"]
  expect unlabeled(tab, ".small-traveled svg", regions)
    == ["Caripoema", "Vale do Carcará", "Vale do Cedro"]
  tab.resize(1440, 900)
  expect unlabeled(tab, ".map", regions) == ["Caripoema", "Vale do Carcará"]
}

fn unlabeled(tab: BrowserTab, map: Str, regions: [Text]) -> List<Text> {
  names = labeled(tab, map)
  regions.filter(region => not names.has(region)).sorted()
}

test "with nothing chosen, every region has its label, on every map" {
  set_time_limit(2m)
  (scheme, count) = each(("traveled", 7), ("official", 10))
  tab = open_tab("/?scheme={scheme}")
  for (width, height) in [(1366, 650), (1440, 900), (390, 800)] {
    tab.resize(width, height)
    expect maps.map(map => labeled(tab, map).size) == [count, 10, 7]
    for map in maps { expect misplaced(tab, map) == [] }
  }
}
