import codec
import crc
import test_tabs { BrowserTab, css, open_tab }
import ./drawing/shapes { town_shapes }
import ./made_up/official { OfficialRegion, assigned }
import ./made_up/plane { Point }
import ./made_up/state { towns }
import ./rules/draft { Name, name_from }

pub const header = "year,home,hospital,specialty,urgency,admissions\n"

pub fn region_of(tab: BrowserTab, town: Str) -> Text? {
  tab.attribute(css(`.map.traveled [data-town="` + town + `"]`), "data-region")
}

pub fn open_file(tab: BrowserTab, name: Str, bytes: [u8]) {
  if not tab.is_visible("Choose a CSV file") { tab.click("Open counts") }
  tab.add_file(name, "text/csv", bytes)
  tab.drop_files(css(".drop-zone"), [name])
}

// A year that's small enough to work out by hand. Porto Araçá and its neighbor Ibinhama are in the
// official region Metropolitana. Santa Iolanda is in Agreste, and its neighbor Jacitinã is in
// Chapada, along with Campo do Umbu, whose small hospital has only general medicine.
const small_year = """
  2026,Porto Araçá,Porto Araçá,general,urgent,1000
  2026,Porto Araçá,Santa Iolanda,oncology,elective,50
  2026,Ibinhama,Porto Araçá,oncology,elective,150
  2026,Santa Iolanda,Santa Iolanda,general,urgent,600
  2026,Santa Iolanda,Porto Araçá,neurosurgery,emergency,100
  2026,Jacitinã,Santa Iolanda,oncology,elective,200
  2026,Jacitinã,Santa Iolanda,oncology,urgent,19
  2026,Jacitinã,Porto Araçá,general,urgent,30
  2026,Jacitinã,Porto Araçá,oncology,elective,11
  2026,Jacitinã,Campo do Umbu,general,urgent,40
  """

pub fn open_small_year(address: Str = "/") -> BrowserTab {
  tab = open_tab(address)
  open_file(tab, "small.csv", header + small_year)
  tab
}

// Returns an attribute of every element that matches, sorted by character code.
pub fn attributes(tab: BrowserTab, selector: Str, name: Str) -> List<Text> {
  List
    .filled_by(
      tab.count(css(selector)),
      i => tab.attribute(css(":nth-child({i + 1} of {selector})"), name) else "",
    )
    .sorted()
}

pub fn click_town(tab: BrowserTab, town: Str) { tab.click(css(`.map [data-town="` + town + `"]`)) }

pub fn towns_in(region: OfficialRegion) -> List<Int> {
  List.filled_by(assigned.size, town => town).filter(town => assigned[town] == region)
}

pub fn number_of(name: Str) -> Size {
  towns.find_where(town => town.name == name) else panic("no town has that name")
}

// Opens the page with a fresh draft of the official map. `choices` go on the end of its query.
pub fn open_official_draft(choices: Str = "") -> BrowserTab {
  tab = open_tab("/?scheme=official{choices}")
  tab.click("Start a draft")
  tab
}

// Each town's region on the large map, whichever that is.
pub fn drawn_regions(tab: BrowserTab) -> List<Text> {
  towns.map(
    town => tab.attribute(css(`.map [data-town="` + town.name + `"]`), "data-region") else ""
  )
}

// How many regions the draft's list has and how many it marks, with the totals under it.
pub fn draft_summary(tab: BrowserTab) -> (Int, Int, Text) {
  if tab.is_visible("Whole state") { tab.click("Whole state") }
  (
    tab.count(css(".list-draft .region")),
    tab.count(css(".list-draft .region.missed")),
    tab.texts(css(".list-draft .balance")).join(""),
  )
}

// The size and standing of a town's region.
pub fn standing(tab: BrowserTab, town: Str) -> (Text, Text) {
  click_town(tab, town)
  (tab.texts(css(".about"))[0].split_text(" · ").list()[1], tab.texts(css(".standing p"))[0])
}

pub fn totals(admissions: Str) -> Text {
  "Between regions, {admissions} sent = {admissions} received"
}

pub fn save_name(tab: BrowserTab, name: Str) {
  tab.type("Name", name)
  tab.click("Save")
}

pub fn open_draft_file(tab: BrowserTab, text: Str) {
  if not tab.is_visible("Choose a CSV file") { tab.click("Open a draft") }
  tab.add_file("theirs.csv", "text/csv", text)
  tab.drop_files(css(".drop-zone"), ["theirs.csv"])
}

// Each town's corners, read back from the path that the page draws.
const drawn_towns: List<List<Point>> = town_shapes.map(path => {
  numbers = path[1..path.size - 1].words().list().map(it => it.to_float() else panic("a number"))
  List.filled_by(numbers.size / 2, i => Point { x: numbers[2 * i], y: numbers[2 * i + 1] })
})

// The town that's drawn under a point, or off the coast the nearest one.
pub fn town_drawn_at(point: Point) -> Size {
  drawn_towns.find_where(corners => point.is_inside(corners))
    else drawn_towns.find_min_by(corners => km_to_edge(point, corners))
    else panic("there are towns")
}

// It tries ten points on each side, which is only a few kilometers long.
fn km_to_edge(point: Point, corners: [Point]) -> F64 {
  List
      .filled_by(
        10 * (corners.size - 1),
        i => corners[i / 10].toward(corners[i / 10 + 1], F64(i % 10) / 10.0).distance(point),
      )
      .min()
    else panic("a town has sides")
}

// The text of a draft's link that has this JSON in it, under the right checksum.
pub fn signed(body: Str) -> Text {
  var bytes = List<u8>()
  bytes.put_be32(crc.crc32(0, body))
  codec.base64_url(concat([bytes, body]))
}

// A literal can't be a Name, since the compiler can't tidy one to see that it's unchanged.
pub fn named(typed: [Text]) -> List<Name> { typed.map(it => name_from(it)) }
