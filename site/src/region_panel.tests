import test_tabs { css, open_tab }
import ./app
import ./drawing/shapes { outline }
import ./helpers/page { attributes, click_town, open_small_year }
import ./helpers/places { towns_in }
import ./made_up/official { OfficialRegion, assigned }
import ./made_up/state { towns }

with test_tabs

test "a region shows what it sends away" {
  tab = open_small_year()
  click_town(tab, "Jacitinã")
  expect tab.texts(css(".panel h2")) == ["Santa Iolanda"]
  expect tab.is_visible("Meets the 70% target")
  expect tab.is_visible("It treats 85% of its own: 859 of 1,000 admissions.")
  expect tab.texts(css(".lens strong")) == ["50", "141", "41"]

  // That's 100 stays of 11 days, 30 of 5 and 11 of 6, which make 1,316 days.
  expect tab.is_visible("Its residents fill about 4 beds in other regions on an average day.")
  expect tab.texts(css(".partners .bar")) == ["Porto Araçá 141"]
  expect tab.texts(css(".kinds .bar")) == ["Neurosurgery 100", "General medicine 30", "Oncology 11"]
  expect tab.texts(css(".routes .trip"))
    == ["Santa Iolanda → Porto Araçá 100", "Jacitinã → Porto Araçá 41"]
  expect attributes(tab, ".flows path", "data-trip")
    == ["Jacitinã → Porto Araçá", "Santa Iolanda → Porto Araçá"]
}

test "an official region shows what it imports, and leads to where it comes from" {
  tab = open_small_year("/?scheme=official&town=Santa%20Iolanda")
  expect tab.texts(css(".panel h2")) == ["Agreste"]
  tab.click(css(".lens.imports"))
  expect tab.texts(css(".partners .bar")) == ["Chapada 219", "Metropolitana 50"]
  expect tab.is_visible("Patients from other regions fill about 4 beds here on an average day.")
  expect attributes(tab, ".flows path", "data-trip")
    == ["Jacitinã → Santa Iolanda", "Porto Araçá → Santa Iolanda"]
  expect tab.attribute(css(".partners button:last-child .length"), "style") == "width: 22.8%;"
  tab.click("Oncology")
  expect tab.texts(css(".kinds .bar")) == ["Elective 250", "Urgent 19"]
  tab.click(css(".partners button", text: "Chapada 219"))
  expect tab.texts(css(".panel h2")) == ["Chapada"] and tab.is_visible("▼ Misses the 70% target")
  expect tab.is_visible("Nobody comes here from another region.")
}

test "a trip bypasses only a hospital that offers its specialty" {
  tab = open_small_year("/?scheme=official&town=Jacitinã&lens=bypasses")

  // Campo do Umbu is nearest, so it's passed for general medicine. It has no oncology, so the 219
  // who go to Santa Iolanda for that pass nothing.
  expect tab.texts(css(".detour")) == [
    "Jacitinã → Porto Araçá 30 General medicine, 231 km. Campo do Umbu offers it at 47 km.",
    "Jacitinã → Porto Araçá 11 Oncology, 231 km. Santa Iolanda offers it at 49 km.",
  ]
  expect tab.has_text(css(".summary"), "14% of its residents' admissions")
  expect attributes(tab, ".hospital:has(.ring)", "data-hospital")
    == ["Campo do Umbu", "Santa Iolanda"]
  click_town(tab, "Ibinhama")
  expect tab.texts(css(".detour small")) == ["Oncology, 201 km. Their own town offers it."]
  tab.click("Emergency")
  expect tab.count(css(".detour")) + tab.count(css(".map .ring")) == 0
}

test "pointing at a trip names its towns on the map, until its list changes" {
  tab = open_small_year("/?scheme=official&town=Jacitinã&lens=bypasses")
  tab.hover(css(".detour:first-of-type"))
  expect tab.texts(css(".spotlight text")) == ["Jacitinã", "Porto Araçá", "Campo do Umbu"]
  expect tab.texts(css(".spotlight .passed")) == ["Campo do Umbu"]
  tab.hover(css("h1"))
  expect tab.count(css(".spotlight")) == 0
  tab.focus(css(".detour:last-of-type button"))
  expect tab.texts(css(".spotlight .passed")) == ["Santa Iolanda"]
  tab.press("escape")
  click_town(tab, "Ibinhama")
  expect tab.count(css(".spotlight")) == 0
}

test "the selection follows its town as the regions are redrawn, until it's closed" {
  tab = open_tab("/")
  tab.click(css(".list-traveled li:nth-child(6) button"))
  expect tab.texts(css(".panel h2")) == ["Areia Clara"]
  tab.click("Neurosurgery")
  expect tab.texts(css(".panel h2")) == ["Porto Araçá"]
  tab.click("Official")
  expect tab.texts(css(".panel h2")) == ["Litoral Norte"]
  tab.click("Whole state")
  expect tab.count(css(".selected")) == 0 and tab.count(css(".list-official")) == 1
  expect tab.count(css(".faded")) == 0
}

test "a region lists its towns on the other map, and leads there" {
  // The whole state is one traveled region for this care.
  tab = open_small_year("/?scheme=official&town=Ibinhama&specialty=neurosurgery")
  members = towns_in(:metropolitan).map(town => towns[town])
  residents = members.sum(town => town.population).with_commas()
  expect tab.texts(css(".about")) == ["Official · 9 towns · {residents} residents"]
  expect tab.texts(css(".overlaps button")) == ["9 in Porto Araçá"]
  expect tab.texts(css(".overlaps small")) == [members.map(town => town.name).sorted().join(", ")]
  tab.click(css(".overlaps p:first-of-type button"))
  expect tab.has_text(css(".about"), "As traveled · ") and tab.count(css(".map.traveled")) == 1
}

test "a region that the size limit keeps from the target says so" {
  tab = open_tab("/?specialty=neurosurgery&limit=5&town=Umburana")
  expect tab.has_text(css(".standing"), "Joining any neighbor would break the size limit.")
}

test "a town that doesn't exist selects nothing" {
  expect open_tab("/?town=Atlantis").count(css(".list-official")) == 1
}

test "a town is found without its accents, and pinned on the map" {
  tab = open_small_year("/?scheme=official")
  tab.type("Find a town", "jacitina ")
  tab.press("enter")
  expect tab.texts(css(".panel h2")) == ["Chapada"] and tab.texts(css(".pin")) == ["Jacitinã"]
  expect tab.value("Find a town") == ""
  tab.type("Find a town", "zzz")
  expect tab.is_visible("No matches")
}

test "an official region isn't said to be kept from the target by the size limit" {
  tab = open_small_year("/?scheme=official&town=Jacitinã&limit=5")
  expect tab.texts(css(".standing p")) == ["It treats 13% of its own: 40 of 300 admissions."]
}

test "the map outlines the selected region, and fades every town outside it" {
  tab = open_small_year("/?scheme=official")
  for (name, region) in [
    ("Jacitinã", OfficialRegion.chapada),
    ("Ibinhama", OfficialRegion.metropolitan),
  ] {
    click_town(tab, name)
    expect attributes(tab, ".map .town:not(.faded)", "data-town")
      == towns_in(region).map(town => towns[town].name).sorted()
    inside = assigned.map(other => if other == region { Size(1) } else { 0 })
    expect tab.attribute(css(".map .selected"), "d") == outline(inside, 1)
  }
}

test "a name that's pasted with a no-break space still finds its town" {
  tab = open_tab("/")
  tab.type("Find a town", "Jacitinã\u{a0}")
  tab.press("enter")
  expect tab.texts(css(".pin")) == ["Jacitinã"]
}
