import test_tabs { css, open_tab }
import ./helpers/page { open_official_draft, region_of }
import ./made_up/admissions

with test_tabs

test "a specialty redraws the regions, and the address keeps the choice" {
  tab = open_tab("/")
  expect region_of(tab, "Areia Clara") == "Areia Clara"
  tab.click("Neurosurgery")
  expect region_of(tab, "Areia Clara") == "Porto Araçá"
  expect tab.address() == "/?specialty=neurosurgery"
  tab.reload()
  expect region_of(tab, "Areia Clara") == "Porto Araçá"
}

test "regions are marked only when the size limit keeps them from the target" {
  tab = open_tab("/")
  expect tab.count(css(".map .short")) == 0
  tab.type("Size limit", "10")
  short = tab.count(css(".map .short"))
  expect short > 0 and tab.count(css(".list-traveled .region.missed")) == short
  expect tab.texts(css(".specialty[aria-pressed=true] .missed")) == ["▼ {short}"]
}

test "an address with impossible choices shows the usual ones" {
  tab = open_tab("/?target=400&limit=0&specialty=magic")
  expect tab.texts(css("output")) == ["70%", "None"]
}

test "the slider stands at the size limit that the address gives" {
  limit = each(5, 7, 64)
  tab = open_tab("/?limit={limit}")
  expect tab.value("Size limit") == "{limit}" and tab.texts(css("output"))[1] == "{limit} towns"
}

test "the page fits a phone, a tablet and a laptop" {
  tab = open_tab("/?town=Umburana&lens=bypasses&sheet=bypasses")
  for width in [340, 900, 1280] {
    tab.resize(width, 720)
    expect not tab.overflows_horizontally(css("html"))
      and not tab.overflows_horizontally(css(".panel"))
    expect tab.bounding_box(css(".frame")).height > 300.0
  }
}

test "the page survives being clicked at random" {
  set_time_limit(3m)
  open_tab("/").run_random_steps(50)
}

test "so does a page with a draft that's being edited" {
  set_time_limit(3m)
  open_official_draft("&town=Vale do Cedro&sheet=towns").run_random_steps(50)
}

test "each year shows its own admissions" {
  tab = open_tab("/")
  tab.type("Year", "2024")
  total = admissions.counts_in(2024).sum(count => count.admissions)
  expect tab.has_text(css(".panel header"), "There were {total.with_commas()} in all")
  expect tab.address() == "/?year=2024"
}
