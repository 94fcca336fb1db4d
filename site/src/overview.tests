import test_tabs { css, wait }
import ./app
import ./drawing/shapes { town_shapes }
import ./helpers/page { attributes, open_small_year }
import ./helpers/places { towns_in }
import ./made_up/official { OfficialRegion, assigned }

with test_tabs

test "the overview compares the two maps" {
  tab = open_small_year()

  // Of 2,200 admissions, 410 cross an official boundary and 191 a traveled one. Those that pass a
  // nearer hospital are Porto Araçá's 50, and the 30 and 11 that Jacitinã sends there.
  expect tab.texts(css(".panel h2")) == ["19% of admissions cross an official boundary."]
  expect tab.is_visible(
    "With the regions as traveled, 9% do. There were 2,200 in all, and 4% passed a nearer hospital."
  )
  expect tab.texts(css(".balance"))
    == ["Between regions, 191 sent = 191 received", "Between regions, 410 sent = 410 received"]
  expect tab.texts(css(".panel h3 small"))
    == ["2 of 2 treat 70% of their own", "2 of 10 treat 70% of their own"]
  expect tab.texts(css(".list-official .region:not(.missed)"))
    == ["Metropolitana 95%", "Agreste 85%"]
  expect tab.texts(css(".list-official .missed .share")).filter(it => it != "▼ –") == ["▼ 13%"]
  expect tab.attribute(css(".list-official li:first-child .filled"), "style") == "width: 95.8%;"
}

test "the official map marks the regions that miss the target, as the target moves" {
  tab = open_small_year()
  tab.click("Official")
  expect tab.count(css(".map.traveled")) == 0
  expect tab.count(css(".map .short")) == 8
  expect attributes(tab, "path.crossing", "data-trip").has("Jacitinã → Santa Iolanda")
  expect tab.texts(css(".map .labels .missed")).has("Chapada▼ 13%")
  expect tab.attribute(css(`.map .short[data-region="Chapada"]`), "d")
    == towns_in(:chapada).map(town => town_shapes[town]).join("")

  // Agreste keeps 600 of 700, which is 85.7%.
  tab.type("Target", "85")
  expect tab.count(css(`.map .short[data-region="Agreste"]`)) == 0
  tab.type("Target", "86")
  expect tab.count(css(`.map .short[data-region="Agreste"]`)) == 1
}

test "each map can have the other's boundaries over it" {
  tab = open_small_year()
  traveled = tab.attribute(css(".map .boundaries"), "d")
  tab.click("Overlay official lines")
  official = tab.attribute(css(".map .overlay"), "d")
  tab.click("Official")
  expect tab.attribute(css(".map .boundaries"), "d") == official and official != traveled
  expect tab.attribute(css(".map .overlay"), "d") == traveled
  tab.click("Overlay traveled lines")
  expect tab.count(css(".overlay")) == 0
}

test "the maps side by side follow each official region's towns into the traveled ones" {
  // Only Porto Araçá treats anyone for this, so the whole state is its region.
  tab = open_small_year("/?specialty=neurosurgery&target=100")
  sizes = OfficialRegion.all.map(region => (region.label, assigned.count(it => it == region)))
  expect attributes(tab, ".ribbon", "data-tip")
    == sizes.map(((name, size)) => "{size} towns of {name} in Porto Araçá").sorted()
  expect tab.has_text(css(".strays"), "For {125 - sizes[0].1} of the 125 towns")
  expect tab.texts(css(".small-official figcaption"))
    == ["Official: 10 regions, 10 below the target"]
  expect tab.texts(css(".small-traveled figcaption"))
    == ["As traveled: 1 region, 0 below the target"]
  tab.click(css(`.small-official [data-town="Umburana"]`))
  expect tab.texts(css(".panel h2")) == ["Chapada"]
  wait(1s)
  expect tab.bounding_box(css(".panel h2")).y > 0.0
}

test "care that nobody was admitted for says so" {
  tab = open_small_year()
  tab.click("Pediatrics")
  expect tab.texts(css(".panel h2")) == ["There are no admissions of this kind."]
}

test "the ribbons and the small maps mark the regions that miss the target" {
  tab = open_small_year()
  short = OfficialRegion.all
    .filter(it => it != :metropolitan and it != :agreste)
    .map(it => Text(it.label))
    .sorted()
  expect attributes(tab, ".small-official .short", "data-region") == short
  expect tab.count(css(".small-traveled .short")) == 0
  expect tab.texts(css(".post.missed text")).sorted() == short.map(name => "▼ {name}")
}

test "a region that treats nobody has no main hospital to be outside of" {
  expect open_small_year("/?specialty=pediatrics")
    .has_text(css(".strays"), "For 0 of the 125 towns")
}
