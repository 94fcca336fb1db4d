import test_tabs { css, open_tab, role, wait }
import ./helpers/page {
  attributes, click_town, draft_summary, drawn_regions, open_official_draft, open_small_year,
  totals,
}

with test_tabs

test "a draft of the traveled map holds still as the choices change" {
  tab = open_tab("/")
  expect not tab.is_visible("Draft")
  traveled = drawn_regions(tab)
  tab.click("Start a draft")
  expect draft_summary(tab) == (7, 0, totals("43,762")) and tab.is_focused("Draft")
  tab.click("Cardiology")
  tab.type("Year", "2025")
  tab.type("Size limit", "10")
  expect draft_summary(tab) == (7, 2, totals("6,823"))
  expect tab.count(css(".map.draft")) == 1 and drawn_regions(tab) == traveled
  expect attributes(tab, ".map .short", "data-region") == ["Barra do Jatobá", "Ilha Serena"]
  click_town(tab, "Santa Iolanda")
  expect tab.has_text(css(".about"), "Draft · 38 towns")
  click_town(tab, "Barra do Jatobá")
  expect tab.texts(css(".standing p")) == ["It treats 68% of its own: 3,345 of 4,918 admissions."]
  click_town(tab, "Ilha Serena")
  expect tab.texts(css(".standing p")) == ["It treats 0% of its own: 0 of 989 admissions."]
}

test "a draft of the official map has its regions and figures, and outlasts the counts" {
  tab = open_small_year("/?scheme=official")
  official = drawn_regions(tab)
  tab.click("Start a draft")
  expect draft_summary(tab) == (10, 8, totals("410")) and tab.is_disabled("Start a draft")
  expect attributes(tab, "path.crossing", "data-trip").has("Jacitinã → Santa Iolanda")
  tab.click("Open counts")
  tab.click("Use the made-up counts")
  expect draft_summary(tab) == (10, 5, totals("69,799")) and drawn_regions(tab) == official
}

test "starting during the replay copies the finished map, in place of the earlier draft" {
  tab = open_official_draft()
  tab.click("As traveled")
  tab.type("Merges made", "3")
  tab.click("Start a draft")
  expect draft_summary(tab) == (7, 0, totals("43,762"))
  expect Set.of(attributes(tab, ".map.draft .town", "data-region")).size == 7
}

test "while the draft is shown, the overlay, overlaps and ribbons set it against the official map" {
  tab = open_tab("/?scheme=official&specialty=neurosurgery&overlay=true")
  official = tab.attribute(css(".map .boundaries"), "d")
  tab.click("As traveled")
  ribbons = attributes(tab, ".ribbon", "data-tip")
  tab.click("Start a draft")
  tab.click("Obstetrics")
  expect tab.is_checked("Overlay official lines")
  expect tab.attribute(css(".map .overlay"), "d") == official
  expect attributes(tab, ".ribbon", "data-tip") == ribbons
  expect tab.has_text(css(".small-draft figcaption"), "Draft: 3 regions")
  tab.click(css(`.small-draft [data-town="Ibinhama"]`))
  expect tab.texts(css(".overlaps h3")) == ["Its towns on the official map"]
  tab.click(css(".overlaps button", text: "9 in Metropolitana"))
  expect tab.count(css(".map.official")) == 1 and tab.count(css(".small-traveled")) == 1
}

test "a reload keeps the draft, even while another map is shown" {
  tab = open_official_draft()
  tab.click("As traveled")
  tab.reload()
  expect tab.count(css(".map.traveled")) == 1 and tab.count(role(:alert)) == 0
  expect draft_summary(tab) == (10, 5, totals("69,799"))
}

test "a damaged link keeps its other choices, with a notice and no draft" {
  sent = open_official_draft("&specialty=cardiology&town=Umburana").address()
  (choices, _) = sent.cut('#')
  tab = open_tab(each("{choices}#draft=xyz", sent[..sent.size - 1], choices))
  expect tab.has_text(role(:alert), "The draft in this link is damaged")
  expect tab.attribute("Cardiology", "aria-pressed") == "true"
  expect not tab.is_visible("Draft") and tab.has_text(css(".about"), "As traveled")
  tab.click("Dismiss")
  expect tab.count(role(:alert)) == 0 and tab.address() == "/?specialty=cardiology&town=Umburana"
}

test "Undo takes back the replacing of a draft, and then its start" {
  tab = open_official_draft()
  first = tab.address()
  tab.click("As traveled")
  tab.click("Start a draft")
  tab.click("Official")
  tab.click("Undo")
  expect tab.address() == first and draft_summary(tab) == (10, 5, totals("69,799"))
  tab.click("Undo")
  expect tab.address() == "/" and tab.is_focused("As traveled")
  expect not tab.is_visible("Draft") and not tab.is_visible("Undo") and tab.count(role(:alert)) == 0
}

test "Undo goes back only as far as the page's loading" {
  tab = open_official_draft()
  tab.reload()
  expect tab.is_disabled("Undo")
  tab.click("As traveled")
  tab.click("Start a draft")
  tab.click("Undo")
  expect tab.is_disabled("Undo") and draft_summary(tab) == (10, 5, totals("69,799"))
}

test "a link that's pasted over the draft replaces it, as a step that Undo takes back" {
  tab = open_official_draft()
  official = tab.address()
  tab.click("As traveled")
  tab.click("Start a draft")
  tab.visit(official)
  wait(1s)
  expect draft_summary(tab) == (10, 5, totals("69,799"))
  tab.visit("/?scheme=draft#draft=xyz")
  wait(1s)
  expect tab.has_text(role(:alert), "damaged") and not tab.is_visible("Draft")
  tab.click("Undo")
  tab.click("Undo")
  expect draft_summary(tab) == (7, 0, totals("43,762"))
}
