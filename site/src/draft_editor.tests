import test_tabs { BrowserTab, css, role }
import ./app
import ./helpers/page {
  click_town, draft_summary, drawn_regions, open_official_draft, save_name, standing, totals,
}

with test_tabs

fn move_to(tab: BrowserTab, region: Str) {
  tab.click(css(".move strong", text: "Move to {region}"))
}

test "a town moves to a region that it borders, after showing what that would do" {
  tab = open_official_draft()
  before = drawn_regions(tab)
  click_town(tab, "Vale do Cedro")
  expect tab.texts(css(".move strong")) == ["Move to Metropolitana", "Move to Zona da Mata"]
  expect tab.texts(css(".shift"))[..2] == ["Agreste 83% → 84%", "Metropolitana 98% → 98%"]
  move_to(tab, "Metropolitana")
  expect tab.texts(css(".fixed strong")) == ["Moved Vale do Cedro to Metropolitana."]
  expect tab.texts(css(".lens strong")) == ["19,392", "1,360", "4,440"]
  expect standing(tab, "Vale do Cedro")
    == ("10 towns", "It treats 98% of its own: 99,833 of 101,193 admissions.")
  expect standing(tab, "Santa Iolanda")
    == ("12 towns", "It treats 84% of its own: 34,361 of 40,518 admissions.")
  expect draft_summary(tab).2 == totals("68,672")
  expect tab.texts(css(".list-official .balance, .list-traveled .balance"))
    == [totals("43,762"), totals("69,799")]
  tab.click("Undo")
  expect draft_summary(tab) == (10, 5, totals("69,799")) and drawn_regions(tab) == before
}

test "a move's percentages are for the chosen year, care and target" {
  tab = open_official_draft("&year=2024&specialty=obstetrics&urgency=urgent&target=90")
  click_town(tab, "Vale do Cedro")
  shown = tab.texts(css(".shift"))[2..]
  tab.click("Whole state")
  before = tab.texts(css(".list-draft .region"))
  click_town(tab, "Vale do Cedro")
  move_to(tab, "Zona da Mata")
  tab.click("Whole state")
  after = tab.texts(css(".list-draft .region"))
  expect shown == ["Agreste", "Zona da Mata"].map(name => {
    was = before.first_where(it => it.starts_with(name)) else "?"
    is_now = after.filter_map(it => it.strip_prefix("{name} ").map(rest => Text(rest))).join("")
    "{was} → {is_now}"
  })
}

test "a town can't leave if that would cut another off" {
  tab = open_official_draft("&town=Rancho do Ingá")
  expect tab.texts(css(".editor .alert")) == [
    "Rancho do Ingá can't leave Litoral Sul. Ilha Serena would be cut off from the rest of the region.",
  ]
  expect tab.is_disabled("Move to Zona da Mata") and tab.is_disabled("Make it a new region")
  expect draft_summary(tab) == (10, 5, totals("69,799"))
}

test "a town becomes a region once it has a good name, and the region goes when the town does" {
  tab = open_official_draft("&town=Ilha Serena")
  address = tab.address()
  tab.click("Make it a new region")
  for (name, reason) in [
    ("Agreste", "There's already a region called “Agreste”."),
    ("", "A region's name can't be empty."),
    (" Agreste ", "There's already a region called “Agreste”."),
    ("a".repeat(41), "The name “{"a".repeat(41)}” has 41 characters, and the most is 40."),
  ] {
    save_name(tab, name)
    expect tab.texts(role(:alert)) == [reason] and tab.address() == address
  }

  save_name(tab, "Ilhas")
  expect standing(tab, "Ilha Serena")
    == ("1 town", "It treats 75% of its own: 6,320 of 8,374 admissions.")
  expect standing(tab, "Rancho do Ingá").0 == "7 towns" and tab.has_text(css(".standing"), "93%")
  expect draft_summary(tab) == (11, 5, totals("70,291"))
  click_town(tab, "Ilha Serena")
  expect tab.texts(css(".shift")).has("Ilhas 75% → gone")
  move_to(tab, "Zona da Mata")
  expect standing(tab, "Ilha Serena")
    == ("15 towns", "It treats 47% of its own: 9,723 of 20,630 admissions.")
  expect tab.is_visible("▼ Misses the 70% target") and not drawn_regions(tab).has("Ilhas")
  expect draft_summary(tab) == (10, 5, totals("68,740"))
  tab.click("Undo")
  expect draft_summary(tab) == (11, 5, totals("70,291")) and drawn_regions(tab).has("Ilhas")
}

test "a region joins one that it borders" {
  tab = open_official_draft("&town=Umburana")
  expect not tab.is_visible("Join to Metropolitana")
  tab.click("Join to Agreste")
  expect tab.texts(css(".panel h2")) == ["Agreste"]
  expect standing(tab, "Umburana")
    == ("25 towns", "It treats 78% of its own: 48,099 of 61,147 admissions.")
  expect draft_summary(tab) == (9, 4, totals("64,714"))
}

test "the whole state's panel has the draft's share of crossings while the draft is shown" {
  others = "With the regions as traveled, 13% do. There were 330,649 in all, and 21% passed a nearer hospital."
  tab = open_official_draft("&town=Umburana")
  tab.click("Join to Agreste")

  // That's 19.6% of the admissions.
  expect draft_summary(tab).2 == totals("64,714")
  expect tab.texts(css(".panel h2")) == ["21% of admissions cross an official boundary."]
  expect tab.is_visible("20% of admissions cross one of the draft's boundaries. {others}")
  tab.click("Official")
  expect tab.is_visible(others) and not tab.has_text(css(".panel"), "draft's boundaries")
}

test "the keyboard alone can find a town, move it and rename its region" {
  tab = open_official_draft()
  tab.type("Find a town", "vale do cedro")
  tab.press("enter")
  tab.press_in(css(".move:first-of-type"), "enter")
  expect tab.is_focused(css("#details"))
  tab.press_in("Rename", "enter")
  expect tab.is_focused("Name") and tab.value("Name") == "Metropolitana"
  tab.press("escape")
  expect tab.is_focused("Rename")
  tab.press("enter")
  tab.type("Name", " Capital ")
  tab.press("enter")
  expect tab.texts(css(".panel h2")) == ["Capital"]
}

test "a reload after an edit keeps the edit, and the town that was selected" {
  tab = open_official_draft("&town=Vale do Cedro")
  move_to(tab, "Metropolitana")
  tab.reload()
  expect tab.texts(css(".panel h2")) == ["Metropolitana"] and tab.is_visible("Move to Agreste")
}

test "only the draft can be edited" {
  tab = open_official_draft("&town=Umburana")
  expect tab.count(css(".editor")) == 1
  for map in ["Official", "As traveled"] {
    tab.click(map)
    expect tab.count(css(".editor")) == 0
  }
}
