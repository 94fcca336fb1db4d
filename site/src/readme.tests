import test_tabs { css, open_tab }
import ./app
import ./helpers/page { drawn_regions, open_draft, totals }

with test_tabs

test "the example in README.md runs as shown" {
  set_time_limit(2m)
  tab = open_tab("/")
  expect tab.texts(css(".panel h2")) == ["21% of admissions cross an official boundary."]
  expect tab.has_text(css(".panel header"), "With the regions as traveled, 13% do.")
  expect tab.texts(css(".panel h3 small"))
    == ["7 of 7 treat 70% of their own", "5 of 10 treat 70% of their own"]

  tab.click("Official")
  tab.type("Find a town", "Umburana")
  tab.press("enter")
  expect tab.texts(css(".panel h2")) == ["Chapada"]
  expect tab.is_visible("It treats 34% of its own: 5,776 of 16,682 admissions.")
  expect tab.texts(css(".lens.sends strong")) == ["10,906"]
  expect tab.texts(css(".partners .bar"))[0] == "Agreste 4,998"

  tab.click("Start a draft")
  tab.click("Join to Agreste")
  expect tab.texts(css(".panel h2")) == ["Agreste"] and tab.has_text(css(".about"), "· 25 towns ·")
  expect tab.is_visible("It treats 78% of its own: 48,099 of 61,147 admissions.")

  tab.click("Whole state")
  expect tab.texts(css(".list-draft h3 small")) == ["5 of 9 treat 70% of their own"]
  expect tab.texts(css(".list-draft .balance, .list-official .balance"))
    == [totals("64,714"), totals("69,799")]

  tab.click("Download draft")
  file = tab.downloads()[0]
  expect file.name == "draft.csv" and file.text().lines().has("Umburana,Agreste")
  later = open_tab("/")
  open_draft(later, file.text())
  expect drawn_regions(later) == drawn_regions(tab)
}
