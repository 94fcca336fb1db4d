import test_tabs { BrowserTab, css, wait }
import ./app
import ./helpers/page { click_town, open_small_year, region_of }

with test_tabs

fn caption(tab: BrowserTab) -> Text { tab.texts(css(".replay p"))[0] }

test "the replay tells each merge, and the map follows" {
  tab = open_small_year()
  expect caption(tab) == "123 merges made 2 regions."
  tab.type("Merges made", "0")
  expect region_of(tab, "Ibinhama") == "Ibinhama"

  // Only Porto Araçá and Santa Iolanda meet the target alone.
  expect tab.count(css(".map .short")) == 123
  tab.type("Merges made", "1")
  expect caption(tab) == "Ibinhama joins Porto Araçá, which treats 100% of its patients."
  expect region_of(tab, "Ibinhama") == "Porto Araçá" and region_of(tab, "Jacitinã") == "Jacitinã"
  tab.type("Merges made", "2")
  expect caption(tab) == "Jacitinã joins Santa Iolanda, which treats 73% of its patients."
  tab.type("Merges made", "3")
  expect caption(tab) == "Campo do Umbu joins Santa Iolanda, having no admissions of its own."
}

test "it plays, pauses, resumes and ends" {
  tab = open_small_year()
  tab.click("Replay the merging")
  expect caption(tab) == "Every town starts as a region of its own."
  wait(800ms)
  tab.click("Pause")
  wait(5s)
  expect tab.value("Merges made") == "2"
  tab.type("Merges made", "120")
  tab.click("Resume")
  wait(1s)
  expect tab.value("Merges made") == "123" and tab.is_visible("Replay the merging")
}

test "another choice, the other map or a selection ends it" {
  tab = open_small_year()
  tab.click("Replay the merging")
  tab.click("Neurosurgery")
  wait(1s)
  expect caption(tab) == "124 merges made 1 region."
  tab.click("Replay the merging")
  tab.click("Official")
  wait(1s)
  expect tab.count(css(".map.official")) == 1
  tab.click("As traveled")
  for _ in 0..2 {
    tab.click("Replay the merging")
    expect tab.count(css(".selected")) == 0
    click_town(tab, "Umburana")
    expect tab.count(css(".selected")) == 1 and tab.is_visible("Replay the merging")
  }
}

test "the replay marks regions by the chosen target, and calls them by their names at the time" {
  tab = open_small_year("/?target=90")
  tab.type("Merges made", "0")

  // Santa Iolanda keeps 85.7% alone, so now only Porto Araçá meets the target.
  expect tab.count(css(".map .short")) == 124

  // The two cities don't touch, so their regions meet at a border between smaller towns.
  tab.type("Merges made", "96")
  expect region_of(tab, "Santa Iolanda") == "Santa Iolanda"
  tab.type("Merges made", "97")
  expect region_of(tab, "Santa Iolanda") == "Porto Araçá"
  expect caption(tab) == "Santa Iolanda joins Porto Araçá, which treats 14% of its patients."
}
