import test_tabs { BrowserTab, css, open_tab }
import ./app
import ./helpers/page { open_small_year }

with test_tabs

fn rows(tab: BrowserTab) -> List<Text> {
  tab.texts(css(".scorecard tbody tr > *")).chunks(10).map(cells => cells.join(","))
}

test "the scorecard has every specialty, whichever is chosen" {
  tab = open_tab("/")
  expect tab.count(css(".scorecard")) == 0
  tab.click("Start a draft")
  expect tab.texts(css(".scorecard thead th")).join(",")
    == "Region,All,General medicine,Obstetrics,Pediatrics,Orthopedics,Cardiology,Oncology,Neurosurgery,Beds"
  shown = rows(tab)
  expect shown.size == 9
  expect shown.has("Santa Iolanda,82%,91%,88%,88%,84%,72%,▼ 61%,▼ 0%,1,081")
  expect shown.has("Juazeiro Velho,79%,86%,84%,82%,▼ 69%,78%,73%,▼ 0%,338")
  expect shown[7..] == [
    "The state, draft,86%,91%,90%,90%,86%,79%,72%,53%,4,269",
    "The state, official,78%,85%,82%,82%,76%,69%,59%,45%,4,269",
  ]
  tab.click("Oncology")
  expect rows(tab) == shown
  tab.type("Year", "2023")
  expect rows(tab) != shown
}

test "it follows the urgency and the target, and downloads with its marks" {
  tab = open_small_year()
  tab.click("Start a draft")
  tab.click("Urgent")
  tab.type("Target", "96")
  tab.click("Download scorecard")
  file = tab.downloads()[0]
  expect file.name == "scorecard-2026-urgent-96.csv"

  // Santa Iolanda's region keeps 640 of 670 in general medicine and all 19 in oncology, for 3,464
  // bed days. On the official map Jacitinã's 19 leave their region too.
  expect file.text().lines()[1..].sorted() == [
    `"The state, draft",98%,98%,–,–,–,–,100%,–,23`,
    `"The state, official",97%,98%,–,–,–,–,0%,–,23`,
    "Porto Araçá,100%,100%,▼ –,▼ –,▼ –,▼ –,▼ –,▼ –,14",
    "Santa Iolanda,▼ 95%,▼ 95%,▼ –,▼ –,▼ –,▼ –,100%,▼ –,9",
  ]
  expect rows(tab) == file.text().lines()[1..].map(line => line.replace("\"", ""))
}

test "a row leads to its region, and follows an edit" {
  tab = open_tab("/?scheme=official")
  tab.click("Start a draft")
  tab.click("Official")
  tab.click(css(".scorecard button", text: "Chapada"))
  tab.click("Join to Agreste")
  expect rows(tab).size == 11 and rows(tab).count(row => row.starts_with("Agreste,78%,")) == 1
}
