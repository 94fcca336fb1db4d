// What a planner sees when a region's name is tidied or refused. The rule itself is tested in
// rules/names.tests.
import json
import test_tabs { css, open_tab, role }
import ./app
import ./helpers/links { signed }
import ./helpers/page {
  draft_summary, drawn_regions, open_draft, open_official_draft, save_name, totals,
}

with test_tabs

test "a stray space or a character that shows nothing doesn't split a file's region" {
  set_time_limit(2m)
  tab = open_official_draft()
  tab.click("Download draft")
  (file, row) = (tab.downloads()[0].text(), "Ilha Serena,Litoral Sul")
  expect file.contains(row)
  for name in [
    "Litoral  Sul",
    "Litoral\u{a0}Sul",
    "Litoral\tSul",
    "Lito\u{ad}ral Sul",
    "Litoral Sul\u{200b}",
  ] {
    open_draft(tab, file.replace(row, "Ilha Serena,{name}"))
    expect tab.count(css("dialog")) == 0 and draft_summary(tab) == (10, 5, totals("69,799"))
  }

  open_draft(tab, file.replace(row, "Ilha Serena,\u{200b}"))
  expect tab.has_text(
    role(:alert),
    "the region of Ilha Serena has a bad name. A region's name can't be empty.",
  )
  for name in ["litoral sul", "litoral  sul"] {
    open_draft(tab, file.replace(row, "Ilha Serena,{name}"))
    expect tab.texts(role(:alert)) == [
      "theirs.csv wasn't opened. The names “Litoral Sul” and “litoral sul” differ only in their capitals.",
    ]
  }
}

test "a typed name is tidied before it's judged" {
  set_time_limit(2m)
  tab = open_official_draft("&town=Ilha Serena")
  tab.click("Make it a new region")
  save_name(tab, "Litoral  Sul")
  expect tab.texts(role(:alert)) == ["There's already a region called “Litoral Sul”."]
  save_name(tab, "\u{200b}")
  expect tab.texts(role(:alert)) == ["A region's name can't be empty."]
  save_name(tab, "Ilhas  do  Sul")
  tab.click("Download draft")
  expect tab.downloads()[0].text().lines().has("Ilha Serena,Ilhas do Sul")
  tab.click("Rename")
  save_name(tab, "{"a".repeat(20)}     {"b".repeat(19)}")
  expect drawn_regions(tab).has("{"a".repeat(20)} {"b".repeat(19)}")
  expect draft_summary(tab) == (11, 5, totals("70,291"))
}

// The address that the page wrote before names were tidied, for a draft of the official map with
// Ilha Serena made a region of this name.
fn earlier_address(name: Str) -> Text {
  names: List<Text> = [
    "Metropolitana", "Agreste", "Litoral Sul", "Vale do Jatobá", "Sertão", "Litoral Norte", name,
    "Serras", "Chapada", "Gerais", "Zona da Mata",
  ]

  regions: List<Int> = [
    0, 1, 2, 3, 4, 5, 6, 7, 8, 9, 4, 3, 1, 5, 10, 9, 8, 3, 5, 7, 9, 2, 5, 1, 10, 7, 0, 7, 9, 3, 0,
    8, 8, 3, 8, 1, 10, 4, 5, 9, 1, 5, 1, 8, 9, 7, 3, 5, 7, 10, 8, 10, 2, 4, 10, 8, 4, 4, 2, 4, 3,
    5, 10, 0, 4, 3, 3, 7, 5, 10, 1, 7, 3, 9, 1, 7, 2, 5, 0, 9, 5, 9, 3, 4, 8, 1, 5, 9, 3, 1, 3, 7,
    4, 8, 10, 10, 8, 7, 2, 3, 9, 5, 7, 1, 2, 7, 7, 0, 10, 3, 9, 10, 0, 0, 10, 5, 5, 8, 9, 10, 1,
    3, 0, 7, 1,
  ]

  body = `{"names":` + json.encode(names) + `,"regions":` + json.encode(regions) + "}"
  "/?scheme=draft#draft={signed(body)}"
}

test "a link that was saved earlier opens with its names tidied, or is damaged if they're refused" {
  set_time_limit(2m)
  apart = open_tab(earlier_address("Ilhas  do Sul"))
  expect draft_summary(apart) == (11, 5, totals("70,291"))
    and drawn_regions(apart).has("Ilhas do Sul")
  expect draft_summary(open_tab(earlier_address("Litoral  Sul"))) == (10, 5, totals("69,799"))

  // These would be empty, differ only in capitals, and put Gerais in pieces.
  for name in ["\u{200b}", "litoral  sul", "Gerais\u{200b}"] {
    tab = open_tab(earlier_address(name))
    expect tab.has_text(role(:alert), "The draft in this link is damaged")
      and not tab.is_visible("Draft")
  }
}
