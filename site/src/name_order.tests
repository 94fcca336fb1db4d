// Some lists of names are alphabetical, and others are in the order of their characters' codes.
import test_tabs { TestFile, css, role }
import ./app
import ./helpers/page { click_town, open_official_draft, save_name }

with test_tabs

fn name_after(names: [Text], name: Str) -> Text? {
  names.get((try names.find_where(it => it == name)) + 1)
}

fn first_cells(file: TestFile) -> List<Text> {
  file.text().lines().map(line => Text(line.cut(',').0))
}

test "a draft's file and “Find a town” ignore accents, and the file of all towns puts them last" {
  tab = open_official_draft("&sheet=towns")
  tab.click("Download draft")
  tab.click("Download all towns")
  tab.type("Find a town", "po")
  expect name_after(first_cells(tab.downloads()[0]), "Poço do Umbu") == "Porto Araçá"
  expect name_after(tab.texts(role(:option)), "Poço do Umbu") == "Porto Araçá"
  expect name_after(first_cells(tab.downloads()[1]), "Porto Araçá") == "Poço do Angico"
}

test "among the joins that are offered, a name that begins with an accent is last" {
  tab = open_official_draft("&town=Santa Iolanda")
  tab.click("Rename")
  save_name(tab, "Águas")
  click_town(tab, "Umburana")
  expect tab.texts(css(".joins button"))[1..]
    == ["Gerais", "Serras", "Sertão", "Vale do Jatobá", "Zona da Mata", "Águas"].map(
      name => "Join to {name}"
    )
}
