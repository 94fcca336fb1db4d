// Opening a file of counts, and what a link then says of it.
import test_tabs { BrowserTab, css, open_tab, role, wait }
import ./app
import ./helpers/page { draft_summary, header, open_counts, totals }

with test_tabs

const two_years =
  header + "2019,Umburana,Umburana,general,urgent,5\n2018,Umburana,Umburana,obstetrics,urgent,5\n"

test "a file's years replace the made-up ones, until those are asked for again" {
  tab = open_tab("/?year=2024")
  expect tab.value("Year") == "2024"
  open_counts(tab, "mine.csv", two_years)
  expect tab.has_text(css("hgroup"), "The counts are from mine.csv.")
    and tab.count(css("dialog")) == 0
  expect tab.texts(css("option")) == ["2018", "2019"] and tab.value("Year") == "2019"
  expect tab.texts(css(".specialty small"))[1..3] == ["1 region", "No admissions"]
  tab.type("Year", "2018")
  expect tab.texts(css(".specialty small"))[1..3] == ["No admissions", "1 region"]
  tab.click("Open counts")
  tab.click("Use the made-up counts")
  expect tab.value("Year") == "2026" and tab.has_text(css("hgroup"), "made up")
}

test "a bad file is explained, and leaves the counts alone" {
  tab = open_tab("/")
  open_counts(tab, "mine.csv", two_years)
  open_counts(tab, "bad.csv", header + "2020,Umburana,Umburana,oncology,urgent,5")
  expect tab.texts(css(".alert")) == [
    "bad.csv wasn't opened. Line 2: the hospital “Umburana” should be a town whose hospital offers oncology.",
  ]
  open_counts(tab, "latin.csv", [0xe7, 0xe1])
  expect tab.has_text(css(".alert"), "isn't UTF-8")
  tab.click("Close")
  expect tab.has_text(css("hgroup"), "mine.csv") and tab.value("Year") == "2019"
  tab.click("Open counts")
  expect tab.count(css(".alert")) == 0
}

test "a downloaded year opens again, and gives the same regions" {
  tab = open_tab("/?year=2023")
  regions = tab.texts(css(".specialty small"))
  tab.click("Open counts")
  tab.click("Download 2023")
  download = tab.downloads()[0]
  open_counts(tab, download.name, download.body)
  expect tab.has_text(css("hgroup"), "admissions-2023.csv")
  expect tab.texts(css(".specialty small")) == regions
}

test "a long file name doesn't push the reason for refusing it off a phone's screen" {
  tab = open_tab("/")
  tab.resize(390, 800)
  name = "internacoes_por_municipio_de_residencia_e_atendimento_2019_2026.csv"
  open_counts(tab, name, header + "2019,Umburana,Umburana,oncology,urgent,5")
  expect tab.has_text(css(".alert"), name) and not tab.overflows_horizontally(css("dialog"))
}

test "whatever a file puts on the page fits a phone" {
  long = "w".repeat(200)
  (name, text) = each(
    ("{long}.csv", two_years),
    ("{long}.csv", header),
    ("short.csv", header + "2019,{long},Umburana,general,urgent,5"),
  )
  tab = open_tab("/")
  tab.resize(340, 720)
  open_counts(tab, name, text)
  expect tab.has_text(css("body"), "w".repeat(60))
  expect not tab.overflows_horizontally(css("html"))
  expect tab.count(css("dialog")) == 0 or not tab.overflows_horizontally(css("dialog"))
}

const my_counts = """
  2018,Jacitinã,Santa Iolanda,general,urgent,30
  2018,Jacitinã,Umburana,general,urgent,70
  2019,Jacitinã,Umburana,general,urgent,50
  """

const missing_counts = "This view was of an opened file, but these are the made-up counts. Opening the file brings the view back."

fn has_notice(tab: BrowserTab) -> Bool { tab.texts(role(:alert)).has(missing_counts) }

fn crossing(tab: BrowserTab) -> Text { tab.texts(css(".panel h2"))[0].cut(' ').0 }

test "a link to opened counts says that it shows the made-up ones, until the file is opened" {
  set_time_limit(2m)
  tab = open_tab("/")
  open_counts(tab, "mine.csv", header + my_counts)
  tab.type("Year", "2018")
  expect crossing(tab) == "30%" and tab.count(role(:alert)) == 0
  colleague = open_tab(tab.address(), browser: "theirs")
  expect has_notice(colleague) and crossing(colleague) == "21%"
  for _ in 0..2 {
    tab.reload()
    expect has_notice(tab) and crossing(tab) == "21%" and tab.value("Year") == "2026"
  }

  open_counts(tab, "mine.csv", header + my_counts)
  expect tab.count(role(:alert)) == 0 and crossing(tab) == "30%" and tab.value("Year") == "2018"
  tab.click("Open counts")
  tab.click("Use the made-up counts")
  tab.reload()
  expect tab.count(role(:alert)) == 0 and tab.address() == "/?year=2018"
}

test "the link's draft and choices still apply, and outlast the notice" {
  set_time_limit(2m)
  tab = open_tab("/?scheme=official")
  open_counts(tab, "mine.csv", header + my_counts)
  tab.click("Start a draft")
  tab.reload()
  expect has_notice(tab) and draft_summary(tab) == (10, 5, totals("69,799"))
  tab.click("Oncology")
  expect has_notice(tab)
  tab.click("Dismiss")
  tab.reload()
  expect tab.count(role(:alert)) == 0 and tab.count(css(".map.draft")) == 1
  expect tab.attribute("Oncology", "aria-pressed") == "true"
}

test "a link from a page where no counts were opened gives no notice" {
  expect open_tab(each("/?year=2025", "/?year=2018")).count(role(:alert)) == 0
}

type Step = open | open_bad | use_made_up | dismiss | choose | start_draft | undo | reload

// Whose counts the person has been looking at, and whether the page still has them.
type Counts = made_up | opened | lost

test "whatever is done, no view of opened counts turns into the made-up ones unannounced" {
  set_time_limit(5m)

  // Every step is tried from each kind of Counts, with a draft there for Undo.
  before: List<Step> = each([], [:open], [:open, :reload])
  last = each(Step.all)
  steps = before + (if last == :undo { [Step.start_draft] } else { [] }) + [last]
  tab = open_tab("/")
  var counts = Counts.made_up
  for step in steps {
    match step {
      :open => {
        open_counts(tab, "secret.csv", header + my_counts)
        counts = :opened
      }
      :open_bad => {
        open_counts(tab, "secret.csv", header)
        tab.click("Close")
      }
      :use_made_up => if counts == :opened {
        tab.click("Open counts")
        tab.click("Use the made-up counts")
        counts = :made_up
      }
      :dismiss => if counts == :lost {
        tab.click("Dismiss")
        counts = :made_up
      }
      :choose => tab.click("Urgent")
      :start_draft => if tab.is_enabled("Start a draft") { tab.click("Start a draft") }
      :undo => if tab.is_visible("Undo") and tab.is_enabled("Undo") { tab.click("Undo") }
      :reload => {
        tab.reload()
        if counts == :opened { counts = :lost }
      }
    }

    expect has_notice(tab) == (counts == :lost)
    expect not tab.address().contains("secret")
  }

  expect has_notice(open_tab(tab.address(), browser: "theirs")) == (counts != :made_up)
}

test "an address that Back returns to while counts are open says so too" {
  tab = open_tab("/")
  tab.visit("/#draft=xyz")
  open_counts(tab, "mine.csv", header + my_counts)
  tab.back()
  wait(1s)
  expect tab.has_text(css("hgroup"), "mine.csv")
  tab.reload()
  expect has_notice(tab)
}

test "a link can give both notices, and each is dismissed by itself" {
  set_time_limit(2m)
  notices: List<Text> = [
    missing_counts,
    "The draft in this link is damaged, so it wasn't opened. Ask for the link again.",
  ]

  tab = open_tab("/?opened=true&scheme=draft&specialty=oncology#draft=xyz")
  expect tab.texts(role(:alert)) == notices
  dismissed = each(0, 1)
  tab.click(css(":nth-child({dismissed + 1} of .notice) button"))
  expect tab.texts(role(:alert)) == [notices[1 - dismissed]]
  tab.reload()
  expect tab.texts(role(:alert)) == [notices[1 - dismissed]]
  tab.click("Dismiss")
  expect tab.count(role(:alert)) == 0 and tab.address() == "/?specialty=oncology"
}
