import test_tabs { css, open_tab, role, wait }
import ./helpers/page { click_town, open_official_draft, region_of }
import ./made_up/admissions

with test_tabs

test "a specialty redraws the regions, and the address keeps the choice" {
  tab = open_tab("/")
  expect region_of(tab, "Areia Clara") == "Areia Clara"
  tab.click("Neurosurgery")
  expect region_of(tab, "Areia Clara") == "Porto Araçá"
  expect tab.address() == "/?specialty=neurosurgery"
  tab.reload()
  expect region_of(tab, "Areia Clara") == "Porto Araçá"
}

test "regions are marked only when the size limit keeps them from the target" {
  tab = open_tab("/")
  expect tab.count(css(".map .short")) == 0
  tab.type("Size limit", "10")
  short = tab.count(css(".map .short"))
  expect short > 0 and tab.count(css(".list-traveled .region.missed")) == short
  expect tab.texts(css(".specialty[aria-pressed=true] .missed")) == ["▼ {short}"]
}

test "an address with impossible choices shows the usual ones" {
  tab = open_tab("/?target=400&limit=0&specialty=magic")
  expect tab.texts(css("output")) == ["70%", "None"]
}

test "the slider stands at the size limit that the address gives" {
  limit = each(5, 7, 64)
  tab = open_tab("/?limit={limit}")
  expect tab.value("Size limit") == "{limit}" and tab.texts(css("output"))[1] == "{limit} towns"
}

test "the page fits a phone, a tablet and a laptop" {
  tab = open_tab("/?town=Umburana&lens=bypasses&sheet=bypasses")
  for width in [340, 900, 1280] {
    tab.resize(width, 720)
    expect not tab.overflows_horizontally(css("html"))
      and not tab.overflows_horizontally(css(".panel"))
    expect tab.bounding_box(css(".frame")).height > 300.0
  }
}

test "the page survives being clicked at random" {
  set_time_limit(3m)
  open_tab("/").run_random_steps(50)
}

test "so does a page with a draft that's being edited" {
  set_time_limit(3m)
  open_official_draft("&town=Vale do Cedro&sheet=towns").run_random_steps(50)
}

test "each year shows its own admissions" {
  tab = open_tab("/")
  tab.type("Year", "2024")
  total = admissions.counts_in(2024).sum(count => count.admissions)
  expect tab.has_text(css(".panel header"), "There were {total.with_commas()} in all")
  expect tab.address() == "/?year=2024"
}

test "Escape closes a table's menu without dropping the selection, and works from the masthead" {
  tab = open_tab("/?town=Umburana&sheet=bypasses")
  tab.click("Columns")
  tab.press("escape")
  expect tab.is_visible("Trips by residents of the Santa Iolanda region.")
  tab.press_in("Open counts", "escape")
  expect tab.address() == "/?sheet=bypasses"
}

test "Escape closes each popup by itself, and a second one goes back to the whole state" {
  set_time_limit(2m)
  var popups = 0
  for sheet in Sheet.all {
    tab = if sheet == :draft {
      open_official_draft("&sheet=draft")
    } else {
      open_tab("/?sheet={sheet.name}")
    }

    for opener in tab.texts(css("[popovertarget]")) + ["Open counts"] {
      click_town(tab, "Umburana")
      tab.click(css(".masthead button, [popovertarget]", text: opener))
      expect tab.count(css(":popover-open, :modal")) == 1
      tab.press("escape")
      expect tab.count(css(":popover-open, :modal")) == 0 and tab.is_visible("Whole state")
      tab.press("escape")
      expect not tab.is_visible("Whole state")
      popups += 1
    }
  }

  // The dialog is on all five sheets, and the tables have four menus between them.
  expect popups == 9
}

test "with nothing to close, Escape goes back to the whole state from every part of the page" {
  tab = open_tab("/")
  for control in ["Open counts", "Oncology", "Target", "Zoom in", "Whole state", "Net beds"] {
    click_town(tab, "Umburana")
    tab.press_in(control, "escape")
    expect tab.address() == "/"
  }
}

test "Escape closes a tooltip by itself too" {
  tab = open_tab("/?town=Umburana")
  tab.hover(css(`.map [data-town="Ibinhama"]`))
  wait(1s)
  expect tab.count(role(:tooltip)) == 1
  tab.press("escape")
  expect tab.count(role(:tooltip)) == 0 and tab.is_visible("Whole state")
  tab.press("escape")
  expect tab.address() == "/"
}

test "Escape goes back to the whole state after a town is found" {
  tab = open_tab("/")
  tab.type("Find a town", "Umburana")
  tab.press("enter")
  expect tab.texts(css(".panel h2")) == ["Santa Iolanda"] and tab.is_focused("Find a town")
  tab.press("escape")
  expect tab.texts(css(".panel h2")) == ["21% of admissions cross an official boundary."]

  tab.type("Find a town", "Umburana")
  tab.press("enter")
  tab.type("Find a town", "Jac")
  expect tab.count(role(:option, "Jacitinã")) == 1
  tab.press("escape")
  expect tab.count(role(:option, "Jacitinã")) == 0
  expect tab.texts(css(".panel h2")) == ["Santa Iolanda"]
}

test "in “Find a town”, Escape closes the list first, and then goes back just if the field is empty" {
  set_time_limit(3m)
  tab = open_tab("/?town=Umburana")
  text = each("", " ", "Jac", "zzz")
  tab.type("Find a town", "a")
  tab.type("Find a town", text)
  if each(false, true) { tab.press("down") }
  expect tab.count(css(":popover-open")) > 0
  tab.press("escape")
  expect tab.count(css(":popover-open")) == 0 and tab.is_visible("Whole state")
  tab.press("escape")
  expect tab.is_visible("Whole state") == (text != "") and tab.value("Find a town") == text
}

test "however a town was found, Escape then closes a menu or a tooltip first, and goes back" {
  set_time_limit(3m)
  tab = open_tab("/?sheet=bypasses")
  tab.type("Find a town", "Umburana")
  if each(false, true) { tab.press("enter") } else { tab.click(role(:option, "Umburana")) }
  popup = each("none", "menu", "tooltip")
  if popup == "menu" {
    tab.click("Columns")
    tab.focus("Find a town")
  } else if popup == "tooltip" {
    tab.hover(css(`.map [data-town="Ibinhama"]`))
    wait(1s)
  }

  if popup != "none" {
    expect tab.count(css(":popover-open")) > 0
    tab.press("escape")
  }

  expect tab.is_focused("Find a town") and tab.is_visible("Whole state")
  tab.press("escape")
  expect tab.address() == "/?sheet=bypasses"
}

test "in any other field, Escape keeps the selection" {
  tab = open_tab("/?town=Umburana&sheet=towns")
  tab.press_in(each("Year", css(".tables input[type=search]")), "escape")
  expect tab.is_visible("Whole state")
}
