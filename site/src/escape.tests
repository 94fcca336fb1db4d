// Escape closes whatever is open, and otherwise goes back to the whole state.
import test_tabs { BrowserTab, css, open_tab, role, wait }
import ./app
import ./helpers/page { click_town, open_official_draft }
import ./views/tables { Sheet }

with test_tabs

// The ways to select Umburana. The last two leave the focus in "Find a town".
type Way = address | enter | option

// The page shows the table of bypasses, which has a menu and follows the selection.
fn select_by(way: Way) -> BrowserTab {
  if way == :address { return open_tab("/?town=Umburana&sheet=bypasses") }
  tab = open_tab("/?sheet=bypasses")
  tab.type("Find a town", "Umburana")
  if way == :enter { tab.press("enter") } else { tab.click(role(:option, "Umburana")) }
  tab
}

fn expect_selected(tab: BrowserTab) {
  expect tab.texts(css(".panel h2")) == ["Santa Iolanda"] and tab.is_visible("Whole state")
  expect tab.is_visible("Trips by residents of the Santa Iolanda region.")
}

fn expect_whole_state(tab: BrowserTab, address: Str = "/?sheet=bypasses") {
  expect tab.texts(css(".panel h2")) == ["21% of admissions cross an official boundary."]
  expect tab.count(css(".selected")) == 0 and tab.count(css(".list-official")) == 1
  expect tab.address() == address
}

test "with nothing to close, Escape goes back to the whole state from every part of the page" {
  set_time_limit(2m)
  tab = open_tab("/")
  for control in [
    "Open counts", "Oncology", "Target", "Official", "Zoom in", "Whole state", "Net beds",
  ] {
    click_town(tab, "Umburana")
    tab.press_in(control, "escape")
    expect_whole_state(tab, address: "/")
  }
}

test "Escape closes each popup by itself, and a second one goes back to the whole state" {
  set_time_limit(2m)
  var popups = 0
  for sheet in Sheet.all {
    tab = if sheet == :draft {
      open_official_draft("&sheet=draft")
    } else {
      open_tab("/?sheet={sheet.name}")
    }

    for opener in tab.texts(css("[popovertarget]")) + ["Open counts"] {
      click_town(tab, "Umburana")
      tab.click(css(".masthead button, [popovertarget]", text: opener))
      expect tab.count(css(":popover-open, :modal")) == 1
      tab.press("escape")
      expect tab.count(css(":popover-open, :modal")) == 0 and tab.is_visible("Whole state")
      tab.press("escape")
      expect not tab.is_visible("Whole state")
      popups += 1
    }
  }

  // The dialog is on all five sheets, and the tables have four menus between them.
  expect popups == 9
}

type Popup = nothing | menu | tooltip

test "however a town was selected, Escape closes a menu or a tooltip first, and then goes back" {
  set_time_limit(3m)
  (way, popup) = (each(Way.all), each(Popup.all))
  tab = select_by(way)
  if popup == :menu {
    tab.click("Columns")
    if way != :address { tab.focus("Find a town") }
  } else if popup == :tooltip {
    tab.hover(css(`.map [data-town="Ibinhama"]`))
    wait(1s)
    expect tab.count(role(:tooltip)) == 1
  }

  if popup != :nothing {
    expect tab.count(css(":popover-open")) > 0
    tab.press("escape")
    expect tab.count(css(":popover-open")) == 0 and tab.count(role(:tooltip)) == 0
  }

  expect_selected(tab)
  expect tab.is_focused("Find a town") == (way != :address)
  tab.press("escape")
  expect_whole_state(tab)
}

test "in “Find a town”, Escape closes the list first, and then goes back just if the field is empty" {
  set_time_limit(3m)
  tab = select_by(each(:address, :enter))
  text = each("", " ", "Jac", "zzz")
  tab.type("Find a town", "a")
  tab.type("Find a town", text)
  if each(false, true) { tab.press("down") }
  expect tab.count(css(":popover-open")) > 0
  expect tab.count(role(:option, "Jacitinã")) == if text == "zzz" { 0 } else { 1 }
  tab.press("escape")
  expect tab.count(css(":popover-open")) == 0 and tab.count(role(:option, "Jacitinã")) == 0
  expect_selected(tab)
  tab.press("escape")
  if text == "" { expect_whole_state(tab) } else { expect_selected(tab) }
  expect tab.value("Find a town") == text
}

test "in any other field, Escape keeps the selection" {
  set_time_limit(2m)
  tab = select_by(:address)
  for sheet in ["Bypassing trips", "Towns"] {
    tab.click(role(:tab, sheet))
    for field in ["Year", css(".tables input[type=search]")] {
      tab.press_in(field, "escape")
      expect tab.is_visible("Whole state")
    }
  }

  tab.click(role(:tab, "Bypassing trips"))
  expect_selected(tab)
}
