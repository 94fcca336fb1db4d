import test_tabs { css }
import ./app
import ./helpers { attributes, open_small_year, region_of }

with test_tabs

test "towns join the hospital that they use, and trips between regions stand out" {
  tab = open_small_year()
  for town in ["Jacitinã", "Campo do Umbu"] { expect region_of(tab, town) == "Santa Iolanda" }
  expect region_of(tab, "Ibinhama") == "Porto Araçá"

  // Porto Araçá keeps 1,150 of 1,200, and Santa Iolanda 859 of 1,000.
  expect tab.texts(css(".map .labels text")).sorted() == ["Porto Araçá95%", "Santa Iolanda85%"]
  expect attributes(tab, "path.inside", "data-trip")
    == ["Ibinhama → Porto Araçá", "Jacitinã → Campo do Umbu", "Jacitinã → Santa Iolanda"]
  expect attributes(tab, "path.crossing", "data-trip")
    == ["Jacitinã → Porto Araçá", "Porto Araçá → Santa Iolanda", "Santa Iolanda → Porto Araçá"]
}

test "a specialty or an urgency redraws the flows and the hospitals" {
  tab = open_small_year()
  tab.click("Neurosurgery")
  expect attributes(tab, ".flows path", "data-trip") == ["Santa Iolanda → Porto Araçá"]
  expect attributes(tab, ".hospital", "data-hospital")
    == ["Barra do Jatobá", "Porto Araçá", "Serra da Glória"]
  tab.click("Oncology")
  tab.click("Urgent")
  expect attributes(tab, ".flows path", "data-trip") == ["Jacitinã → Santa Iolanda"]
}
