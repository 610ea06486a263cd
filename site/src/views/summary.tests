import test_tabs { css, open_tab }
import ./helpers { band }

with test_tabs

test "the first screen says how often the call fits, and whom it fails" {
  tab = open_tab("/")
  expect tab.is_visible("Tuesdays at 15:00 in New York, for 1 h")
  expect tab.texts(css(".summary h2")) == ["The call fits everyone in 27 of 52 weeks"]
  expect band(tab, ".picker") == "5 fits, 25 misses, 22 fits"
  expect tab.texts(css(".trouble")) == ["Outside Tama’s hours in 25 weeks"]
  expect tab.texts(css(".summary .months span")).join(" ")
    == "Mar Apr May Jun Jul Aug Sep Oct Nov Dec Jan Feb"
}

test "a trouble leads to the first week that has it" {
  tab = open_tab("/")
  tab.click("Outside Tama’s hours in 25 weeks")
  expect tab.attribute("Week", "aria-valuetext") == "Week 6, 6 Apr"
  thumb = tab.bounding_box(css(".picker .thumb"))
  expect tab.bounding_boxes(css(".picker i")).find_where(cell => cell.overlaps(thumb)) == 5
}
