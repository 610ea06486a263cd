import test_tabs { css, open_tab }
import ./views/helpers { enter, open_example }

with test_tabs

test "the page fits a small phone, even with two readings and a long name" {
  tab = open_tab("/")
  tab.resize(340, 700)
  open_example(tab, "A time that’s skipped, then repeated")
  enter(tab, "Name of person 1", "Wolfeschlegelsteinhausenbergerdorff")
  tab.click("01:30 happens twice on 31 Oct")
  expect not tab.overflows_horizontally(css("html")) and not tab.overflows_horizontally(css("#day"))
}
