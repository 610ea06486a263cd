import test_tabs { css, open_tab }
import ./helpers { cancel_the_holidays, choose_weeks, move_the_summer, move_to, open_example }

with test_tabs

test "each batch of changes has a line, which leads to its first week" {
  set_time_limit(2m)
  tab = open_tab("/")
  expect not tab.is_visible("Your changes")
  move_the_summer(tab)
  cancel_the_holidays(tab)
  choose_weeks(tab, 32, 41)
  tab.click("Every second week")
  move_to(tab, "Wednesday", "9")
  expect tab.is_visible("Your changes")
    and tab.texts(css("#changes li")) == [
      "Weeks 6 to 30 Moved to Tuesday at 16:00 in New York 6 Apr to 21 Sep",
      "Every second week, 32 to 40 Moved to Wednesday at 09:00 in New York 6 Oct to 1 Dec",
      "Weeks 43 and 44 Cancelled 21 Dec and 28 Dec",
    ]
  tab.click("Weeks 43 and 44")
  expect tab.is_visible("Week 43 of 52")
}

test "a picked reading is listed" {
  tab = open_tab("/")
  open_example(tab, "A time that’s skipped, then repeated")
  tab.type("Week", "35")
  tab.click("Pick the second reading")
  expect tab.texts(css("#changes li"))
    == ["Week 35 Fixed at the second reading of Sunday at 01:30 in London 31 Oct"]
}
