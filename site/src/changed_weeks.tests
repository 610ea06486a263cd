// What becomes of changed weeks when the rest of the plan is edited, saved or sent.
import test_tabs { BrowserTab, css, open_tab, wait }
import ./views/helpers {
  band, cancel_the_holidays, city_rows, copied_link, enter, move_the_summer, move_to, open_example,
  score, times,
}

with test_tabs

fn open_settled_year() -> BrowserTab {
  tab = open_tab("/")
  move_the_summer(tab)
  cancel_the_holidays(tab)
  tab
}

fn dropped(tab: BrowserTab) -> List<Text> {
  tab.texts(css(".toast[data-kind=warning]")).map(text => "{text.cut(',').0}")
}

test "changes are still there after a reload, and by a link" {
  set_time_limit(2m)
  tab = open_settled_year()
  tab.reload()
  expect score(tab) == "all 50 weeks"
  expect score(open_tab(copied_link(tab), browser: "colleague")) == "all 50 weeks"
}

test "an example asks before it replaces changes, and Undo brings them back" {
  tab = open_settled_year()
  open_example(tab, "Four continents")
  expect tab.has_text(css("dialog"), "It replaces the call, its changed weeks and the people")
  tab.click("Open it")
  expect score(tab) == "27 of 52 weeks" and dropped(tab).is_empty()
  tab.click("Undo")
  expect score(tab) == "all 50 weeks"
}

test "moved calls stay put when the usual time, weekday or anchor changes" {
  set_time_limit(2m)
  tab = open_settled_year()
  tab.type("Week", "6")
  agreed = "Tue 6 Apr 16:00 + 04:00 = Tue 6 Apr 20:00 UTC"
  tab.click("09:00 fits in 25 weeks")
  expect score(tab) == "25 of 50 weeks" and tab.has_text(css(".to-utc"), agreed)
  tab.click("Undo")

  expect tab.texts(css("#anchors .score"))[2] == "50 of 50"
  tab.click("Anchor here: London")
  expect score(tab) == "all 50 weeks" and tab.has_text(css(".to-utc"), agreed)
  tab.type("Every", "Sunday")
  enter(tab, "Anchored to", "Tokyo")
  expect tab.has_text(css(".to-utc"), "New York is at UTC−04:00, so {agreed}")
  expect tab.is_visible("this week’s clock") and dropped(tab).is_empty()

  enter(tab, "Maya’s city", "Toronto")
  expect city_rows(tab, "york")[0].starts_with("New York in use")
    and tab.is_disabled("Delete New York")
}

test "a new first call keeps changes in their weeks, and says how many fell outside the year" {
  tab = open_settled_year()
  enter(tab, "First call", "2027-05-04")
  expect dropped(tab) == ["4 changes were dropped"] and score(tab) == "46 of 50 weeks"
  expect tab.count(css(".picker .moved")) == 21
    and tab.count(css(".picker .moved:nth-child(-n + 21)")) == 21
  expect band(tab, ".picker") == "33 fits, 2 cancelled, 13 fits, 4 misses"
  tab.click("Undo")
  expect score(tab) == "all 50 weeks" and tab.value("First call") == "2027-03-02"
}

// Sunday at 15:00 in New York is Monday in Auckland, so the usual call enters the next calendar
// week.
test "a move keeps its week past a Sunday night, and is dropped once it's over seven days away" {
  set_time_limit(2m)
  tab = open_tab("/")
  tab.type("Every", "Sunday")
  move_to(tab, "Monday", "15:00")
  tab.click("Anchor here: Auckland")
  expect tab.is_visible("Monday 1 March 2027") and tab.is_visible("Week 1 of 52")

  tab.type("Every", "Tuesday")
  expect dropped(tab).is_empty() and times(tab).starts_with("15:00")
  tab.click("09:15 fits in 0 weeks")
  expect dropped(tab) == ["1 change was dropped"] and tab.is_visible("Tuesday 9 March 2027")
  tab.click("Undo")
  expect tab.is_visible("Monday 1 March 2027")
}

test "two tabs build on each other's changes, and a time typed for one anchor isn't used for another" {
  set_time_limit(2m)
  (one, other) = (open_tab("/"), open_tab("/"))
  one.type("New time in New York", "21:00")
  cancel_the_holidays(other)
  other.click("Anchor here: London")
  wait(1s)
  expect one.value("New time in London") == "20:00"
  move_to(one, "Tuesday", "19:00")
  wait(1s)
  for tab in [one, other] {
    expect tab.texts(css("#changes li > span"))
      == ["Moved to Tuesday at 19:00 in London", "Cancelled"]
  }
}
