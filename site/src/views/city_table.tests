import test_tabs { BrowserTab, open_tab, wait }
import ./helpers { city_rows, enter, stored }

with test_tabs

const question = "Restore the sample cities?"

fn set_offset(tab: BrowserTab, city: Str, offset: Str) {
  tab.click("Edit {city}")
  enter(tab, "Offset from UTC", offset)
}

test "the table gives each city's rules" {
  tab = open_tab("/")
  expect city_rows(tab, "howe")
    == ["Lord Howe Island UTC+10:30 +30 min 1st Sun of Oct, 02:00 1st Sun of Apr, 02:00"]
  expect city_rows(tab, "john's")
    == ["St. John's UTC−03:30 +1 h 2nd Sun of Mar, 02:00 1st Sun of Nov, 02:00"]
  expect city_rows(tab, "sao") == ["São Paulo in use UTC−03:00 None"]
  expect tab.is_disabled("Delete São Paulo")
}

test "a city that isn't in use can be deleted, and restored" {
  tab = open_tab("/")
  tab.type("Search cities", "tokyo")
  tab.click("Delete Tokyo")
  expect city_rows(tab, "tokyo").is_empty()
  tab.click("Restore sample cities")
  expect not tab.is_visible(question)
  expect city_rows(tab, "tokyo") == ["Tokyo UTC+09:00 None"]
}

test "Restore asks before it overwrites an edited city, and declining changes nothing" {
  tab = open_tab("/")
  tab.type("Week", "20")
  set_offset(tab, "Mumbai", "+06:00")
  tab.click("Delete Tokyo")
  saved = stored(tab)
  tab.click("Restore sample cities")
  expect tab.is_visible(question) and tab.is_visible("It replaces your rules for Mumbai.")
  tab.click("Keep mine")
  expect stored(tab) == saved and tab.is_visible("Week 20 of 52")
  expect city_rows(tab, "mumbai") == ["Mumbai UTC+06:00 None"]
  tab.click("Restore sample cities")
  tab.click("Restore them")
  expect city_rows(tab, "mumbai") == ["Mumbai UTC+05:30 None"]
}

test "Restore names just the cities that it would overwrite" {
  tab = open_tab("/")
  tab.click("Add a city")
  enter(tab, "City name", "Atlantis")
  tab.click("Edit Paris")
  enter(tab, "City name", "Lyon")
  tab.click("Edit London")
  enter(tab, "Goes back: time", "03:00")
  for (city, offset) in [("Mumbai", "+6"), ("Lyon", "+2"), ("Tokyo", "+8"), ("Tokyo", "+9")] {
    set_offset(tab, city, offset)
  }

  tab.click("Restore sample cities")
  expect tab.is_visible("It replaces your rules for London and Mumbai.")
}

test "Restore asks again if another tab edits a city while the question is open" {
  (one, other) = (open_tab("/"), open_tab("/"))
  set_offset(one, "Mumbai", "+6")
  one.click("Restore sample cities")
  wait(1s)
  set_offset(other, "Tokyo", "+8")
  wait(1s)
  one.click("Restore them")
  expect one.is_visible("It replaces your rules for Mumbai and Tokyo.")
  one.click("Keep mine")
  expect city_rows(one, "tokyo") == ["Tokyo UTC+08:00 None"]
}
