import test_tabs { open_tab }
import ./helpers { city_rows }

with test_tabs

test "the table gives each city's rules" {
  tab = open_tab("/")
  expect city_rows(tab, "howe")
    == ["Lord Howe Island UTC+10:30 +30 min 1st Sun of Oct, 02:00 1st Sun of Apr, 02:00"]
  expect city_rows(tab, "john's")
    == ["St. John's UTC−03:30 +1 h 2nd Sun of Mar, 02:00 1st Sun of Nov, 02:00"]
  expect city_rows(tab, "sao") == ["São Paulo in use UTC−03:00 None"]
  expect tab.is_disabled("Delete São Paulo")
}

test "a city that isn't in use can be deleted, and restored" {
  tab = open_tab("/")
  tab.type("Search cities", "tokyo")
  tab.click("Delete Tokyo")
  expect city_rows(tab, "tokyo").is_empty()
  tab.click("Restore sample cities")
  expect city_rows(tab, "tokyo") == ["Tokyo UTC+09:00 None"]
}
