import test_tabs { css, open_tab }
import ./helpers { open_example }

with test_tabs

test "the sums lead from the anchor through UTC to each city" {
  tab = open_tab("/")
  tab.type("Week", "3")
  expect tab.texts(css(".to-utc"))
    == ["New York is at UTC−04:00, so Tue 16 Mar 15:00 + 04:00 = Tue 16 Mar 19:00 UTC"]
  expect tab.texts(css(".arithmetic tr:has(td.total)")) == [
    "New York Tue 16 Mar 19:00 − 05:00 + 01:00 = Tue 16 Mar 15:00",
    "São Paulo Tue 16 Mar 19:00 − 03:00 + 00:00 = Tue 16 Mar 16:00",
    "London Tue 16 Mar 19:00 + 00:00 + 00:00 = Tue 16 Mar 19:00",
    "Auckland Tue 16 Mar 19:00 + 12:00 + 01:00 = Wed 17 Mar 08:00",
  ]
}

test "a skipped time has no sum that works, and a repeated one has two" {
  tab = open_tab("/")
  open_example(tab, "A time that’s skipped, then repeated")
  expect tab.texts(css(".to-utc")) == [
    "Sun 28 Mar 01:30 + 00:00 = Sun 28 Mar 01:30 UTC, but then the clocks in London read 02:30",
    "Sun 28 Mar 01:30 − 01:00 = Sun 28 Mar 00:30 UTC, but then the clocks in London read 00:30",
  ]
  tab.click("01:30 happens twice on 31 Oct")
  expect tab.texts(css(".to-utc")) == [
    "First reading: London is at UTC+01:00, so Sun 31 Oct 01:30 − 01:00 = Sun 31 Oct 00:30 UTC",
    "Second reading: London is at UTC+00:00, so Sun 31 Oct 01:30 + 00:00 = Sun 31 Oct 01:30 UTC",
  ]
  expect tab.count(css("td.total")) == 8
}
