// Follows "Planning a call" in README.md, which has to run as shown on any date.
import clock { FakeClock }
import test_tabs { open_tab }
import ./rules/helpers as rule_helpers { at }
import ./rules/ical_reader { events_in }
import ./views/helpers { band, day_title, enter, open_example, score, times }

with test_tabs

test "README.md's example runs as shown, though it's begun years later, in July"
    with Clock = FakeClock { ms: at("2031-07-18 12:00") * 60_000 } {
  set_time_limit(2m)
  tab = open_tab("/")
  open_example(tab, "Four continents")
  expect tab.value("First call") == "2031-07-22"
  enter(tab, "First call", "2027-03-02")
  expect score(tab) == "27 of 52 weeks" and band(tab, ".picker") == "5 fits, 25 misses, 22 fits"

  tab.click("Outside Tama’s hours in 25 weeks")
  expect day_title(tab) == "Tuesday 6 April 2027" and times(tab).ends_with("07:00–08:00")
  expect tab.is_visible("Starts 1 h too early")

  tab.type("From week 6 through", "Week 30, 21 Sep")
  expect tab.is_visible("Tuesday at 16:00 fits everyone in all 25 weeks.")
  tab.click("Take 16:00")
  expect score(tab) == "all 52 weeks"

  tab.click("Download calendar")
  file = tab.downloads()[0]
  expect file.name == "weekly-call.ics" and events_in(file.body).size == 52
  tab.click("Copy times")
  expect tab.copied() == """
    Weekly call, 1 h, moved
    Maya (New York): Tue 6 Apr, 16:00–17:00
    Rafael (São Paulo): Tue 6 Apr, 17:00–18:00
    Imogen (London): Tue 6 Apr, 21:00–22:00
    Tama (Auckland): Wed 7 Apr, 08:00–09:00
    """
}
