import test_tabs { BrowserTab, css, open_tab, wait }
import ../rules/ical_reader { events_in }
import ./helpers {
  cancel_the_holidays, choose_weeks, enter, move_the_summer, move_to, open_example,
}

with test_tabs

const obstacles = css("#no-calendar .row button")

fn download_events(tab: BrowserTab) -> List<Map<Text, Text>> {
  had = tab.downloads().size
  tab.click("Download calendar")
  wait(2s)
  file = tab.downloads().get(had) else panic("nothing was downloaded")
  expect file.name == "weekly-call.ics"
  events_in(file.body)
}

fn starts_in(events: [Map<Text, Text>]) -> List<Text> { events.map(event => event["DTSTART"]) }

test "the file has the calls as changed, whatever the names hold" {
  set_time_limit(2m)
  tab = open_tab("/")
  move_the_summer(tab)
  cancel_the_holidays(tab)
  events = download_events(tab)
  starts = starts_in(events)
  expect events.size == 50 and events[0]["DTEND"] == "20270302T210000Z"
  expect [0, 4, 5, 49].map(index => starts[index])
    == ["20270302T200000Z", "20270330T190000Z", "20270406T200000Z", "20280222T200000Z"]
  expect not starts.any(start => start.starts_with("20271221") or start.starts_with("20271228"))
  expect events[0]["SUMMARY"] == "Weekly call: Maya, Rafael, Imogen and Tama"
  expect events[0]["DTSTAMP"].starts_with("20270301T09")
  expect events[0]["DESCRIPTION"].ends_with("\nFits everyone’s hours.")

  name = `Zoë; Ops, EU\NA` + "é".repeat(60)
  enter(tab, "Name of person 1", name)
  renamed = download_events(tab)[0]
  expect renamed["SUMMARY"] == "Weekly call: {name}, Rafael, Imogen and Tama"
  expect renamed["DESCRIPTION"].starts_with("{name} in New York: ")
}

test "an event gives each person's time, and says whose hours it misses" {
  tab = open_tab("/")
  choose_weeks(tab, 2, 52)
  tab.click("Every second week")
  move_to(tab, "Wednesday", "09:00")
  expect download_events(tab)[1]["DESCRIPTION"].lines() == [
    "Maya in New York: Wed 10 Mar 2027, 09:00–10:00 (UTC−05:00)",
    "Rafael in São Paulo: Wed 10 Mar 2027, 11:00–12:00 (UTC−03:00)",
    "Imogen in London: Wed 10 Mar 2027, 14:00–15:00 (UTC+00:00)",
    "Tama in Auckland: Thu 11 Mar 2027, 03:00–04:00 (UTC+13:00)",
    "Outside Tama’s hours.",
  ]
}

test "there's no file until each skipped or repeated call is settled" {
  set_time_limit(2m)
  tab = open_tab("/")
  open_example(tab, "A time that’s skipped, then repeated")
  tab.type("Week", "1")
  tab.click("Download calendar")
  expect tab.texts(obstacles) == ["28 March: 01:30 is skipped", "31 October: 01:30 happens twice"]
  tab.click("28 March: 01:30 is skipped")
  move_to(tab, "Sunday", "01:15")
  expect tab.texts(obstacles)[0] == "28 March: 01:15 is skipped"
  tab.click("Take 02:00")
  tab.click("Download calendar")
  expect tab.texts(obstacles) == ["31 October: 01:30 happens twice"] and tab.downloads().is_empty()

  tab.click(obstacles)
  tab.click("Pick the first reading")
  expect tab.count(css("#no-calendar")) == 0
  starts = starts_in(download_events(tab))
  expect starts.size == 52 and starts[3] == "20270328T010000Z" and starts[34] == "20271031T003000Z"
  tab.click("Pick the second reading")
  expect starts_in(download_events(tab))[34] == "20271031T013000Z"
}

test "there's no file if every week is cancelled" {
  tab = open_tab("/")
  choose_weeks(tab, 1, 52)
  tab.click("Cancel 52 calls")
  tab.click("Download calendar")
  notice = "There’s no calendar to download, since every week is cancelled."
  expect tab.is_visible(notice) and tab.downloads().is_empty()
  tab.click("Close this notice")
  expect not tab.is_visible(notice)
}

// If these changed, someone who had imported an earlier version's file would get every call twice.
test "a plan's event ids are the same from one version of the page to the next" {
  ids = download_events(open_tab("/"))[..2].map(event => event["UID"])
  expect ids == [1, 2].map(week => "e81e7c9fae4d1c5f286aa3897118481a-{week}@same-moment-elsewhere")
}

test "a call that ends at midnight has two dates in the calendar, and one in the message" {
  tab = open_tab("/")
  enter(tab, "At", "23:00")
  lines = download_events(tab)[0]["DESCRIPTION"].lines()
  expect lines[0] == "Maya in New York: Tue 2 Mar 2027, 23:00 to Wed 3 Mar 2027, 00:00 (UTC−05:00)"
  expect lines.last() == "Outside Maya’s, Rafael’s, Imogen’s and Tama’s hours."
  tab.click("Copy times")
  expect tab.copied()?.lines().get(1)
    == "Maya (New York): Tue 2 Mar, 23:00–00:00, outside Maya’s hours"
}
