import test_tabs { BrowserTab, css, open_tab }
import ./helpers { city_rows, enter, times }

with test_tabs

fn is_refused(tab: BrowserTab, mistake: Mistake) -> Bool {
  tab.click("Save")
  tab.texts(css("dialog .alert")) == [mistake.message]
}

test "if New York gave up daylight saving, the call would fit all year" {
  tab = open_tab("/")
  tab.click("Edit New York")
  tab.click("Has daylight saving")
  tab.click("Save")
  expect tab.texts(css(".summary em")) == ["all 52 weeks"]
  tab.click("Restore sample cities")
  tab.click("Restore them")
  expect tab.texts(css(".summary em")) == ["27 of 52 weeks"]
}

test "a new city's own rules can skip the call" {
  tab = open_tab("/")
  tab.click("Add a city")
  tab.type("City name", "Atlantis")
  tab.type("Offset from UTC", "-1:20")
  tab.click("Has daylight saving")
  tab.type("Goes forward: week", "second")
  tab.type("Goes forward: day", "Tuesday")
  tab.type("Goes forward: month", "May")
  tab.type("Goes forward: time", "14:50")
  enter(tab, "Minutes that the clocks move", "20")
  enter(tab, "Anchored to", "Atlantis")
  expect times(tab).starts_with("15:00–16:00, 11:20–12:20")
    and tab.is_visible("15:00 is skipped on 11 May")
  tab.click("Restore sample cities")
  expect city_rows(tab, "atl")
    == ["Atlantis in use UTC−01:20 +20 min 2nd Tue of May, 14:50 Last Sun of Oct, 03:00"]
}

test "people and the anchor follow a city that's renamed" {
  tab = open_tab("/")
  before = times(tab)
  tab.click("Edit New York")
  enter(tab, "City name", "Boston")
  expect tab.value("Maya’s city") == "Boston" and tab.value("Anchored to") == "Boston"
  expect times(tab) == before and city_rows(tab, "york").is_empty()
}

test "each mistake is explained, and a draft that's abandoned changes nothing" {
  tab = open_tab("/")
  tab.click("Edit London")
  tab.type("Goes back: time", "25:00")
  expect is_refused(tab, :bad_time)
  tab.type("Goes back: month", "March")
  expect is_refused(tab, :same_month)
  tab.type("Minutes that the clocks move", "0")
  expect is_refused(tab, :bad_shift)
  tab.type("Offset from UTC", "+15")
  expect is_refused(tab, :bad_offset)
  tab.type("City name", " utc ")
  expect is_refused(tab, :name_taken)
  tab.type("City name", " ")
  expect is_refused(tab, :no_name)
  tab.press("escape")
  expect tab.is_disabled("Undo")
  tab.click("Edit London")
  expect tab.value("City name") == "London" and tab.value("Goes back: time") == "02:00"
}

test "a city whose name is part of another's can be picked by typing it" {
  tab = open_tab("/")
  tab.click("Add a city")
  enter(tab, "City name", "York")
  enter(tab, "Imogen’s city", "york")
  expect tab.value("Imogen’s city") == "York"
}

test "cities whose names differ only in capitals can each be edited and typed" {
  tab = open_tab("/")
  tab.click("Edit London")
  enter(tab, "City name", "LONDON")
  tab.click("Restore sample cities")
  tab.click("Edit London")
  enter(tab, "Offset from UTC", "+3")
  expect tab.is_visible("Saved London.")
  tab.type("Imogen’s city", "London")
  tab.focus("At")
  expect times(tab) == "15:00–16:00, 17:00–18:00, 23:00–00:00, 09:00–10:00"

  // Neither may be renamed over the other.
  tab.click("Edit LONDON")
  tab.type("City name", "London")
  expect is_refused(tab, :name_taken)
}

test "typing San Jose and Enter doesn't pick San José" {
  tab = open_tab("/")
  for name in ["San José", "San Jose"] {
    tab.click("Add a city")
    enter(tab, "City name", name)
  }

  enter(tab, "Imogen’s city", "San Jose")
  expect tab.value("Imogen’s city") == "San Jose"
}
