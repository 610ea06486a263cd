import json
import test_tabs { css, open_tab }
import ../rules/helpers as rule_helpers { plan_of }
import ../rules/zones { Zone }
import ./helpers { enter, times }

with test_tabs

test "a time field holds just the time that was typed, or keeps the one that it had" {
  set_time_limit(2m)
  (field, latest) = each(("At", 1439), ("Tama from", 1439), ("Tama until", 1440))
  tab = open_tab("/")
  for minutes in [0, 1, 719, 720, 1439, 1440, 1441, 1500] {
    (before, typed) = (tab.value(field), hours_and_minutes(minutes))
    enter(tab, field, typed)
    expect tab.value(field) == if minutes <= latest { typed } else { before }
  }
}

test "a city's whole name picks that city, however the entry ends and whatever names are like it" {
  set_time_limit(2m)
  names = ["León Viejo", "Nuevo León", "LEÓN", "León", "Leon", "leon"]
  var plan = plan_of(:four_continents)
  for name in names { plan.set_city(name, Zone { standard: 0 }) }
  tab = open_tab("/")
  tab.store(:local, "plan", json.encode(plan))

  (key, padding) = (each("enter", "tab"), each("", " "))
  for name in names {
    tab.type("Tama’s city", "{name}{padding}")
    tab.press(key)
    expect tab.value("Tama’s city") == name
  }
}

test "Sao Paulo without its accent is taken at Tab, as one step" {
  tab = open_tab("/")
  tab.type("Tama’s city", "Sao Paulo")
  tab.press("tab")
  expect tab.value("Tama’s city") == "São Paulo" and tab.count(css(".toast")) == 0
  expect times(tab).ends_with("17:00–18:00") and tab.texts(css(".reading .date"))[3] == "Tue 2 Mar"
  tab.click("Undo")
  expect tab.value("Tama’s city") == "Auckland" and tab.is_disabled("Undo")
}

test "text that isn't a city's whole name puts the old city back, and says so" {
  typed = each("Los Angeles", "Syd")
  tab = open_tab("/")
  tab.type("Tama’s city", typed)
  tab.press("tab")
  expect tab.value("Tama’s city") == "Auckland" and tab.is_disabled("Undo")
  expect tab.is_visible(
    "“{typed}” isn’t in the city table, so Auckland was kept. You can add a city there."
  )
}
