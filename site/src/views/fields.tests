import json
import random
import test_tabs { BrowserTab, css, open_tab, wait }
import unicode
import ../rules/helpers as rule_helpers { plan_of }
import ../rules/zones { Zone }
import ./helpers { enter, store, times }

with test_tabs

fn open_with_cities(names: [Str]) -> BrowserTab {
  var plan = plan_of(:four_continents)
  for name in names { plan.set_city(name, Zone { standard: 0 }) }
  tab = open_tab("/")
  store(tab, json.encode(plan))
  tab
}

// Gives each letter either case, and keeps or drops each accent.
fn respell(name: Str, edit dice: random.Rng) -> Text {
  var spelled = ""
  for letter in unicode.nfd(name).chars {
    if dice.below(2) == 0 {
      spelled.push_char(unicode.upper_char(letter))
    } else if unicode.mark_category(letter) is none {
      spelled.push_char(unicode.lower_char(letter))
    }
  }

  if dice.below(2) == 0 { unicode.nfc(spelled) } else { spelled }
}

test "a time field holds just the time that was typed, or keeps the one that it had" {
  set_time_limit(2m)
  (field, latest) = each(("At", 1439), ("Tama from", 1439), ("Tama until", 1440))
  tab = open_tab("/")
  for minutes in [0, 1, 719, 720, 1439, 1440, 1441, 1500] {
    (before, typed) = (tab.value(field), hours_and_minutes(minutes))
    enter(tab, field, typed)
    expect tab.value(field) == if minutes <= latest { typed } else { before }
  }
}

test "a city's whole name picks that city, however the entry ends and whatever names are like it" {
  set_time_limit(2m)
  names = ["León Viejo", "Nuevo León", "LEÓN", "León", "Leon", "leon"]
  tab = open_with_cities(names)

  (key, padding) = (each("enter", "tab"), each("", " "))
  for name in names {
    tab.type("Tama’s city", "{name}{padding}")
    tab.press(key)
    expect tab.value("Tama’s city") == name
  }
}

test "Sao Paulo without its accent is taken at Tab, as one step" {
  tab = open_tab("/")
  tab.type("Tama’s city", "Sao Paulo")
  tab.press("tab")
  expect tab.value("Tama’s city") == "São Paulo" and tab.count(css(".toast")) == 0
  expect times(tab).ends_with("17:00–18:00") and tab.texts(css(".reading .date"))[3] == "Tue 2 Mar"
  tab.click("Undo")
  expect tab.value("Tama’s city") == "Auckland" and tab.is_disabled("Undo")
}

test "text that isn't a city's whole name puts the old city back, and says so" {
  typed = each("Los Angeles", "Syd")
  tab = open_tab("/")
  tab.type("Tama’s city", typed)
  tab.press("tab")
  expect tab.value("Tama’s city") == "Auckland" and tab.is_disabled("Undo")
  expect tab.is_visible(
    "“{typed}” isn’t in the city table, so Auckland was kept. You can add a city there."
  )
}

test "leaving a city field takes what Enter does, however a whole name is spelled" {
  set_time_limit(5m)
  field = each("Anchored to", "Tama’s city")
  names = [
    "Bogotá", "São Paulo", "St. John's", "León", "LEÓN", "Leon", "León Viejo", "Αθήνα", "서울",
  ]
  tab = open_with_cities(names)
  var dice = random.new(u64(each(0..2)))
  for name in names {
    typed = respell(name, edit dice)
    taken = ["enter", "tab"].map(key => {
      enter(tab, field, "UTC")
      tab.type(field, typed)
      tab.press(key)
      tab.value(field)
    })

    expect (typed, taken[1]) == (typed, taken[0])
    expect text_search.fold(taken[1]) == text_search.fold(name) and tab.count(css(".toast")) == 0
  }
}

test "no city field drops text without a word, unless it's emptied or Escape is pressed" {
  set_time_limit(5m)
  (field, kept) = each(("Anchored to", "New York"), ("Rafael’s city", "São Paulo"))
  tab = open_tab("/")
  for typed in ["Lon", "York", "Sao", "Paris, Texas", "Atlantis", "?"] {
    tab.type(field, typed)
    tab.focus("At")
    expect tab.value(field) == kept and tab.count(css(".toast")) == 1
    expect ["“{typed}”", kept, "city table"].all(part => tab.has_text(css(".toast"), part))
    wait(10s)
  }

  for typed in ["", "  ", "Lon", "London", "Atlantis"] {
    tab.type(field, typed)
    if not typed.is_blank() { tab.press("escape") }
    tab.focus("At")
    expect (typed, tab.value(field), tab.count(css(".toast"))) == (typed, kept, 0)
  }

  expect tab.is_disabled("Undo")
}
