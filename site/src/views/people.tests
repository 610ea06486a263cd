import json
import test_tabs { css, open_tab, wait }
import ../rules/helpers as rule_helpers { plan_of }
import ../rules/plan { Plan }
import ./helpers { band, enter, saved_plan, store, times }

with test_tabs

test "an earlier start in Auckland mends the whole year" {
  tab = open_tab("/")
  enter(tab, "Tama from", "7:01")
  expect tab.texts(css(".summary em")) == ["27 of 52 weeks"]
  enter(tab, "Tama from", "7")
  expect tab.texts(css(".summary em")) == ["all 52 weeks"] and tab.count(css(".trouble")) == 0
}

test "hours can run past midnight" {
  tab = open_tab("/")
  enter(tab, "Tama from", "23:00")
  enter(tab, "Tama until", "8am")
  expect tab.is_visible("These hours run into the next day.")
  expect band(tab, ".picker") == "5 misses, 25 fits, 22 misses"
}

test "a day off goes by the person's own calendar" {
  tab = open_tab("/")
  for weekday in ["Monday", "Tuesday", "Thursday", "Friday"] { tab.click("Tama on {weekday}") }
  expect tab.texts(css(".fit"))[3] == "Fits"
  tab.click("Tama on Wednesday")
  expect tab.texts(css(".fit"))[3] == "Day off"
  expect tab.is_visible("No day is picked, so no call can fit.")
  tab.click("Tama on Wednesday")
  expect tab.texts(css(".fit"))[3] == "Fits"
}

test "hours that are still being typed aren't lost to a click on a day" {
  tab = open_tab("/")
  tab.type("Tama from", "7")
  tab.click("Tama on Friday")
  expect tab.value("Tama from") == "07:00"
    and tab.attribute("Tama on Friday", "aria-pressed") == "false"
}

test "someone can be added, named and moved" {
  tab = open_tab("/")
  tab.click("Add a person")
  expect tab.is_focused("Name of person 5") and tab.texts(css(".who b"))[4] == "Person 5"
  enter(tab, "Name of person 5", " Priya ")
  enter(tab, "Priya’s city", "mumbai")
  expect times(tab) == "15:00–16:00, 17:00–18:00, 20:00–21:00, 09:00–10:00, 01:30–02:30"
  expect tab.is_visible("Outside Priya’s hours in 52 weeks")
}

test "everyone but the last person can be removed" {
  tab = open_tab("/")
  for name in ["Rafael", "Tama", "Maya"] { tab.click("Remove {name}") }
  expect tab.texts(css(".who b")) == ["New York", "Imogen"] and tab.is_disabled("Remove Imogen")
  expect tab.value("Imogen’s city") == "London" and tab.value("Imogen until") == "22:00"
}

test "a double click removes one person, and not the next as well" {
  tab = open_tab("/")
  tab.double_click("Remove Maya")
  expect tab.texts(css(".who b")) == ["New York", "Rafael", "Imogen", "Tama"]
}

test "hours typed for someone whom another tab removes don't go to the next person" {
  (one, other) = (open_tab("/"), open_tab("/"))
  one.type("Rafael from", "7")
  other.click("Remove Rafael")
  wait(1s)
  one.press("enter")
  wait(1s)
  for tab in [one, other] {
    expect ["Maya", "Imogen", "Tama"].map(name => tab.value("{name} from"))
      == ["09:00", "13:00", "08:00"]
  }
}

// These people's fields all show the same, so none is redrawn just because its value has changed.
// Their days tell them apart, even if their names don't.
fn plan_with(numbers: [Int], name: Str) -> Plan {
  example = plan_of(:four_continents).without_spare_cities()
  people = numbers.map(number => Person {
    name: name.replace("#", "{number}"),
    city: "New York",
    hours: Hours { from: 540, until: 1020, days: [Weekday.all[number]] },
  })

  Plan.of(example.cities, people, example.call) else panic("the plan was refused")
}

test "what's typed for one person never changes another, however the list changes meanwhile" {
  set_time_limit(5m)
  name = each("Guest #", "Sam", "")
  (field, typed) = each(
    (".name", "Mia"),
    ("[role=combobox]", "London"),
    ("[aria-label$=from]", "7"),
    ("[aria-label$=until]", "23"),
  )
  lists: List<List<Int>> = [[0, 2], [1, 2], [3, 0, 1, 2], [0, 2, 3], [0, 3, 2], [0, 2, 1]]
  tab = open_tab("/")
  for numbers in lists {
    store(tab, json.encode(plan_with([0, 1, 2], name)))
    tab.type(css("#people li:nth-child(2) input{field}"), typed)
    changed = plan_with(numbers, name)
    store(tab, json.encode(changed))
    tab.press("enter")
    tab.focus("At")

    saved = saved_plan(tab)
    expect saved.people.size == numbers.size
    for index, number in numbers {
      if number != 1 {
        expect (numbers, saved.people[index]) == (numbers, changed.people[index])
      }
    }
  }
}

// On some phones, a tap on a button leaves the focus in the field.
test "what's typed for one person never changes another, if this tab changes the list mid-entry" {
  tab = open_tab("/")
  tab.click("Remove Maya")
  tab.type("Imogen’s city", "Paris")
  tab.fire_event(each("Remove Rafael", "Remove Imogen", "Undo"), "click")
  tab.press("enter")
  tab.focus("At")
  expect tab.count(css("#people li")) != 3
  expect tab.texts(css(".who")).all(who => who.starts_with("Imogen") or not who.contains("Paris"))
}

test "a newcomer's fields can be filled in one after another, from the keyboard" {
  tab = open_tab("/")
  tab.click("Add a person")
  enter(tab, "Person 5 from", "7")
  expect tab.is_focused("Person 5 from")
  tab.type("Name of person 5", "Priya")
  tab.press("tab")
  expect tab.is_focused("Priya’s city") and tab.value("Priya from") == "07:00"
}
