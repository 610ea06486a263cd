import test_tabs { css, open_tab, wait }
import ./helpers { band, enter, times }

with test_tabs

test "an earlier start in Auckland mends the whole year" {
  tab = open_tab("/")
  enter(tab, "Tama from", "7:01")
  expect tab.texts(css(".summary em")) == ["27 of 52 weeks"]
  enter(tab, "Tama from", "7")
  expect tab.texts(css(".summary em")) == ["all 52 weeks"] and tab.count(css(".trouble")) == 0
}

test "hours can run past midnight" {
  tab = open_tab("/")
  enter(tab, "Tama from", "23:00")
  enter(tab, "Tama until", "8am")
  expect tab.is_visible("These hours run into the next day.")
  expect band(tab, ".picker") == "5 misses, 25 fits, 22 misses"
}

test "a day off goes by the person's own calendar" {
  tab = open_tab("/")
  for weekday in ["Monday", "Tuesday", "Thursday", "Friday"] { tab.click("Tama on {weekday}") }
  expect tab.texts(css(".fit"))[3] == "Fits"
  tab.click("Tama on Wednesday")
  expect tab.texts(css(".fit"))[3] == "Day off"
  expect tab.is_visible("No day is picked, so no call can fit.")
  tab.click("Tama on Wednesday")
  expect tab.texts(css(".fit"))[3] == "Fits"
}

test "hours that are still being typed aren't lost to a click on a day" {
  tab = open_tab("/")
  tab.type("Tama from", "7")
  tab.click("Tama on Friday")
  expect tab.value("Tama from") == "07:00"
    and tab.attribute("Tama on Friday", "aria-pressed") == "false"
}

test "someone can be added, named and moved" {
  tab = open_tab("/")
  tab.click("Add a person")
  expect tab.is_focused("Name of person 5") and tab.texts(css(".who b"))[4] == "Person 5"
  enter(tab, "Name of person 5", " Priya ")
  enter(tab, "Priya’s city", "mumbai")
  expect times(tab) == "15:00–16:00, 17:00–18:00, 20:00–21:00, 09:00–10:00, 01:30–02:30"
  expect tab.is_visible("Outside Priya’s hours in 52 weeks")
}

test "everyone but the last person can be removed" {
  tab = open_tab("/")
  for name in ["Rafael", "Tama", "Maya"] { tab.click("Remove {name}") }
  expect tab.texts(css(".who b")) == ["New York", "Imogen"] and tab.is_disabled("Remove Imogen")
  expect tab.value("Imogen’s city") == "London" and tab.value("Imogen until") == "22:00"
}

test "a double click removes one person, and not the next as well" {
  tab = open_tab("/")
  tab.double_click("Remove Maya")
  expect tab.texts(css(".who b")) == ["New York", "Rafael", "Imogen", "Tama"]
}

test "hours typed for someone whom another tab removes don't go to the next person" {
  (one, other) = (open_tab("/"), open_tab("/"))
  one.type("Rafael from", "7")
  other.click("Remove Rafael")
  wait(1s)
  one.press("enter")
  wait(1s)
  for tab in [one, other] {
    expect ["Maya", "Imogen", "Tama"].map(name => tab.value("{name} from"))
      == ["09:00", "13:00", "08:00"]
  }
}
