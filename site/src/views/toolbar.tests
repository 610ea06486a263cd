import test_tabs { css, open_tab }
import ./helpers { city_rows, enter, open_example, stored }

with test_tabs

const question = "Open the example?"

test "an example asks before it replaces someone's own plan, and not before it replaces another" {
  tab = open_tab("/")
  for (title, first) in [("A few weeks out of step", "Dana"), ("Four continents", "Maya")] {
    open_example(tab, title)
    expect not tab.is_visible(question) and tab.value("Name of person 1") == first
  }

  enter(tab, "Name of person 1", "Mia")
  open_example(tab, "A few weeks out of step")
  expect tab.is_visible(question)
  tab.click("Keep mine")
  tab.reload()
  expect tab.value("Name of person 1") == "Mia"

  open_example(tab, "A few weeks out of step")
  tab.click("Open it")
  expect tab.value("Name of person 1") == "Dana" and tab.is_visible("Week 3 of 52")
  tab.click("Undo")
  expect tab.value("Name of person 1") == "Mia"
}

test "any entry makes an example ask, even one that's still being typed, and declining changes nothing" {
  set_time_limit(2m)
  tab = open_tab("/")
  tab.type("Week", "20")
  for (field, typed) in [
    ("Every", "Friday"),
    ("At", "15:01"),
    ("Anchored to", "Toronto"),
    ("First call", "2027-03-10"),
    ("Minutes", "59"),
    ("Name of person 4", "Tam"),
    ("Tama’s city", "Sydney"),
    ("Tama from", "7"),
    ("Tama until", "17"),
  ] {
    tab.type(field, typed)
    open_example(tab, "Four continents")
    saved = stored(tab)
    expect (field, tab.is_visible(question)) == (field, true)
    tab.press("escape")
    expect stored(tab) == saved and tab.count(css(".toast")) == 0
    expect tab.is_visible("Week 20 of 52")
    tab.click("Undo")
    expect tab.is_disabled("Undo")
  }
}

test "an example doesn't ask for another first week, a deleted city, or an edit that it leaves" {
  tab = open_tab("/")
  enter(tab, "First call", "2028-07-04")
  tab.click("Delete Toronto")
  tab.click("Edit New York")
  enter(tab, "Offset from UTC", "-4")
  open_example(tab, "A few weeks out of step")
  expect not tab.is_visible(question) and tab.value("Name of person 1") == "Dana"
  expect city_rows(tab, "york")[0].starts_with("New York UTC−04:00")
}

test "an example asks before it replaces an edited city" {
  (answer, row) =
    each(("Keep mine", "Mumbai UTC+06:00 None"), ("Open it", "Mumbai in use UTC+05:30 None"))
  tab = open_tab("/")
  tab.click("Edit Mumbai")
  enter(tab, "Offset from UTC", "+06:00")
  open_example(tab, "A few weeks out of step")
  tab.click(answer)
  expect city_rows(tab, "mumbai") == [row]
}
