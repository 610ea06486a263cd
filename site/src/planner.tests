import json
import test_tabs { BrowserTab, css, open_tab, role, wait }
import ./rules/made_up { make_up, reference_for }
import ./views/helpers { enter, open_example, saved_text, store, times }
import ./views/read_back { expect_page }

with test_tabs

// Each has a field, what's typed, and what it should then hold. They all pass through other valid
// values on the way.
const typed_entries: List<(Text, Text, Text?)> = [
  ("At", "1230", "12:30"),
  ("At", "1299", none),
  ("Minutes", "120", "120"),
  ("Minutes", "1441", none),
  ("Anchored to", "Paris", "Paris"),
  ("Anchored to", "Paris, Texas", none),
  ("Name of person 1", "Mia", "Mia"),
  ("Tama’s city", "Sydney", "Sydney"),
  ("Tama’s city", "Londonderry", none),
  ("Tama from", "1015", "10:15"),
  ("Tama from", "13pm", none),
  ("Tama until", "11pm", "23:00"),
  ("Tama until", "2401", none),
  ("First call", "2028-11-23", "2028-11-23"),
  ("First call", "3028-11-23", none),
]

test "the plan is still there after a reload" {
  tab = open_tab("/")
  enter(tab, "At", "16:30")
  enter(tab, "Tama’s city", "Sydney")
  tab.reload()
  expect times(tab) == "16:30–17:30, 18:30–19:30, 21:30–22:30, 08:30–09:30"
}

test "changes are undone and redone one at a time, and a change to nothing isn't a step" {
  tab = open_tab("/")
  enter(tab, "At", "3pm")
  expect tab.is_disabled("Undo") and tab.is_disabled("Redo")
  tab.click("Remove Maya")
  open_example(tab, "A few weeks out of step")
  tab.click("Open it")
  expect tab.value("Name of person 1") == "Dana" and tab.value("First call") == "2027-03-03"
  tab.click("Undo")
  expect tab.value("Name of person 1") == "Rafael" and tab.value("First call") == "2027-03-02"
  tab.press("ctrl+z")
  expect tab.value("Name of person 1") == "Maya" and tab.is_disabled("Undo")
  tab.click("Redo")
  tab.press("ctrl+shift+z")
  expect tab.value("Name of person 1") == "Dana"
}

test "whatever is typed in a field is taken as one step, or else changes nothing" {
  set_time_limit(5m)
  tab = open_tab("/")
  for (field, typed, taken) in typed_entries {
    before = tab.value(field)
    tab.type(field, typed)
    tab.focus("Search cities")
    expect (field, tab.value(field)) == (field, taken else before)
    if taken is not none { tab.click("Undo") }
    expect (field, tab.value(field), tab.is_disabled("Undo")) == (field, before, true)
  }
}

test "a double click on any button that removes something removes just one thing" {
  set_time_limit(2m)
  tab = open_tab("/")
  rows = css("#people li, #cities tbody tr:has(td + td)")
  before = tab.count(rows)
  for button in [
    "Delete Honolulu", "Delete Denver", "Delete Tokyo", "Remove Rafael", "Remove Tama",
  ] {
    tab.point_at(button, 8.0, 8.0)
    tab.double_click(button)
    expect (button, tab.count(rows)) == (button, before - 1)
    tab.click("Undo")
  }
}

test "two tabs build on each other's changes, and neither can undo the other's" {
  (one, other) = (open_tab("/"), open_tab("/"))
  enter(one, "At", "16:00")
  wait(1s)
  one.type("Tama from", "7")
  enter(other, "Tama until", "15")
  wait(1s)
  expect one.is_disabled("Undo")
  one.press("enter")
  wait(1s)
  for tab in [one, other] {
    expect ["At", "Tama from", "Tama until"].map(field => tab.value(field))
      == ["16:00", "07:00", "15:00"]
  }
}

// A browser may freeze a tab that's out of sight, which then doesn't hear another's saves.
fn save_while_frozen(tab: BrowserTab, text: Str) {
  tab.hide()
  store(tab, text, is_heard: false)
  tab.show()
}

test "a tab that was frozen doesn't erase what another saved meanwhile" {
  tab = open_tab("/")
  enter(tab, "At", "16:00")
  text = saved_text(tab)
  save_while_frozen(tab, text.replace("Maya", "Mia"))
  enter(tab, "At", "17:00")
  tab.reload()
  expect tab.value("At") == "17:00" and tab.value("Name of person 1") == "Mia"
}

test "a tab that wakes shows the saved plan in every view, and has no older one to go back to" {
  set_time_limit(2m)
  tab = open_tab("/")
  for time in ["16:00", "17:00"] { enter(tab, "At", time) }
  tab.click("Undo")
  newer = make_up(u64(each(0..2))).plan
  save_while_frozen(tab, json.encode(newer))
  expect tab.is_disabled("Undo") and tab.is_disabled("Redo")
  expect_page(tab, reference_for(newer))
}

test "a look at another tab loses neither Undo nor a change that couldn't be saved" {
  tab = open_tab("/")
  if each(false, true) { enter(tab, "At", "16:00") }
  tab.set_storage_full(each(false, true))
  enter(tab, "At", "17:00")
  tab.hide()
  tab.show()
  expect tab.value("At") == "17:00" and tab.is_enabled("Undo")
}

test "a saved plan that's damaged is reported, and the example stands in for it" {
  tab = open_tab("/")
  enter(tab, "At", "16:00")
  text = saved_text(tab)
  store(tab, text.replace(`"city":"Auckland"`, each(`"city":"Atlantis"`, "?")))
  tab.reload()
  expect tab.has_text(role(:alert), "couldn’t be read") and tab.value("At") == "15:00"
}
