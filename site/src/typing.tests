import test_tabs { BrowserTab, css, open_tab }
import ./views/helpers {
  call_text, day_title, enter, open_example, saved_text, settled_state, store, stored,
}

with test_tabs

fn press_each(tab: BrowserTab, keys: [Str]) {
  for key in keys { tab.press(key) }
}

test "Ctrl+Z takes back a date that was entered, or a length that wasn't, and never the time" {
  tab = open_tab("/")
  enter(tab, "At", "16:00")
  tab.type("First call", "2027-03-09")
  press_each(tab, ["enter", "ctrl+z", "tab"])
  expect call_text(tab) == "Tuesdays at 16:00 in New York, for 1 h"
  expect day_title(tab) == "Tuesday 2 March 2027"
  expect tab.value("First call") == "2027-03-02"
  tab.click("Redo")
  tab.type("Minutes", "45")
  press_each(tab, ["ctrl+z", "tab"])
  expect call_text(tab) == "Tuesdays at 16:00 in New York, for 1 h"
  expect day_title(tab) == "Tuesday 9 March 2027"
  expect tab.value("Minutes") == "60"
}

// These are all of the page's fields, but for the other people's. Some of the text isn't valid.
const entries = [
  ("At", "9"),
  ("At", "noonish"),
  ("Anchored to", "Paris"),
  ("Anchored to", "Lon"),
  ("First call", "2028-11-23"),
  ("First call", ""),
  ("Minutes", "45"),
  ("Minutes", "060"),
  ("Minutes", "long"),
  ("Name of person 1", "Mia"),
  ("Maya’s city", "Paris"),
  ("Maya from", "8"),
  ("Maya until", ""),
  ("New time in New York", "11:00"),
  ("Search cities", "tok"),
]

test "the tests of Ctrl+Z leave out none of the page's fields" {
  tab = open_tab("/")
  for name in ["Rafael", "Imogen", "Tama"] { tab.click("Remove {name}") }
  expect tab.count(css("textarea, input:not([type=range], [type=checkbox])"))
    == Set.of(entries.map(entry => entry.0)).size
}

test "Ctrl+Z on a control that takes no text does what Undo does" {
  tab = open_with_two_edits()
  tab.press_in(each("Week", "Every", "Next week"), "right")
  tab.press("ctrl+z")
  expect tab.is_enabled("Redo")
}

// These leave the browser with typing of its own to undo.
fn open_with_two_edits() -> BrowserTab {
  tab = open_tab("/")
  enter(tab, "Tama from", "7")
  enter(tab, "At", "16:00")
  tab
}

test "in any field, Ctrl+Z takes back what's half typed, and after that does what Undo does" {
  set_time_limit(5m)
  tab = open_with_two_edits()
  edited = settled_state(tab)
  tab.click("Undo")
  undone = settled_state(tab)
  for (field, typed) in entries {
    tab.click("Redo")
    tab.type(field, typed)
    tab.press("ctrl+z")
    expect (field, typed, settled_state(tab)) == (field, typed, edited)
    tab.press("ctrl+z")
    expect (field, typed, settled_state(tab)) == (field, typed, undone)
    tab.press("ctrl+shift+z")
    expect (field, typed, settled_state(tab)) == (field, typed, edited)
    tab.press("ctrl+z")
    tab.focus("Week")
    expect (field, typed, settled_state(tab)) == (field, typed, undone)
  }
}

test "Ctrl+Z undoes a field's own entry, and leaving the field doesn't bring it back" {
  set_time_limit(5m)
  tab = open_with_two_edits()
  for (field, typed) in [
    ("At", "9"),
    ("Anchored to", "Paris"),
    ("First call", "2028-11-23"),
    ("Minutes", "45"),
    ("Minutes", "1,440"),
    ("Name of person 1", "Mia"),
    ("Maya’s city", "Paris"),
    ("Maya until", "6pm"),
    ("New time in New York", "11:00"),
  ] {
    (saved, shown) = (stored(tab), tab.value(field))
    enter(tab, field, typed)
    expect stored(tab) != saved
    tab.press("ctrl+z")
    expect (field, tab.value(field)) == (field, shown)
    tab.focus("Week")
    expect (field, stored(tab)) == (field, saved)
  }
}

test "a name with a line break doesn't count as half typed" {
  tab = open_with_two_edits()
  store(tab, saved_text(tab).replace("Maya", `Ma\nya`))
  enter(tab, "At", "17:00")
  tab.press_in("Name of person 1", "ctrl+z")
  expect tab.value("At") == "16:00" and tab.value("Name of person 1") == "Maya"
}

test "in the city editor, Ctrl+Z takes back only what was typed in that field" {
  set_time_limit(2m)
  tab = open_with_two_edits()
  before = settled_state(tab)
  tab.click("Edit London")
  tab.press("ctrl+z")
  expect tab.value("City name") == "London"
  tab.type("City name", "Leeds")
  for (field, typed) in [("Offset from UTC", "+1"), ("Goes back: time", "")] {
    shown = tab.value(field)
    tab.type(field, typed)
    press_each(tab, ["ctrl+z", "ctrl+z", "ctrl+z"])
    expect tab.value(field) == shown and tab.value("City name") == "Leeds"
  }

  for control in ["Has daylight saving", "Goes back: month", "Save"] {
    tab.press_in(control, "ctrl+z")
    expect tab.value("City name") == "Leeds" and tab.value("Offset from UTC") == "+00:00"
  }

  tab.click("Cancel")
  expect settled_state(tab) == before
}

test "the browser's own undo and redo never reach a field from somewhere else" {
  tab = open_with_two_edits()
  before = settled_state(tab)
  open_example(tab, "Four continents")
  press_each(tab, ["ctrl+z", "ctrl+z", "escape"])
  expect settled_state(tab) == before
  tab.press_in("At", "ctrl+z")
  undone = settled_state(tab)
  press_each(tab, ["tab", "ctrl+y", "tab"])
  expect settled_state(tab) == undone
}
