import test_tabs { open_tab, role, wait }
import ./views/helpers { enter, open_example, times }

with test_tabs

test "the plan is still there after a reload" {
  tab = open_tab("/")
  enter(tab, "At", "16:30")
  enter(tab, "Tama’s city", "Sydney")
  tab.reload()
  expect times(tab) == "16:30–17:30, 18:30–19:30, 21:30–22:30, 08:30–09:30"
}

test "changes are undone and redone one at a time, and a change to nothing isn't a step" {
  tab = open_tab("/")
  enter(tab, "At", "3pm")
  expect tab.is_disabled("Undo") and tab.is_disabled("Redo")
  tab.click("Remove Maya")
  open_example(tab, "A few weeks out of step")
  expect tab.value("Name of person 1") == "Dana" and tab.value("First call") == "2027-03-03"
  tab.click("Undo")
  expect tab.value("Name of person 1") == "Rafael" and tab.value("First call") == "2027-03-02"
  tab.press("ctrl+z")
  expect tab.value("Name of person 1") == "Maya" and tab.is_disabled("Undo")
  tab.click("Redo")
  tab.press("ctrl+shift+z")
  expect tab.value("Name of person 1") == "Dana"
}

test "two tabs build on each other's changes, and neither can undo the other's" {
  (one, other) = (open_tab("/"), open_tab("/"))
  enter(one, "At", "16:00")
  wait(1s)
  one.type("Tama from", "7")
  enter(other, "Tama until", "15")
  wait(1s)
  expect one.is_disabled("Undo")
  one.press("enter")
  wait(1s)
  for tab in [one, other] {
    expect ["At", "Tama from", "Tama until"].map(field => tab.value(field))
      == ["16:00", "07:00", "15:00"]
  }
}

test "a saved plan that's damaged is reported, and the example stands in for it" {
  tab = open_tab("/")
  enter(tab, "At", "16:00")
  text = tab.stored(:local, "plan") else panic("nothing was saved")
  tab.store(:local, "plan", text.replace(`"city":"Auckland"`, each(`"city":"Atlantis"`, "?")))
  tab.reload()
  expect tab.has_text(role(:alert), "couldn’t be read") and tab.value("At") == "15:00"
}
