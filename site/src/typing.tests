import test_tabs { BrowserTab, css, open_tab }
import ./views/helpers { enter }

with test_tabs

fn press_each(tab: BrowserTab, keys: [Str]) {
  for key in keys { tab.press(key) }
}

fn call_of(tab: BrowserTab) -> Text { tab.texts(css(".summary .call, #day-title")).join(", on ") }

test "Ctrl+Z takes back a date that was entered, or a length that wasn't, and never the time" {
  tab = open_tab("/")
  enter(tab, "At", "16:00")
  tab.type("First call", "2027-03-09")
  press_each(tab, ["enter", "ctrl+z", "tab"])
  expect call_of(tab) == "Tuesdays at 16:00 in New York, for 1 h, on Tuesday 2 March 2027"
  expect tab.value("First call") == "2027-03-02"
  tab.click("Redo")
  tab.type("Minutes", "45")
  press_each(tab, ["ctrl+z", "tab"])
  expect call_of(tab) == "Tuesdays at 16:00 in New York, for 1 h, on Tuesday 9 March 2027"
  expect tab.value("Minutes") == "60"
}
