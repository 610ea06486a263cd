import test_tabs { BrowserTab, css, open_tab, wait }
import ./views/helpers { enter, open_example, score }

with test_tabs

fn open_window(width: Int, height: Int) -> BrowserTab {
  tab = open_tab("/")
  tab.resize(width, height)
  tab
}

// This presses wherever the mouse is, whatever has come to be under it.
fn click_in_place(tab: BrowserTab) {
  tab.pointer_down()
  tab.pointer_up()
}

fn call_text(tab: BrowserTab) -> Text { tab.texts(css(".summary .call")).join("") }

test "a double click on a question's button only answers it" {
  set_time_limit(5m)
  (width, height, gap) = each((1280, 900, 40ms), (1366, 768, 350ms), (1920, 1080, 150ms))
  (answer, call, fitting) = each(
    ("Keep mine", "Tuesdays at 15:00 in New York, for 45 min", "27 of 52 weeks"),
    ("Open it", "Wednesdays at 16:00 in Berlin, for 1 h", "49 of 52 weeks"),
  )
  tab = open_window(width, height)
  enter(tab, "Minutes", "45")
  open_example(tab, "A few weeks out of step")
  wait(1s)
  tab.hover(answer)
  click_in_place(tab)
  wait(gap)
  click_in_place(tab)
  expect call_text(tab) == call and score(tab) == fitting
  if answer == "Open it" { tab.click("Undo") }
  tab.click("Undo")
  expect tab.value("Minutes") == "60" and tab.is_disabled("Undo")
}

test "a double click that closes the menu doesn't pick the week beneath" {
  tab = open_tab("/")
  weeks = tab.bounding_box("Week")
  tab.click("Examples")
  wait(1s)
  tab.point_at(css(".floating-backdrop"), weeks.x + 200.0, weeks.y + 10.0)
  tab.double_click(css(".floating-backdrop"))
  expect not tab.is_visible("Four continents") and tab.value("Week") == "1"
}
