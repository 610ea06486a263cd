import test_tabs { BrowserTab, open_tab, wait }
import ./views/helpers { city_rows, copied_link, enter, open_example, stored, times }

with test_tabs

const shared_times = "16:00–17:00, 18:00–19:00, 21:00–22:00, 10:45–11:45"

// Moves the call and changes Auckland's offset, and then returns a link to that plan.
fn make_link() -> Text {
  tab = open_tab("/", browser: "sender")
  enter(tab, "At", "16:00")
  tab.click("Edit Auckland")
  enter(tab, "Offset from UTC", "+12:45")
  copied_link(tab)
}

test "a colleague who opens a link sees the same times, and keeps their own later changes" {
  tab = open_tab(make_link())
  expect times(tab) == shared_times and city_rows(tab, "tokyo").size == 1
  enter(tab, "At", "12:00")
  tab.reload()
  expect tab.value("At") == "12:00" and not tab.is_visible("Open the shared call?")
}

test "a link asks before it replaces someone's own plan" {
  link = make_link()
  tab = open_tab("/")
  enter(tab, "At", "12:00")
  tab.visit(link)
  expect tab.is_visible("Open the shared call?")
  tab.click("Keep mine")
  expect tab.value("At") == "12:00"
  tab.visit(link)
  tab.click("Open it")
  expect times(tab) == shared_times
  tab.click("Undo")
  expect tab.value("At") == "12:00"
}

test "a link that's cut short is reported" {
  tab = open_tab(make_link().first_bytes(200))
  expect tab.is_visible("That link is damaged or cut short, so it wasn’t opened.")
  expect tab.value("At") == "15:00"
}

// Copies a link to a call of 45 minutes, and then makes the tab's own call last 90.
fn link_and_go_on(tab: BrowserTab) -> Text {
  enter(tab, "Minutes", "45")
  link = copied_link(tab)
  enter(tab, "Minutes", "90")
  link
}

test "a link that's opened over an example's question declines it, and asks its own" {
  (answer, length) = each(("Open it", "45 min"), ("Keep mine", "1 h 30 min"))
  tab = open_tab("/")
  link = link_and_go_on(tab)
  open_example(tab, "A few weeks out of step")
  tab.visit(link)
  expect tab.is_visible("Open the shared call?") and not tab.is_visible("Open the example?")
  tab.click(answer)
  expect tab.is_visible("Tuesdays at 15:00 in New York, for {length}")
}

type Showing = nothing | menu | editor | example | restore | other_link | same_link

test "a link asks its question whatever is showing, and nothing else changes the plan" {
  set_time_limit(5m)
  tab = open_tab("/")
  tab.click("Edit Tokyo")
  enter(tab, "Offset from UTC", "+8")
  link = link_and_go_on(tab)
  saved = stored(tab)
  match each(Showing.all) {
    :nothing => {}
    :menu => tab.click("Examples")
    :editor => tab.click("Edit London")
    :example => open_example(tab, "A few weeks out of step")
    :restore => tab.click("Restore sample cities")
    :other_link => tab.visit(make_link())
    :same_link => tab.visit(link)
  }

  tab.visit(link)
  wait(1s)
  expect tab.is_visible("Open the shared call?") and stored(tab) == saved
  tab.click("Open it")
  expect tab.is_visible("Tuesdays at 15:00 in New York, for 45 min")
  expect not tab.is_visible("Keep mine") and not tab.address().contains(links.prefix)
}

test "Back declines a link's question" {
  tab = open_tab("/")
  tab.visit(link_and_go_on(tab))
  tab.back()
  wait(1s)
  expect not tab.is_visible("Open the shared call?") and tab.value("Minutes") == "90"
}
