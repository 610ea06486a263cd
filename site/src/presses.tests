import test_tabs { BrowserTab, css, open_tab, role, wait }
import ./views/helpers {
  call_text, day_title, enter, open_example, open_phone, score, settled_state, state, store, times,
}

with test_tabs

fn open_window(width: Int, height: Int) -> BrowserTab {
  tab = open_tab("/")
  tab.resize(width, height)
  tab
}

// This presses wherever the mouse is, whatever has come to be under it.
fn click_in_place(tab: BrowserTab) {
  tab.pointer_down()
  tab.pointer_up()
}

// Unlike `click`, this doesn't follow a control that moves while it's being pressed.
fn press_middle(tab: BrowserTab, control: Str, is_finger: Bool = false) {
  box = tab.bounding_box(control)
  if is_finger {
    tab.finger_down(control, box.width / 2.0, box.height / 2.0)
    tab.finger_up()
  } else {
    tab.point_at(control, box.width / 2.0, box.height / 2.0)
    click_in_place(tab)
  }
}

test "a double click on a question's button only answers it" {
  set_time_limit(5m)
  (width, height, gap) = each((1280, 900, 40ms), (1366, 768, 350ms), (1920, 1080, 150ms))
  (answer, call, fitting) = each(
    ("Keep mine", "Tuesdays at 15:00 in New York, for 45 min", "27 of 52 weeks"),
    ("Open it", "Wednesdays at 16:00 in Berlin, for 1 h", "49 of 52 weeks"),
  )
  tab = open_window(width, height)
  enter(tab, "Minutes", "45")
  open_example(tab, "A few weeks out of step")
  wait(1s)
  tab.hover(answer)
  click_in_place(tab)
  wait(gap)
  click_in_place(tab)
  expect call_text(tab) == call and score(tab) == fitting
  if answer == "Open it" { tab.click("Undo") }
  tab.click("Undo")
  expect tab.value("Minutes") == "60" and tab.is_disabled("Undo")
}

test "a double click that closes the menu doesn't pick the week beneath" {
  tab = open_tab("/")
  weeks = tab.bounding_box("Week")
  tab.click("Examples")
  wait(1s)
  tab.point_at(css(".floating-backdrop"), weeks.x + 200.0, weeks.y + 10.0)
  tab.double_click(css(".floating-backdrop"))
  expect not tab.is_visible("Four continents") and tab.value("Week") == "1"
}

// All that a stray press could change: the plan, the page, the focus and the scroll.
fn outcome(tab: BrowserTab) -> ((Text?, Text), Text, F64) {
  settled = settled_state(tab)
  focus: Text = if tab.count(css(":focus")) == 0 { "" } else { tab.name_of(css(":focus")) }
  (settled, focus, tab.bounding_box(css("main")).y)
}

test "whatever a click uncovers or scrolls to, a double click does just what the one click does" {
  set_time_limit(10m)
  (width, height) = each((1366, 768), (390, 800))
  clicks: List<Text> = each(
    ["Examples", "Four continents"],
    ["Examples", "A few weeks out of step", "Keep mine"],
    ["Examples", "A few weeks out of step", "Open it"],
    ["Edit London", "Cancel"],
    ["Maya’s city", role(:option, "Auckland +12:00")],
    ["Edit cities"],
    ["From Tue 6 Apr"],
    [css(".troubles .link")],
  )
  outcomes = ["once", "twice"].map(how => {
    tab = open_tab("/", browser: how)
    tab.resize(width, height)
    enter(tab, "Minutes", "45")
    for index, target in clicks {
      wait(1s)
      if how == "twice" and index == clicks.size - 1 {
        tab.double_click(target)
      } else {
        tab.click(target)
      }
    }

    outcome(tab)
  })

  expect outcomes[1] == outcomes[0]
}

test "no kind of control hears the second half of a double click that closes the menu" {
  set_time_limit(2m)
  tab = open_window(1920, 1400)
  backdrop = css(".floating-backdrop")
  tab.click("Examples")
  tab.click(backdrop)
  before = outcome(tab)
  for control in ["Week", "Every", "At", "First call", "Maya’s city", "Cancel the call"] {
    box = tab.bounding_box(control)
    tab.click("Examples")
    wait(1s)
    tab.point_at(backdrop, box.x + box.width / 2.0, box.y + box.height / 2.0)
    tab.double_click(backdrop)
    expect (control, outcome(tab)) == (control, before)
  }
}

test "the slider doesn't hear the second half of a double tap that closes the menu" {
  tab = open_phone()
  (weeks, backdrop) = (tab.bounding_box("Week"), css(".floating-backdrop"))
  for (gap, week) in [(100ms, "1"), (1s, "52")] {
    tab.tap("Examples")
    wait(1s)
    tab.finger_down(backdrop, weeks.x + weeks.width - 2.0, weeks.y + 10.0)
    tab.finger_up()
    wait(gap)
    tab.finger_down("Week", weeks.width - 2.0, 10.0)
    tab.finger_up()
    expect (gap, tab.value("Week")) == (gap, week)
  }
}

test "quick presses that are each aimed at a control all count" {
  tab = open_phone()
  tab.double_click("Next week")
  expect tab.is_visible("Week 3 of 52")
  for weekday in ["Monday", "Tuesday", "Wednesday"] { tab.tap("Maya on {weekday}") }
  expect tab.texts(css("#people li:first-child [aria-pressed=true]")) == ["Th", "Fr"]
}

test "Cancel the call takes the time that's being typed, and then cancels" {
  tab = open_window(1920, 1080)
  tab.type("At", "03:00")
  press_middle(tab, "Cancel the call")
  expect tab.value("At") == "03:00" and score(tab) == "0 of 51 weeks"
  tab.click("Copy times")
  expect tab.copied() == "The weekly call of Tue 2 Mar (New York) is cancelled."
  tab.click("Undo")
  expect score(tab) == "0 of 52 weeks" and times(tab).starts_with("03:00")
}

test "a click refuses text that isn't a time, and still does its own job" {
  tab = open_tab("/")
  tab.type("At", "noon")
  press_middle(tab, "Cancel the call")
  expect tab.is_visible("“noon” isn’t a time. Try 09:30 or 3pm.")
  expect tab.value("At") == "15:00" and score(tab) == "26 of 51 weeks"
  tab.click("Undo")
  expect score(tab) == "27 of 52 weeks" and tab.is_disabled("Undo")
}

test "a click on Undo takes what's being typed, and then undoes that" {
  tab = open_tab("/")
  enter(tab, "At", "16:00")
  tab.type("At", "17:00")
  press_middle(tab, "Undo")
  expect tab.value("At") == "16:00"
  tab.click("Redo")
  expect tab.value("At") == "17:00"
}

test "Next week and a person's day aren't lost to typing either" {
  tab = open_window(1280, 900)
  tab.type("At", "03:00")
  press_middle(tab, "Next week")
  expect tab.value("At") == "03:00" and tab.is_visible("Week 2 of 52")
  tab.type("Maya from", "22:00")
  press_middle(tab, "Rafael on Tuesday")
  expect tab.value("Maya from") == "22:00"
    and tab.attribute("Rafael on Tuesday", "aria-pressed") == "false"
}

fn start_over(tab: BrowserTab) {
  store(tab, none)
  tab.reload()
}

// Each of these entries changes the height of something above some control.
const entries = [
  ("At", "03:00"),
  ("Maya from", "22:00"),
  ("Maya’s city", "Kathmandu"),
  ("Minutes", "600"),
  ("Anchored to", "Tokyo"),
  ("First call", "2027-09-25"),
]

test "a press after typing does just what it would after Enter, by mouse or by touch" {
  set_time_limit(10m)
  is_finger = each(false, true)
  tab = if is_finger { open_phone() } else { open_window(1280, 3400) }
  controls: List<Text> = [
    "Move the call",
    "Rafael on Tuesday",
    "Next week",
    css("#bands .band:last-child .track"),
    "Delete Denver",
    "Anchor here: London",
    css(".bars button:nth-child(40)"),
    "Remove Tama",
    "Edit São Paulo",
    css("label:has(#new-time)"),
    "Week",
    "Add a person",
    "Examples",
  ]
  for index, control in controls {
    (field, typed) = entries[(index + if is_finger { 2 } else { 0 }) % entries.size]
    outcomes = ["enter", "shift"].map(key => {
      start_over(tab)
      tab.type(field, typed)
      tab.press(key)
      press_middle(tab, control, is_finger: is_finger)
      state(tab)
    })

    expect (control, outcomes[1]) == (control, outcomes[0])
  }
}

test "if taking the text removes the control that was pressed, no other acts in its place" {
  set_time_limit(5m)
  (field, typed, control) = each(
    ("Tama from", "10:00", "Take 15:00"),
    ("Tama from", "09:00", "Move to 16:00"),
    ("Maya’s city", "Denver", "Delete Denver"),
    ("Anchored to", "London", "Anchor here: London"),
    ("Tama from", "07:00", "Outside Tama’s hours in 25 weeks"),
    ("First call", "2027-03-23", "From Tue 16 Mar"),
  )
  tab = open_window(1280, 3400)
  enter(tab, field, typed)
  taken = state(tab)
  start_over(tab)
  tab.type(field, typed)
  press_middle(tab, control)
  expect state(tab) == taken
}

test "a button for a date goes to that date, though the text gives its week another number" {
  set_time_limit(2m)
  (control, date) = each(
    ("01:30 happens twice on 31 Oct", "Sunday 31 October 2027"),
    ("31 October: 01:30 happens twice", "Sunday 31 October 2027"),
    ("From Sun 28 Mar", "Sunday 28 March 2027"),
  )
  tab = open_window(1280, 3400)
  open_example(tab, "A time that’s skipped, then repeated")
  tab.click("Download calendar")
  tab.type("First call", "2027-02-28")
  press_middle(tab, control)
  expect day_title(tab) == date and tab.value("First call") == "2027-02-28"
}
