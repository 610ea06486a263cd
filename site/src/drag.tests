import test_tabs { BrowserTab, css, open_blank_tab, open_tab }
import ./views/helpers { enter, move_the_summer, move_to, open_phone, score, stored, times }

with test_tabs

const mayas_strip = css(":nth-child(1 of .strip)")

// Her strip is 28 hours wide, and begins two hours before midnight.
fn x_of(tab: BrowserTab, hours: F64) -> F64 {
  tab.bounding_box(mayas_strip).width * (hours + 2.0) / 28.0
}

fn point_to(tab: BrowserTab, hours: F64) { tab.point_at(mayas_strip, x_of(tab, hours), 10.0) }

test "the page follows a drag, which is one step to undo" {
  tab = open_tab("/")
  point_to(tab, 15.25)
  tab.pointer_down()
  point_to(tab, 12.0)
  point_to(tab, 9.75)
  expect times(tab) == "09:30–10:30, 11:30–12:30, 14:30–15:30, 03:30–04:30"
  expect tab.texts(css(".summary em")) == ["0 of 52 weeks"]
  tab.pointer_up()
  point_to(tab, 20.0)
  expect tab.value("At") == "09:30" and times(tab).starts_with("09:30")
  tab.click("Undo")
  expect tab.value("At") == "15:00" and tab.is_disabled("Undo")
}

test "a drag stays within the day, and Escape calls it off" {
  tab = open_tab("/")
  point_to(tab, 20.0)
  tab.pointer_down()
  point_to(tab, 25.5)
  expect times(tab).starts_with("23:45")
  point_to(tab, -1.5)
  expect times(tab).starts_with("00:00")
  tab.press("escape")
  point_to(tab, 5.0)
  tab.pointer_up()
  expect times(tab).starts_with("15:00") and tab.is_disabled("Undo")
}

test "a click on the call itself doesn't round its time" {
  tab = open_tab("/")
  enter(tab, "At", "15:07")
  point_to(tab, 15.5)
  tab.pointer_down()
  tab.pointer_up()
  expect tab.value("At") == "15:07"
}

test "a drag can begin while a field is still being typed in" {
  tab = open_tab("/")
  (field, typed, taken) =
    each(("Tama from", "7", "07:00"), ("First call", "2027-03-09", "2027-03-09"))
  tab.type(field, typed)
  point_to(tab, 15.5)
  tab.pointer_down()
  point_to(tab, 12.5)
  tab.pointer_up()
  expect tab.value("At") == "12:00" and tab.value(field) == taken
}

test "a touch that turns into a scroll leaves the call alone" {
  tab = open_blank_tab()
  tab.add_touch_screen()
  tab.visit("/")
  tab.finger_down(mayas_strip, x_of(tab, 5.5), 10.0)
  expect times(tab).starts_with("15:00")
  tab.finger_move(mayas_strip, x_of(tab, 8.5), 10.0)
  expect times(tab).starts_with("08:00")
  tab.cancel_touch()
  expect times(tab).starts_with("15:00") and tab.is_disabled("Undo")
}

test "dragging a moved call moves only that one, and dragging a usual call leaves it alone" {
  tab = open_tab("/")
  move_the_summer(tab)
  point_to(tab, 16.5)
  tab.pointer_down()
  point_to(tab, 12.5)
  expect times(tab).starts_with("12:00") and score(tab) == "51 of 52 weeks"
  tab.pointer_up()
  expect tab.value("At") == "15:00" and score(tab) == "51 of 52 weeks"

  tab.click("Previous week")
  point_to(tab, 15.5)
  tab.pointer_down()
  point_to(tab, 9.5)
  tab.pointer_up()
  expect tab.value("At") == "09:00" and score(tab) == "24 of 52 weeks"
  tab.click("Next week")
  expect times(tab).starts_with("12:00")
}

test "a cancelled week has no call to drag" {
  tab = open_tab("/")
  tab.click("Cancel the call")
  point_to(tab, 9.5)
  tab.pointer_down()
  point_to(tab, 12.5)
  tab.pointer_up()
  expect tab.value("At") == "15:00" and score(tab) == "26 of 51 weeks"
}

// The usual call ends up on Monday 8 March at 15:00 in New York.
test "a moved call is dragged on its own clock, and no further than seven days from the usual one" {
  tab = open_tab("/")
  tab.type("Every", "Sunday")
  move_to(tab, "Monday", "17:00")
  tab.click("Anchor here: Auckland")
  tab.type("Every", "Tuesday")
  tab.focus("Week")
  point_to(tab, 17.5)
  tab.pointer_down()
  point_to(tab, 15.5)
  point_to(tab, 12.5)
  tab.pointer_up()
  expect tab.is_visible("Monday 1 March 2027") and times(tab).starts_with("15:00")
}

test "a click in the middle of a strip leaves the call alone" {
  tab = open_tab("/")
  tab.resize(1280, 900)
  tab.click(mayas_strip)
  expect tab.value("At") == "15:00" and tab.is_disabled("Undo")
}

test "a tap on a strip that slips by 2 pixels leaves the call alone" {
  tab = open_phone()
  x = x_of(tab, 4.5)
  tab.finger_down(mayas_strip, x, 10.0)
  tab.finger_move(mayas_strip, x + 2.0, 10.0)
  tab.finger_up()
  expect tab.value("At") == "15:00" and tab.is_disabled("Undo")
}

test "the call can be dragged by an hour, or by a quarter of one" {
  (hours, at, fitting) = each((1.0, "16:00", "34 of 52 weeks"), (0.25, "15:15", "9 of 52 weeks"))
  tab = open_tab("/")
  tab.resize(1280, 900)
  point_to(tab, 15.5)
  tab.pointer_down()
  point_to(tab, 15.5 + hours)
  tab.pointer_up()
  expect tab.value("At") == at and score(tab) == fitting
}

// The pointer goes through each of these distances from where it was pressed, and is let go.
fn slide(tab: BrowserTab, is_finger: Bool, strip: Str, x: F64, distances: [F64]) {
  if is_finger {
    tab.finger_down(strip, x, 10.0)
    for distance in distances { tab.finger_move(strip, x + distance, 10.0) }
    tab.finger_up()
  } else {
    tab.point_at(strip, x, 10.0)
    tab.pointer_down()
    for distance in distances { tab.point_at(strip, x + distance, 10.0) }
    tab.pointer_up()
  }
}

test "a press on any strip changes the plan just when it goes over 5 pixels sideways" {
  set_time_limit(5m)
  is_finger = each(false, true)
  tab = if is_finger { open_phone() } else { open_tab("/") }
  enter(tab, "At", "15:07")
  if each(false, true) { move_to(tab, "Tuesday", "15:22") }
  saved = stored(tab)
  for index, slip in [0.0, 1.0, -2.0, 3.0, -4.0, 5.0, -5.0, 6.0, -6.0] {
    strip = css(":nth-child({index % 4 + 1} of .strip)")
    for hours in [15.5, F64(index) * 3.0 - 1.0] {
      slide(tab, is_finger, strip, x_of(tab, hours).round(), [slip])
      is_changed = stored(tab) != saved
      expect (slip, hours, is_changed) == (slip, hours, slip.abs() > 5.0)
      if is_changed { tab.click("Undo") }
    }
  }
}

test "a drag that comes back reaches the quarter hours that are only a slip away, on a phone" {
  set_time_limit(2m)
  tab = open_phone()
  for (hours, at) in [(0.25, "15:15"), (-0.25, "14:45"), (0.5, "15:30")] {
    from = x_of(tab, 15.5)
    slide(tab, true, mayas_strip, from, [30.0, x_of(tab, 15.5 + hours) - from])
    expect tab.value("At") == at
    tab.click("Undo")
  }
}

test "a drag takes what's being typed first, and then moves the call, by mouse or by touch" {
  set_time_limit(5m)
  is_finger = each(false, true)
  tab = if is_finger { open_phone() } else { open_tab("/") }
  for (field, typed) in [
    ("At", "15:10"),
    ("Tama from", "07:00"),
    ("Name of person 4", "Tam"),
    ("Tama’s city", "Sydney"),
    ("Anchored to", "Toronto"),
  ] {
    tab.type(field, typed)
    slide(tab, is_finger, mayas_strip, x_of(tab, 5.5), [x_of(tab, 12.5) - x_of(tab, 5.5)])
    tab.focus("Week")
    expect (field, tab.value("At")) == (field, "12:00")
    tab.click("Undo")
    expect tab.value(field) == typed
    tab.click("Undo")
    expect tab.is_disabled("Undo")
  }
}

test "if taking the text removes the strip that was pressed, no other is dragged" {
  tab = open_tab("/")
  enter(tab, "Anchored to", "Toronto")
  tab.type("Maya’s city", "Toronto")
  slide(tab, each(false, true), mayas_strip, 100.0, [50.0, 100.0])
  expect tab.value("At") == "15:00" and times(tab).starts_with("15:00")
  slide(tab, false, mayas_strip, x_of(tab, 15.5), [x_of(tab, 16.5) - x_of(tab, 15.5)])
  expect tab.value("At") == "16:00"
}
