import test_tabs { css, open_tab }
import ./helpers { call_text, enter, times }

with test_tabs

test "a new time moves the call for everyone" {
  tab = open_tab("/")
  enter(tab, "At", "6:35pm")
  expect tab.value("At") == "18:35"
  expect times(tab) == "18:35–19:35, 20:35–21:35, 23:35–00:35, 12:35–13:35"
  expect tab.texts(css(".reading .date"))[2] == "Tue 2 Mar to Wed 3 Mar"
}

test "one more minute takes the call past the end of a day" {
  tab = open_tab("/")
  enter(tab, "Minutes", "61")
  expect tab.texts(css(".fit")) == ["Fits", "Ends 1 min too late", "Fits", "Fits"]
  expect tab.count(css(".strip .miss")) == 1
}

test "a time or a length that makes no sense leaves the call alone" {
  tab = open_tab("/")
  enter(tab, "At", "25:00")
  expect tab.is_visible("“25:00” isn’t a time. Try 09:30 or 3pm.") and tab.value("At") == "15:00"
  for length in ["0", "1441", "", "long"] {
    enter(tab, "Minutes", length)
    tab.focus("At")
    expect tab.is_visible("Tuesdays at 15:00 in New York, for 1 h") and tab.value("Minutes") == "60"
  }
}

test "a length that's refused is put back, and the message says what the field takes" {
  (key, tab) = (each("enter", "tab"), open_tab("/"))
  for typed in ["0", "1441", "1h", "1.5", ""] {
    tab.type("Minutes", typed)
    tab.press(key)
    expect tab.value("Minutes") == "60" and tab.is_disabled("Undo")
    expect tab.is_visible(
      "“{typed}” isn’t a call’s length. Try a whole number of minutes from 1 to 1440."
    )
    expect not tab.screen().contains("valid")
  }
}

test "a length that's refused is quoted when a click takes it" {
  tab = open_tab("/")
  tab.type("Minutes", "long")
  tab.click("Next week")
  expect tab.has_text(css(".toast"), "“long” isn’t") and tab.value("Minutes") == "60"
}

test "a length can be written in any digits, and follows Undo" {
  tab = open_tab("/")
  for (typed, taken) in [("1", "1 min"), ("1,440", "24 h"), (" ４５ ", "45 min")] {
    enter(tab, "Minutes", typed)
    expect tab.is_visible("Tuesdays at 15:00 in New York, for {taken}")
    tab.click("Undo")
    expect tab.value("Minutes") == "60"
  }
}

test "the end of Tuesday isn't taken for its beginning" {
  tab = open_tab("/")
  enter(tab, "At", "24:00")
  expect call_text(tab) == "Tuesdays at 15:00 in New York, for 1 h"
  expect tab.is_visible("24:00 is the end of a day. To start then, use 00:00 and the next day.")
}

test "Friday in New York is a day off in Auckland" {
  tab = open_tab("/")
  tab.type("Every", "Friday")
  expect tab.value("First call") == "2027-03-05"
  expect tab.texts(css(".fit")) == ["Fits", "Fits", "Fits", "Day off"]
}

test "the first date sets the weekday, and one that's out of range is put back" {
  tab = open_tab("/")
  enter(tab, "First call", "2028-07-06")
  expect tab.value("Every") == "thursday" and tab.is_visible("Thursday 6 July 2028")
  tab.type("First call", each("0020-07-06", ""))
  tab.focus("At")
  expect tab.value("First call") == "2028-07-06" and tab.is_visible(out_of_range)
}

test "a date that's refused leaves the call alone, whatever dates the typing passed through" {
  tab = open_tab("/")
  tab.type("First call", "1999-07-09")
  tab.focus("At")
  expect tab.value("First call") == "2027-03-02" and tab.is_disabled("Undo")
}

// A test can't open the browser's calendar, which sends a change with no key.
test "a typed date waits, and one from the calendar doesn't" {
  tab = open_tab("/")
  tab.type("First call", "2028-07-06")
  expect tab.value("Every") == "tuesday"
  tab.fire_event("First call", "change")
  expect tab.is_visible("Thursday 6 July 2028") and tab.is_focused("First call")
}

test "an anchor where nobody lives gets a strip of its own" {
  tab = open_tab("/")
  enter(tab, "Anchored to", "kath")
  expect tab.value("Anchored to") == "Kathmandu"
  expect times(tab) == "15:00–16:00, 04:15–05:15, 06:15–07:15, 09:15–10:15, 22:15–23:15"
}

test "a city can be clicked or typed in full, and half a name is dropped" {
  tab = open_tab("/")
  tab.type("Anchored to", "to")
  tab.click(css("[role=option]", text: "Tokyo +09:00"))
  expect tab.is_visible("Tuesdays at 15:00 in Tokyo, for 1 h")
  tab.type("Anchored to", "berlin")
  tab.focus("At")
  tab.type("Anchored to", "Lon")
  tab.focus("At")
  expect tab.value("Anchored to") == "Berlin"
    and tab.is_visible("Tuesdays at 15:00 in Berlin, for 1 h")
}
