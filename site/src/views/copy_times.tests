import test_tabs { BrowserTab, css, open_tab }
import ./helpers { enter, move_to, open_phone, stored }

with test_tabs

const copied_notice = "Times copied, ready to paste."
const refused_notice = "This browser wouldn’t copy the times."

fn copy_lines(tab: BrowserTab) -> List<Text> {
  tab.set_clipboard("")
  tab.click("Copy times")
  (tab.copied() else panic("nothing was copied")).split('\n').list().map(line => "{line}")
}

test "week 1 gives five lines, and copying saves nothing and adds nothing to Undo" {
  tab = open_tab("/")
  expect copy_lines(tab) == [
    "Weekly call, 1 h",
    "Maya (New York): Tue 2 Mar, 15:00–16:00",
    "Rafael (São Paulo): Tue 2 Mar, 17:00–18:00",
    "Imogen (London): Tue 2 Mar, 20:00–21:00",
    "Tama (Auckland): Wed 3 Mar, 09:00–10:00",
  ]
  expect tab.is_visible(copied_notice) and not tab.is_visible(refused_notice)
  expect tab.is_disabled("Undo") and stored(tab) is none
}

test "the message follows the chosen week, a move and its Undo" {
  set_time_limit(2m)
  tab = open_tab("/")
  tab.type("Week", "6")
  usual = copy_lines(tab)
  expect usual[2] == "Rafael (São Paulo): Tue 6 Apr, 16:00–17:00"
  expect usual.last() == "Tama (Auckland): Wed 7 Apr, 07:00–08:00, outside Tama’s hours"

  move_to(tab, "Wednesday", "16:00")
  moved = copy_lines(tab)
  expect moved[0] == "Weekly call, 1 h, moved"
  expect moved.last() == "Tama (Auckland): Thu 8 Apr, 08:00–09:00"

  tab.click("Undo")
  expect copy_lines(tab) == usual
  expect tab.is_visible("Week 6 of 52") and tab.is_disabled("Undo") and not tab.is_disabled("Redo")
}

test "a cancelled week gives one sentence" {
  tab = open_tab("/")
  tab.type("Week", "43")
  tab.click("Cancel the call")
  expect copy_lines(tab) == ["The weekly call of Tue 21 Dec (New York) is cancelled."]
}

test "someone with no name shares their city's line, under the name that the page gives them" {
  tab = open_tab("/")
  tab.click("Add a person")
  enter(tab, "Person 5 until", "15:00")
  lines = copy_lines(tab)
  expect lines.size == 5
  expect lines[1]
    == "Maya and Person 5 (New York): Tue 2 Mar, 15:00–16:00, outside Person 5’s hours"
}

test "a call that ends at midnight has one date, and one that runs past it has two" {
  tab = open_tab("/")
  enter(tab, "At", "18:00")
  expect copy_lines(tab)[3] == "Imogen (London): Tue 2 Mar, 23:00–00:00, outside Imogen’s hours"
  enter(tab, "Minutes", "90")
  lines = copy_lines(tab)
  expect lines[0] == "Weekly call, 1 h 30 min"
  expect lines[3] == "Imogen (London): Tue 2 Mar, 23:00 to Wed 3 Mar, 00:30, outside Imogen’s hours"
}

type Unwilling {}

Unwilling is Copier {
  fn write(self, _text: Str) -> Copier.write { :refused }
}

test "the page says so if the browser won't copy" with Copier = Unwilling {} {
  tab = open_tab("/")
  tab.click("Copy times")
  expect tab.is_visible(refused_notice) and not tab.is_visible(copied_notice)
}

test "a press takes what's still being typed, even if that moves the button" {
  set_time_limit(2m)
  (field, typed, expected) = each(
    ("First call", "2027-09-22", "Maya (New York): Wed 22 Sep, 15:00–16:00"),
    ("Maya until", "15:00", "Maya (New York): Tue 2 Mar, 15:00–16:00, outside Maya’s hours"),
    ("Maya’s city", "Toronto", "Maya (Toronto): Tue 2 Mar, 15:00–16:00"),
    ("At", "03:00", "Maya (New York): Tue 2 Mar, 03:00–04:00, outside Maya’s hours"),
  )
  tab = open_tab("/")
  tab.type(field, typed)
  tab.point_at("Copy times", 10.0, 10.0)
  tab.pointer_down()
  tab.pointer_up()
  expect tab.copied()?.lines().get(1) == expected
}

test "a tap takes what's still being typed" {
  tab = open_phone()
  tab.type("At", "03:00")
  tab.finger_down("Copy times", 10.0, 10.0)
  tab.finger_up()
  expect tab.copied()?.lines().get(1)
    == "Maya (New York): Tue 2 Mar, 03:00–04:00, outside Maya’s hours"
}

test "the button is beside the date, and the arrows hold still, however long the date is" {
  set_time_limit(2m)
  tab = open_tab("/")
  tab.type("Every", "Wednesday")
  for width in [340, 390, 560, 820, 1024, 1280] {
    tab.resize(width, 800)
    var arrows = List<(F64, F64)>()
    for week in ["10", "30"] {
      tab.type("Week", week)
      (date, button) = (tab.bounding_box(css("#day-title")), tab.bounding_box("Copy times"))
      expect date.x + date.width <= button.x
        and date.y < button.y + button.height / 2.0 < date.y + date.height
      expect not tab.overflows_horizontally(css("html, #day"))
      (panel, arrow) = (tab.bounding_box(css("#day")), tab.bounding_box("Next week"))
      arrows.push((arrow.x, arrow.y - panel.y))
    }

    expect (width, arrows[0]) == (width, arrows[1])
  }
}

test "the strips and the message agree on a call that ends as the clocks change at midnight" {
  tab = open_tab("/")
  for field in ["Maya’s city", "Anchored to"] { enter(tab, field, "Santiago") }
  tab.type("Every", "Saturday")
  enter(tab, "At", "23:00")
  tab.type("Week", "27")
  expect tab.texts(css(":nth-child(1 of .place) :is(.midway, .date, .time)"))
    == ["Clocks change as it ends", "Sat 4 Sep to Sun 5 Sep", "23:00–01:00"]
  expect copy_lines(tab)[1]
    == "Maya (Santiago): Sat 4 Sep, 23:00 to Sun 5 Sep, 01:00 (clocks change as it ends), outside Maya’s hours"
}

test "a move that's typed but not made stays in its field, and out of the message" {
  tab = open_tab("/")
  tab.type("New time in New York", "16:00")
  expect copy_lines(tab)[..2] == ["Weekly call, 1 h", "Maya (New York): Tue 2 Mar, 15:00–16:00"]
  expect tab.value("New time in New York") == "16:00" and tab.is_disabled("Undo")
}
