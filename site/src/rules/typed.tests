import ../wording { hours_and_minutes }

test "every time that the page writes reads back" {
  for minutes in 0..=24 * hour { expect read_time(hours_and_minutes(minutes)) == minutes }
}

expect read_time(each("9:30", "09.30", "930", "0930", " 9:30 AM ")) == 570
expect read_time(each("15", "3pm", "3:00 pm")) == 900
expect read_time("12am") == 0 and read_time("12:15pm") == 735

expect read_time(each("", "noon", "9:60", "24:01", "13pm", "0am", "-1", "9:5", "9.5", "9:", "é9"))
  is none

expect read_offset(each("5:45", "+05:45", "UTC +0545")) == 345
expect read_offset(each("-3:30", "−03:30")) == -210
expect read_offset(each("", "+", "5.50", "+14:01", "-12:01", "--3", "+-3")) is none

test "no text makes a reader panic" (text: Text) { _ = (read_time(text), read_offset(text)) }
