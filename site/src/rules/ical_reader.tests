// A strict reader of iCalendar files, written from RFC 5545, for tests to read downloads with.

// Returns each event's properties, after expecting the file's frame to be sound.
pub fn events_in(file: [u8]) -> List<Map<Text, Text>> {
  lines = unfolded(file)
  expect lines[..2] == ["BEGIN:VCALENDAR", "VERSION:2.0"] and lines[2].starts_with("PRODID:")
  expect lines.last() == "END:VCALENDAR"

  events = lines[3..lines.size - 1].chunks(8).map(event => {
    expect event.first() == "BEGIN:VEVENT" and event.last() == "END:VEVENT"
    Map.of(event[1..7], line => {
      (name, some(value)) = line.cut(':') else panic("a line has no colon")
      ("{name}", unescaped(value))
    })
  })

  for event in events {
    expect event.keys().sorted() == ["DESCRIPTION", "DTEND", "DTSTAMP", "DTSTART", "SUMMARY", "UID"]
  }

  expect not events.is_empty() and Set.of(events.map(event => event["UID"])).size == events.size
  events
}

pub fn unfolded(file: [u8]) -> List<Text> {
  text = file.utf8() else panic("the file isn't UTF-8")
  var lines = List<Text>()
  for line in (text.strip_suffix("\r\n") else panic("the last line isn't ended")).split_text(
    "\r\n"
  ) {
    expect 1 <= line.size <= 75
      and line.bytes.all(byte => byte == '\t' or (byte >= 32 and byte != 127))
    if line.strip_prefix(" ") is some(rest) {
      lines[lines.size - 1].add(rest)
    } else {
      lines.push(line)
    }
  }

  lines
}

pub fn unescaped(value: Str) -> Text {
  var text = "", is_escaped = false
  for char in value.chars {
    if is_escaped {
      expect char is '\\' | ';' | ',' | 'n'
      text.push_char(if char == 'n' { '\n' } else { char })
    } else if char != '\\' {
      expect char is not ';' | ','
      text.push_char(char)
    }

    is_escaped = char == '\\' and not is_escaped
  }

  expect not is_escaped
  text
}
