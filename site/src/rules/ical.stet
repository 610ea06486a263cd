// How an iCalendar file writes its lines, texts and times (RFC 5545, sections 3.1, 3.3.5 and
// 3.3.11).
import ./calendar { Instant, date_of, hour, minute_of }

// A line may have 75 bytes, and one that carries on from another begins with a space.
const piece_bytes = 74

pub fn folded(line: Str) -> Text { "{pieces_of(line).join("\r\n ")}\r\n" }

// Each piece is a Text, so no character is cut in two.
fn pieces_of(line: Str) -> List<Text> {
  claim every piece in result { piece.size + 1 <= 75 }
  claim result.flat_map(piece => piece.bytes) == line.bytes

  var pieces = List<Text>(), done = 0
  while done < line.size {
    piece = line[done..].first_bytes(piece_bytes)
    pieces.push(piece)
    done += piece.size
  }

  pieces
}

// The format has no way to write a control character but a tab or a line break, so those become
// spaces.
pub fn escaped(text: Str) -> Text {
  var written = ""
  for char in text.replace("\r\n", "\n").chars {
    match char {
      '\\' | ';' | ',' => written.add("\\{char}")
      '\n' | '\r' => written.add("\\n")
      '\t' => written.push_char(char)
      else => written.push_char(if Int(char) < 32 or Int(char) == 127 { ' ' } else { char })
    }
  }

  written
}

pub fn utc_stamp(instant: Instant) -> Text {
  (date, minutes) = (date_of(instant), minute_of(instant))
  "{date.year.zero_pad(4)}{date.month.zero_pad(2)}{date.day.zero_pad(2)}"
    + "T{(minutes / hour).zero_pad(2)}{(minutes % hour).zero_pad(2)}00Z"
}
