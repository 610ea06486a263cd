import ./helpers { at }
import ./ical_reader { unescaped, unfolded }
import ./reference { written }

table Part | text: Str {
  letter   | "n"
  space    | " "
  tab      | "\t"
  newline  | "\n"
  escapes  | `\;,`
  accent   | "é"
  emoji    | "🙂"
  event    | "\nEND:VEVENT\nBEGIN:VEVENT\n"
  long     | "Llanfairpwllgwyngyllgogerychwyrndrobwllllantysiliogogogoch"
}

test "a text reads back from its line, wherever the folds fall" (parts: List<Part>) {
  text = parts.map(part => part.text).join("")
  [line] = unfolded(folded("SUMMARY:{escaped(text)}")) else panic("it isn't one line")
  expect unescaped(line[8..]) == text
}

test "no text at all can break out of its line" (text: Text) {
  [line] = unfolded(folded("SUMMARY:{escaped(text)}")) else panic("it isn't one line")
  _ = unescaped(line)
}

test "a stamp is the one that Stet's own library writes" (minutes: u32) {
  instant = Int(minutes) % at("3001-01-01 00:00")
  expect utc_stamp(instant) == written("%Y%m%dT%H%M%SZ", instant)
}

expect escaped("a\r\nb\rc\u{0}d\u{7f}e") == `a\nb\nc d e`
expect utc_stamp(at("1999-12-31 23:59")) == "19991231T235900Z"
