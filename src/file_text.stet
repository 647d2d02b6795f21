// Turns the bytes of a budget or a forecast into its text.
import ./mistake { Mistake }

// An editor may start a new line at any of these, but only LF ends a comment.
const other_line_breaks: List<Text> = ["\r", "\u{b}", "\u{c}", "\u{85}", "\u{2028}", "\u{2029}"]

pub fn decode(bytes: [u8]) -> Text {
  claim terminates
  claim never panics

  // Nothing is left out or changed, apart from a byte-order mark.
  claim if succeeds {
    bytes == result.bytes or bytes == "\u{feff}".bytes + result.bytes
  }

  text = bytes.utf8() else fail Mistake { line: none, message: "it isn't UTF-8" }
  if text.lines().find_where(hides_a_line) is some(index) {
    fail Mistake {
      line: index + 1,
      message: "a comment ends in a line break that isn't LF or CR LF",
    }
  }

  text.trim_prefix("\u{feff}")
}

// Whether the line's comment would swallow what looks like the next line.
fn hides_a_line(line: Str) -> Bool {
  comment = line.trim_end().cut('#').1 else return false
  other_line_breaks.any(line_break => comment.contains(line_break))
}
