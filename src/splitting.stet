// Splits a script into lines and words. The proofs start from what this gives, so it's only tested.
import unicode

// Each of Unicode's line breaks has to end a line, or a comment would hide the steps after it. A
// word processor's soft return is a vertical tab or U+2028.
const other_line_ends: List<Text> = [
  "\r\n",
  "\r",
  "\u{B}",
  "\u{C}",
  "\u{85}",
  "\u{2028}",
  "\u{2029}",
]

// Evens out what editors differ on. A byte that isn't UTF-8 is harmless in a comment, and makes any
// other word a mistake.
pub fn plain_text(source: [u8]) -> Text {
  // A script that was joined from several files may have a byte-order mark from each.
  var text = source.utf8_lossy().replace("\u{FEFF}", "")
  for line_end in other_line_ends {
    if text.contains(line_end) { text = text.replace(line_end, "\n") }
  }

  text
}

// A line's words, without its comment.
pub fn words_of(line: Str) -> List<Str> { unicode.words(line.cut('#').0) }
