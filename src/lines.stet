// Splits a scene or a cue sheet into lines and words, and says where a mistake is.
import unicode

// The line is none if what's wrong is that a line is missing.
pub data Mistake { line: Int?, message: Text }

// Turns every line end into one LF. CR LF has to come first, so that it counts once.
fn with_plain_line_ends(text: Str) -> Text {
  var plain = text.replace("\r\n", "\n")
  for end in ["\r", "\u{85}", "\u{2028}", "\u{2029}"] { plain = plain.replace(end, "\n") }
  plain
}

// Returns the lines that are neither blank nor comments, trimmed, each with its number.
pub fn numbered_lines(text: Str) -> List<(Int, Text)> {
  var lines = List<(Int, Text)>()
  for index, raw_line in with_plain_line_ends(text).trim_prefix("\u{feff}").lines() {
    line = raw_line.trim()
    if not line.is_empty() and not line.starts_with("#") { lines.push((index + 1, line)) }
  }

  lines
}

// Returns the first word, which is empty if there's none, and what follows it. Any kind of white
// space ends the word, since a name may come next.
pub fn split_word(text: Str) -> (Str, Str) {
  (word, rest) = unicode.split_prefix_where(text.trim(), char => not char.is_space())
  (word, rest.trim())
}
