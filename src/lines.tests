table LineEnd         | text: Str {
  lf                  | "\n"
  cr_lf               | "\r\n"
  cr                  | "\r"
  next_line           | "\u{85}"
  line_separator      | "\u{2028}"
  paragraph_separator | "\u{2029}"
}

// The other characters here share bytes with line ends, or are white space that ends no line.
table Line | text: Str                 | is_read: Bool {
  empty    | ""                        | false
  blank    | " \t"                     | false
  comment  | "# Åse…\u{b}and\u{c}more" | false
  content  | "Åse…\u{b}and\u{c}more"   | true
}

test "every line is read under its own number, however each ends" (lines: List<(Line, LineEnd)>) {
  var text = "", expected = List<(Int, Text)>(), number = 1
  for (line, end) in lines {
    if line.is_read { expected.push((number, line.text)) }
    completes_cr_lf = text.ends_with("\r") and line is :empty and end is :lf
    if not completes_cr_lf { number += 1 }
    text.add("{line.text}{end.text}")
  }

  expect numbered_lines(text) == expected
  expect numbered_lines("{text}last") == expected + [(number, "last")]
}
