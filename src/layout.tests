// All of Unicode's whitespace that moves to a new line or page.
fn line_breaks() -> List<Char> {
  var breaks = List<Char>()
  for code in 0..0x10000 {
    c = Char.of(u32(code)) else continue
    if c.is_space() and c != '\t' and unicode.category(c) is not :space_separator { breaks.push(c) }
  }

  breaks
}

fn texts_and_indents(file: Str) -> List<(Text, Bool)> {
  read_lines(file).map(line => (line.text, line.is_indented))
}

test "a file is read as the lines that a person sees, or is refused" {
  mark = each(line_breaks())
  ending = each("{mark}", "\n{mark}", "{mark}\n", "\n {mark}")
  indent = each("", "  ", "\t")
  lines = texts_and_indents("One: a{ending}{indent}Two: b") catch _ { return }
  expect lines == [("One: a", false), ("Two: b", not indent.is_empty())]
}

test "any break is allowed where a line ends anyway" {
  mark = each(line_breaks())
  expect texts_and_indents("One: a{mark}\n{mark}\n  b\n{mark}") == [("One: a", false), ("b", true)]
}
