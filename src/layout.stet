// The layout that menus, synonym lists and families share: "Name: text", continued on indented
// lines. Anything else is refused, since text that's skipped or given to the wrong name could hide
// an allergen.
import unicode

// Something wrong with an input file, in words for the nurse. `line` is none for the whole file.
pub data Mistake { line: Size?, message: Text }

// A line that isn't blank. Its text is trimmed.
pub data Line { number: Size, text: Text, is_indented: Bool }

// `after_colon` is the rest of the `head` line.
pub data Entry { name: Text, after_colon: Text, head: Line, continued: List<Line> = [] }

pub fn Line.mistake(self, message: Str) -> Mistake { Mistake { line: @number, message } }

// Returns what's before and after the line's first colon, if there's a name before it.
pub fn Line.heading(self) -> (Str, Str)? {
  (name, rest) = @text.cut(':')
  if name.is_empty() { none } else { (unicode.trim(name), unicode.trim(try rest)) }
}

pub fn read_lines(file: Str) -> List<Line> {
  var lines = List<Line>()
  for at, raw in file.lines() {
    text = unicode.trim(raw)
    line = Line { number: at + 1, text, is_indented: not raw.starts_with(text) }

    // UTF-16 can pass for UTF-8 with a zero between letters, and then no word would match.
    if text.bytes.any(b => b < ' ' and b != '\t') {
      fail line.mistake("there's a control character here, so save the file as plain UTF-8 text")
    }

    (indent_and_text, _) = unicode.split_suffix_where(raw, c => c.is_space())
    if indent_and_text.chars.any(is_odd_break) {
      fail line.mistake("there's a page break or an unusual line break here, so use a plain one")
    }

    if not text.is_empty() { lines.push(line) }
  }

  lines
}

// These may show as a new line, but would be read as a space or an indent.
fn is_odd_break(c: Char) -> Bool {
  c is '\u{b}' | '\u{c}' | '\r' | '\u{85}' | '\u{2028}' | '\u{2029}'
}

// `noun` is what the entries are, such as "dish", for messages.
pub fn read_entries(lines: [Line], noun: Str) -> List<Entry> {
  var entries = List<Entry>()
  for line in lines {
    if line.is_indented {
      edit entry = entries.last() else fail line.mistake("the first {noun} can't be indented")
      entry.continued.push(line)
    } else if line.heading() is some((name, after_colon)) {
      entries.push(Entry { name, after_colon, head: line })
    } else {
      fail line.mistake(
        "begin a {noun} with a name and a colon, or indent this line to continue the {noun} above"
      )
    }
  }

  entries
}

// Reads entries that are lists of names. Any further colon is refused, since it would begin an
// entry whose list went to the one above.
pub fn read_lists(file: Str, noun: Str) -> List<Entry> {
  lines = read_lines(file)
  entries = read_entries(lines, noun)
  for line in lines {
    if line.text.count(":") > (if line.is_indented { 0 } else { 1 }) {
      fail line.mistake(
        "there's a colon out of place here, since a new {noun} begins on an unindented line"
      )
    }
  }

  entries
}
