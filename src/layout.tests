import server/scenarios
import ./helpers { FileKind, mistake_in }
import ./main { Trip, check_for_ada, refusal }

// All of Unicode's whitespace that moves to a new line or page.
fn line_breaks() -> List<Char> {
  var breaks = List<Char>()
  for code in 0..0x10000 {
    c = Char.of(u32(code)) else continue
    if c.is_space() and c != '\t' and unicode.category(c) is not :space_separator { breaks.push(c) }
  }

  breaks
}

fn texts_and_indents(file: Str) -> List<(Text, Bool)> {
  read_lines(file).map(line => (line.text, line.is_indented))
}

test "a file is read as the lines that a person sees, or is refused" {
  mark = each(line_breaks())
  ending = each("{mark}", "\n{mark}", "{mark}\n", "\n {mark}")
  indent = each("", "  ", "\t")
  lines = texts_and_indents("One: a{ending}{indent}Two: b") catch _ { return }
  expect lines == [("One: a", false), ("Two: b", not indent.is_empty())]
}

test "any break is allowed where a line ends anyway" {
  mark = each(line_breaks())
  expect texts_and_indents("One: a{mark}\n{mark}\n  b\n{mark}") == [("One: a", false), ("b", true)]
}

table ListLine | text: Str {
  one          | "whey"
  two          | "tree nut, curd"
  comma        | "ghee,"
  nothing      | "none"
}

type ListLines = List<ListLine> where it.size <= 3

test "in the families or the synonym lists, a colon only ever follows an unindented name" (
  head: ListLine?,
  below: ListLines,
) {
  lines = ["milk: {head?.text else ""}"] + below.map(line => "  {line.text}")
  (kind, noun) = each((FileKind.families, "family"), (FileKind.lists, "student"))
  for number, line in lines {
    for at in 1..=line.size {
      var changed = copy lines
      changed[number].insert(at, ":")
      file = "egg: meringue\n{changed.join("\n")}"
      expect (file, mistake_in(kind, file))
        == (
          file,
          some(Mistake {
            line: number + 2,
            message: "there's a colon out of place here, since a new {noun} begins on an unindented line",
          }),
        )
    }
  }
}

test "a family or a student that's indented inside another is refused" with scenarios {
  expect check_for_ada("\n  peanut\n  Ben:\n  egg", "Cake: sponge.\n") == refusal(
    "synonyms, line 3: there's a colon out of place here, since a new student begins on an unindented line"
  )

  trip = Trip {
    synonyms: "Ada: tree nut\n",
    families: "nut:\n  peanut\n  tree nut:\n    walnut, almond\n",
    lunch: "Cake: with walnuts.\n",
  }

  operands = each("roster synonyms lunch", "--lists roster synonyms")
  expect trip.run("--families families {operands}") == refusal(
    "families, line 3: there's a colon out of place here, since a new family begins on an unindented line"
  )
}
