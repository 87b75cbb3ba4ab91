// Reads the nurse's families of allergens.
import ./families { Families, Family }
import ./layout { Entry, Line, Mistake }
import ./synonym { Synonym }

pub fn read_families(file: Str) -> Families {
  entries = layout.read_lists(file, "family")
  if entries.is_empty() {
    fail Mistake { line: none, message: "the file has no families" }
  }

  known = Families(entries.map(entry => read_family(entry)))
  for at, family in known.all {
    for name in family.names {
      if known.with_name(name).min() is some(first) and first < at {
        fail entries[at].head.mistake(
          "\"{name.text}\" already names the family on line {entries[first].head.number}, so join the two"
        )
      }
    }
  }

  known
}

fn read_family(entry: Entry) -> Family {
  names = read_names(Line { ..entry.head, text: entry.name })
  if names.is_empty() { fail entry.head.mistake("name this family before its colon") }
  lines = [Line { ..entry.head, text: entry.after_colon }] + entry.continued
  members = lines.flat_map(line => read_names(line))
  if members.is_empty() { fail entry.head.mistake("list the members of {entry.name}") }
  Family { names, members }
}

fn read_names(line: Line) -> List<Synonym> {
  synonym.read_all(line, if_none: "\"none\" can't be a family's name or member")
}
