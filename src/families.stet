// Reads the nurse's families of allergens, and adds what they bring in to the students' lists.
import graph
import ./layout { Entry, Line, Mistake }
import ./name_index { NameIndex }
import ./students { Allergen, Student }
import ./synonym { Synonym }

pub data Family { names: List<Synonym>, members: List<Synonym> }

// A family is known by its place in `all`, which is in the file's order.
pub type Families {
  pub readonly all: List<Family>,
  by_name: NameIndex,
  by_member: NameIndex,
  narrower: List<List<Size>>,  // for each family, those that one of its members names
  wider: List<List<Size>>,     // for each family, those that have one of its names as a member
}

fn Families.new(take all: List<Family>) -> Families {
  by_name = NameIndex(all.map(family => family.names))
  by_member = NameIndex(all.map(family => family.members))
  narrower = all.map(family => by_name.find_any(family.members))
  wider = all.map(family => by_member.find_any(family.names))
  Families { all, by_name, by_member, narrower, wider }
}

// Returns the students with all that their synonyms bring in, at the end of each line.
pub fn Families.extend_lists(self, listed: [Student]) -> List<Student> {
  listed.map(student => Student {
    name: student.name,
    allergens: student.allergens.map(allergen => Allergen {
      name: allergen.name,
      synonyms: allergen.synonyms + @brought_in(allergen),
    }),
  })
}

// Returns the students who have an allergen for which no family is found, with just those
// allergens.
pub fn Families.in_no_family(self, listed: [Student]) -> List<Student> {
  listed
    .map(student => Student {
      name: student.name,
      allergens: student.allergens.filter(allergen => not @has_family_for(allergen)),
    })
    .filter(student => not student.allergens.is_empty())
}

fn Families.has_family_for(self, allergen: Allergen) -> Bool {
  not (@named_by(allergen).is_empty() and @holding(allergen).is_empty())
}

// Returns them in the file's order.
fn Families.brought_in(self, allergen: Allergen) -> List<Synonym> {
  whole = reach(@named_by(allergen), @narrower)
  named = reach(@holding(allergen), @wider)
  whole.union(named).keys().sorted().flat_map(at => {
    family = @all[at]
    if whole.has(at) { family.names + family.members } else { copy family.names }
  })
}

fn Families.named_by(self, allergen: Allergen) -> List<Size> {
  @by_name.find_any(allergen.synonyms)
}

// Returns the families that have the first synonym. A later one, such as mayonnaise for egg, may be
// in the families of other allergens too.
fn Families.holding(self, allergen: Allergen) -> List<Size> {
  @by_name.find(allergen.synonyms[0]) + @by_member.find(allergen.synonyms[0])
}

fn reach(starts: [Size], links: [List<Size>]) -> Set<Size> {
  graph.reachable(starts, at => links[at])
}

pub fn read_families(file: Str) -> Families {
  entries = layout.read_entries(layout.read_lines(file), "family")
  if entries.is_empty() {
    fail Mistake { line: none, message: "the file has no families" }
  }

  families = Families(entries.map(entry => read_family(entry)))
  for at, family in families.all {
    for name in family.names {
      if families.by_name.find(name).min() is some(first) and first < at {
        fail entries[at].head.mistake(
          "\"{name.text}\" already names the family on line {entries[first].head.number}, so join the two"
        )
      }
    }
  }

  families
}

fn read_family(entry: Entry) -> Family {
  names = read_names(Line { ..entry.head, text: entry.name })
  if names.is_empty() { fail entry.head.mistake("name this family before its colon") }
  lines = [Line { ..entry.head, text: entry.after_colon }] + entry.continued
  members = lines.flat_map(line => read_names(line))
  if members.is_empty() { fail entry.head.mistake("list the members of {entry.name}") }
  Family { names, members }
}

fn read_names(line: Line) -> List<Synonym> {
  synonym.read_all(line, if_none: "\"none\" can't be a family's name or member")
}
