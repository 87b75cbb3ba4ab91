// Reads the roster and the synonym lists, and gives each student who is going their own list.
import unicode
import ./layout { Entry, Line, Mistake }
import ./synonym { Synonym }

// The first synonym is the name.
pub data Allergen { name: Text, synonyms: List<Synonym> } where synonyms.size > 0

pub data Student { name: Text, allergens: List<Allergen> }

// The students' lists, by the `unicode.name_key` of each name.
pub data SynonymLists { by_student: Map<Text, Student> }

// These students are on the roster, but have no list.
pub data MissingLists { names: List<Text> }

pub fn read_roster(file: Str) -> List<Text> {
  var names = List<Text>(), seen = Set<Text>()
  for line in layout.read_lines(file) {
    if not seen.add(unicode.name_key(line.text)) { fail listed_twice(line, line.text) }
    names.push(line.text)
  }

  if names.is_empty() {
    fail Mistake { line: none, message: "the roster has no students" }
  }

  names
}

pub fn read_synonym_lists(file: Str) -> SynonymLists {
  var by_student = Map<Text, Student>()
  for entry in layout.read_lists(file, "student") {
    key = unicode.name_key(entry.name)
    if by_student.has(key) { fail listed_twice(entry.head, entry.name) }
    by_student[key] = Student { name: entry.name, allergens: read_allergens(entry) }
  }

  SynonymLists { by_student }
}

// Returns the students who are going, in the roster's order.
pub fn SynonymLists.students_on(self, roster: [Text]) -> List<Student> {
  // Everyone on the roster gets the list that's under their name, or else nobody is checked.
  claim succeeds == every name in roster { @by_student.has(unicode.name_key(name)) }
  claim if succeeds {
    result.size == roster.size
      and every at, name in roster { @by_student.get(unicode.name_key(name)) == result[at] }
  }

  missing = roster.filter(name => not @by_student.has(unicode.name_key(name)))
  if not missing.is_empty() { fail MissingLists { names: missing } }
  roster.map(name => @by_student.get(unicode.name_key(name)) else panic("no list is missing"))
}

// Returns the students who have a list but aren't going. One may be a misspelling, or an oversight.
pub fn SynonymLists.names_not_on(self, roster: [Text]) -> List<Text> {
  going = Set.of(roster.map(name => unicode.name_key(name)))
  @by_student.filter_map((key, student) => if going.has(key) { none } else { some(student.name) })
}

fn listed_twice(line: Line, name: Str) -> Mistake {
  line.mistake("{name} is listed twice, and each student needs a name of their own")
}

// Each line is one allergen. Having none has to be said, so that a blank can't clear a student.
fn read_allergens(entry: Entry) -> List<Allergen> {
  var lines = copy entry.continued
  if not entry.after_colon.is_empty() {
    lines.insert(0, Line { ..entry.head, text: entry.after_colon })
  }

  if lines.is_empty() {
    fail entry.head.mistake("list the allergens of {entry.name}, or write \"none\"")
  }

  if lines is [only] and synonym.says_none(only.text) { return [] }
  lines.map(line => read_allergen(line))
}

fn read_allergen(line: Line) -> Allergen {
  synonyms = synonym.read_all(line, if_none: "\"none\" has to be a student's whole list")
  first = synonyms.first() else fail line.mistake("this line names no allergen")
  Allergen { name: first.text, synonyms }
}
