// What the tests share. Those that run the whole program also use the `Trip` of main.tests.
import ./families_file
import ./layout { Mistake }
import ./menu { Dish, Menu }
import ./prose { Prose }
import ./screening { Verdict, screen }
import ./students { Allergen, Student }
import ./synonym { Synonym }

pub type Few<T> = List<T> where it.size <= 3

pub const nut_families = """
  nut: peanut, tree nut
  peanut, groundnut:
    arachis oil, satay
  tree nut: walnut, almond
  almond: marzipan
  """

pub type FileKind = lists | families | menu

pub fn mistake_in(kind: FileKind, file: Str) -> Mistake? {
  {
    match kind {
      :lists => _ = students.read_synonym_lists(file)
      :families => _ = families_file.read_families(file)
      :menu => _ = menu.read_menu("lunch", file)
    }
  } catch mistake {
    return mistake
  }

  none
}

pub fn refused_line(kind: FileKind, file: Str) -> Size? { (try mistake_in(kind, file)).line }

// Reads what follows a student's name and colon in the synonym lists.
pub fn read_student(list: Str, name: Str = "Ada") -> Student {
  students.read_synonym_lists("{name}: {list}").students_on([name])[0]
}

// Each list is an allergen's synonyms, with commas between them. Unlike `read_student`, this
// refuses none.
pub fn student_with(lists: [Str]) -> Student {
  allergens = lists.map(list => {
    names = list.split_text(", ")
    Allergen { name: names[0], synonyms: names.map(name => Synonym(name)) }
  })

  Student { name: "Ada", allergens }
}

pub fn dish_of(text: Str) -> Dish {
  Dish { name: "Dish", menu_name: "lunch", line: 1, prose: Prose(text) }
}

// Screens one menu, which has just these dishes.
pub fn verdicts_on(going: [Student], dishes: [Dish]) -> List<Verdict> {
  screen(going, [Menu { dishes }]).verdicts
}

// Returns the phrases that are cited for each text, which is empty if nothing is found there.
pub fn cited_for(student: Student, texts: [Text]) -> List<Text> {
  var phrases = List.filled(texts.size, Text(""))
  for dish in verdicts_on([student], texts.map(text => dish_of(text)))[0].unsafe_dishes {
    phrases[dish.index] = dish.exposures.map(found => found.phrase).join(" | ")
  }

  phrases
}

// The same for one text, and a student who is allergic to peanuts and tree nuts.
pub fn cited(text: Str) -> Text {
  ada = student_with(["peanut, groundnut, arachis oil, peanut butter", "tree nut, nut, walnut"])
  cited_for(ada, [text])[0]
}

// Returns the pairs of names of which the search of a menu finds either to be the whole of the
// other.
pub fn same_pairs(names: [Text]) -> Set<(Text, Text)> {
  var pairs = Set<(Text, Text)>()
  going = names.map(name => student_with([name]))
  for at, verdict in verdicts_on(going, names.map(name => dish_of(name))) {
    for dish in verdict.unsafe_dishes {
      (listed, text) = (names[at], names[dish.index])
      if dish.exposures[0].phrase == text { pairs.extend([(listed, text), (text, listed)]) }
    }
  }

  pairs
}
