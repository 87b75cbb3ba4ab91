// What the tests share. Those that run the whole program also use the `Trip` of main.tests.
import ./menu { Dish, Menu }
import ./prose { Prose }
import ./screening { Verdict, screen }
import ./students { Allergen, Student }
import ./synonym { Synonym }

pub type Few<T> = List<T> where it.size <= 3

// Each list is an allergen's synonyms, with commas between them.
pub fn student_with(lists: [Str]) -> Student {
  allergens = lists.map(list => {
    names = list.split_text(", ")
    Allergen { name: names[0], synonyms: names.map(name => Synonym(name)) }
  })

  Student { name: "Ada", allergens }
}

pub fn dish_of(text: Str) -> Dish {
  Dish { name: "Dish", menu_name: "lunch", line: 1, prose: Prose(text) }
}

// Screens one menu, which has just these dishes.
pub fn verdicts_on(going: [Student], dishes: [Dish]) -> List<Verdict> {
  screen(going, [Menu { dishes }]).verdicts
}

fn phrases_in(verdict: Verdict) -> Text {
  verdict.unsafe_dishes.flat_map(dish => dish.exposures.map(found => found.phrase)).join(" | ")
}

// Returns the phrases that are cited for a student who is allergic to peanuts and tree nuts.
pub fn cited(text: Str) -> Text {
  ada = student_with(["peanut, groundnut, arachis oil, peanut butter", "tree nut, nut, walnut"])
  phrases_in(verdicts_on([ada], [dish_of(text)])[0])
}

// Returns the pairs of names of which the search of a menu finds either to be the whole of the
// other.
pub fn same_pairs(names: [Text]) -> Set<(Text, Text)> {
  var pairs = Set<(Text, Text)>()
  going = names.map(name => student_with([name]))
  for at, verdict in verdicts_on(going, names.map(name => dish_of(name))) {
    for dish in verdict.unsafe_dishes {
      (listed, text) = (names[at], names[dish.index])
      if dish.exposures[0].phrase == text { pairs.extend([(listed, text), (text, listed)]) }
    }
  }

  pairs
}
