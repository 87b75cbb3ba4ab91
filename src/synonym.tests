// Tries which names are refused, as they're read from a student's list.
import server/scenarios
import ./helpers { read_student }
import ./layout { Mistake }
import ./main { check_for_ada, refusal }
import ./students { read_synonym_lists }

test "names that are run together are refused" {
  list = each("soy/soya", "egg; milk", "egg and milk", "egg & milk", "nut (tree)", "Ben: milk")
  expect read_synonym_lists("Ada:\n  {list}") fails Mistake { line: 2, .. }
}

test "the word that links a list isn't taken for part of a name" {
  list = each(
    "almond, pecan, and walnut",
    "almond, or walnut",
    "almond, walnut etc.",
    "tree nuts such as walnut",
    "tree nuts, including walnut",
    "almond&walnut",
  )
  expect read_synonym_lists("Ada: {list}") fails Mistake { line: 1, .. }
}

// Whether the list is refused, or else has each of the names as a synonym of its own.
fn loses_no_name(list: Str, names: [Str]) -> Bool {
  ada = read_student(list) catch _ { return true }
  synonyms = ada.allergens.flat_map(allergen => allergen.synonyms)
  names.all(name => synonyms.has(Synonym(name)))
}

test "no name is lost to the words that link a list, wherever they are" {
  link = each(
    "and",
    "AND",
    "or",
    "and/or",
    "nor",
    "plus",
    "also",
    "as well as",
    "such as",
    "also known as",
    "aka",
    "like",
    "including",
    "includes",
    "incl",
    "especially",
    "eg",
    "e.g.",
    "ie",
    "etc",
  )
  before = each(" ", ", ", ",\n  ", "\n  ", " (")
  after = each(" ", ", ", "\n  ", ": ")
  list = "pine nut{before}{link}{after}walnut"
  expect (list, loses_no_name(list, ["pine nut", "walnut"])) == (list, true)
}

test "no name is lost to punctuation, other than a hyphen or an apostrophe within a name" {
  space = each("", " ")
  var losing = ""
  for code in 0x21..0x3100 {
    mark = Char.of(u32(code)) else continue
    if not unicode.is_punctuation_or_symbol(mark) { continue }
    if not loses_no_name("almond{mark}{space}walnut", ["almond", "walnut"]) {
      losing.push_char(mark)
    }
  }

  expect losing == if space.is_empty() { "'-\u{2010}\u{2011}\u{2019}" } else { "" }
}

test "a name may have spaces, hyphens, apostrophes and an ampersand between initials" {
  name = each("sea bass", "mac-and-cheese", "aka-miso", "M&Ms", "FD&C red 40", "ras el hanout")
  expect read_student("egg, {name}, etc.").allergens[0].synonyms[1] == Synonym(name)
}

// Whether the name is refused, on its own line, wherever it is in a list.
fn is_refused_as_no_food(name: Str) -> Bool {
  ["{name}", "{name}, egg", "egg, {name}, milk", "egg, {name}\n  milk"].all(list => {
    _ = read_synonym_lists("Ben: none\nAda: soy\n  {list}") catch mistake {
      return mistake == Mistake { line: 3, message: "\"{name}\" isn't a food, so list only foods" }
    }

    false
  })
}

test "a remark is refused in any case, wherever it is in a name or a list" {
  remark = each(
    "allergy",
    "allergies",
    "allergic",
    "intolerance",
    "intolerant",
    "Tbc",
    "Tba",
    "Tbd",
    "Unknown",
    "Pending",
  )
  names = ["{remark}", "nut {remark}", "{remark} to nuts", "nut-{remark}", "nut ({remark}) and egg"]
  typed = names.flat_map(name => [name, name.upper_ascii(), name.lower_ascii()])
  expect typed.filter(name => not is_refused_as_no_food(name)) == []
}

test "a name that starts with the word no is refused" {
  name = "{each("no", "No", "NO")}{each("", ".", " nuts", "-nuts", " nuts or eggs")}"
  expect (name, is_refused_as_no_food(name)) == (name, true)
}

test "a food isn't taken for a remark that it resembles" {
  name = each("nori", "noodles", "yellow no 5", "pinot noir", "allergen mix", "tbsp", "spending")
  expect read_student(name).allergens[0].name == name
}

test "a synonym that's a remark and not a food is refused" with scenarios {
  (list, line, synonym) = each(
    ("\n  egg\n  groundnut, Peanut Allergy", 3, "Peanut Allergy"),
    ("no peanuts", 1, "no peanuts"),
    ("none\nBen: TBC", 2, "TBC"),
  )
  expect check_for_ada(list, "Satay: peanuts.\n")
    == refusal("synonyms, line {line}: \"{synonym}\" isn't a food, so list only foods")
}
