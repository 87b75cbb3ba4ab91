import ./helpers { read_student }

const lists_file = """
  Ada Okafor:
    peanut, groundnut , arachis oil,
    tree nut, walnut
  Ben: None.
  Zoë: milk, cow's milk, half-and-half, M&M's
  """

test "each line of a list is one allergen, which goes by its first name" {
  expect read_synonym_lists(lists_file).students_on(read_roster("ben\n\n ADA OKAFOR \n")) == [
    Student { name: "Ben", allergens: [] },
    Student {
      name: "Ada Okafor",
      allergens: [
        Allergen {
          name: "peanut",
          synonyms: [Synonym("peanut"), Synonym("groundnut"), Synonym("arachis oil")],
        },
        Allergen { name: "tree nut", synonyms: [Synonym("tree nut"), Synonym("walnut")] },
      ],
    },
  ]
}

test "everyone on the roster who has no list is named" {
  expect read_synonym_lists(lists_file).students_on(["Ada", "Ben", "Zoe"]) fails MissingLists {
    names: ["Ada", "Zoe"],
  }
}

test "students who aren't going are named" {
  expect read_synonym_lists(lists_file).names_not_on(["BEN"]) == ["Ada Okafor", "Zoë"]
}

test "a name can't be used twice" {
  expect read_roster("Ada\nada") fails Mistake { line: 2, .. }
  expect read_synonym_lists("Ada: egg\nADA: none") fails Mistake { line: 2, .. }
}

test "an empty roster is refused" { expect read_roster("\n") fails Mistake { line: none, .. } }

test "a blank or contradictory list is refused" {
  list = each("", ",", "?", "none, egg", "none\n  egg")
  expect read_synonym_lists("Ben: none\nAda: {list}") fails Mistake { line: 2, .. }
}

test "names that are run together are refused" {
  list = each("soy/soya", "egg; milk", "egg and milk", "egg & milk", "nut (tree)", "Ben: milk")
  expect read_synonym_lists("Ada:\n  {list}") fails Mistake { line: 2, .. }
}

test "the word that links a list isn't taken for part of a name" {
  list = each(
    "almond, pecan, and walnut",
    "almond, or walnut",
    "almond, walnut etc.",
    "tree nuts such as walnut",
    "tree nuts, including walnut",
    "almond&walnut",
  )
  expect read_synonym_lists("Ada: {list}") fails Mistake { line: 1, .. }
}

// Whether the list is refused, or else has each of the names as a synonym of its own.
fn loses_no_name(list: Str, names: [Str]) -> Bool {
  ada = read_student(list) catch _ { return true }
  synonyms = ada.allergens.flat_map(allergen => allergen.synonyms)
  names.all(name => synonyms.has(Synonym(name)))
}

test "no name is lost to the words that link a list, wherever they are" {
  link = each(
    "and",
    "AND",
    "or",
    "and/or",
    "nor",
    "plus",
    "also",
    "as well as",
    "such as",
    "also known as",
    "aka",
    "like",
    "including",
    "includes",
    "incl",
    "especially",
    "eg",
    "e.g.",
    "ie",
    "etc",
  )
  before = each(" ", ", ", ",\n  ", "\n  ", " (")
  after = each(" ", ", ", "\n  ", ": ")
  list = "pine nut{before}{link}{after}walnut"
  expect (list, loses_no_name(list, ["pine nut", "walnut"])) == (list, true)
}

test "no name is lost to punctuation, other than a hyphen or an apostrophe within a name" {
  space = each("", " ")
  var losing = ""
  for code in 0x21..0x3100 {
    mark = Char.of(u32(code)) else continue
    if not unicode.is_punctuation_or_symbol(mark) { continue }
    if not loses_no_name("almond{mark}{space}walnut", ["almond", "walnut"]) {
      losing.push_char(mark)
    }
  }

  expect losing == if space.is_empty() { "'-\u{2010}\u{2011}\u{2019}" } else { "" }
}

test "a name may have spaces, hyphens, apostrophes and an ampersand between initials" {
  name = each("sea bass", "mac-and-cheese", "aka-miso", "M&Ms", "FD&C red 40", "ras el hanout")
  expect read_student("egg, {name}, etc.").allergens[0].synonyms[1] == Synonym(name)
}

// Whether the name is refused, on its own line, wherever it is in a list.
fn is_refused_as_no_food(name: Str) -> Bool {
  ["{name}", "{name}, egg", "egg, {name}, milk", "egg, {name}\n  milk"].all(list => {
    _ = read_synonym_lists("Ben: none\nAda: soy\n  {list}") catch mistake {
      return mistake == Mistake { line: 3, message: "\"{name}\" isn't a food, so list only foods" }
    }

    false
  })
}

test "a remark is refused in any case, wherever it is in a name or a list" {
  remark = each(
    "allergy",
    "allergies",
    "allergic",
    "intolerance",
    "intolerant",
    "Tbc",
    "Tba",
    "Tbd",
    "Unknown",
    "Pending",
  )
  names = ["{remark}", "nut {remark}", "{remark} to nuts", "nut-{remark}", "nut ({remark}) and egg"]
  typed = names.flat_map(name => [name, name.upper_ascii(), name.lower_ascii()])
  expect typed.filter(name => not is_refused_as_no_food(name)) == []
}

test "a name that starts with the word no is refused" {
  name = "{each("no", "No", "NO")}{each("", ".", " nuts", "-nuts", " nuts or eggs")}"
  expect (name, is_refused_as_no_food(name)) == (name, true)
}

test "a food isn't taken for a remark that it resembles" {
  name = each("nori", "noodles", "yellow no 5", "pinot noir", "allergen mix", "tbsp", "spending")
  expect read_student(name).allergens[0].name == name
}
