import ./helpers { nut_families, read_student, refused_line }

fn texts(names: [Synonym]) -> Text { names.map(name => name.text).join("|") }

test "a family's names are before its colon, and its members after it and on indented lines" {
  file = "nut: peanut, Tree Nut,\n  pecan\n\npeanut , groundnut:\n  arachis oil\n  ,\n\tsatay"
  expect read_families(file).all.map(family => "{texts(family.names)}: {texts(family.members)}")
    == ["nut: peanut|Tree Nut|pecan", "peanut|groundnut: arachis oil|satay"]
}

test "a file with no families is refused" {
  expect read_families(each("", "\n  \n")) fails Mistake { line: none, .. }
}

test "bad layout is refused" {
  expect read_families("  egg: meringue") fails Mistake { line: 1, .. }
  line = each("whey", "  milk: whey", "milk: whey\u{0}")
  expect read_families("egg: meringue\n{line}") fails Mistake { line: 2, .. }
}

test "a family with no name or no members is refused" {
  family = each(": whey", ",: whey", "milk:", "milk: ,", "milk:\n  ,")
  expect read_families("egg: meringue\n{family}\nsoy: tofu") fails Mistake { line: 2, .. }
}

test "a name or a member is refused on its own line, if it's none or would be as a synonym" {
  bad = each("none", "None.", "TBC", "no nuts", "soy/soya", "and whey", "goats' cheese", "?")
  (family, line) = each(
    ("{bad}: whey", 2),
    ("milk, {bad}: whey", 2),
    ("milk: {bad}", 2),
    ("milk: whey\n  curd\n  ghee, {bad}", 4),
  )
  expect refused_line(:families, "egg: meringue\n{family}") == line
}

test "a name that an earlier family has is refused" {
  (earlier, later) = each(("groundnut", "Groundnuts"), ("za'atar", "zaatar"), ("zaatar", "za'atar"))
  expect read_families(
    "egg: meringue\nsoy, {earlier}: tofu\n\nmilk, {later}:\n  whey"
  ) fails Mistake {
    line: 4,
    message: "\"{later}\" already names the family on line 2, so join the two",
  }
}

test "a family may repeat its own name, and a member may be in many families" {
  expect read_families("egg, Eggs: egg, mayonnaise\nmustard: mayonnaise").all.size == 2
}

// Returns what the families add to a line, once each.
fn added(file: Str, line: Str) -> Text {
  listed = [read_student(line)]
  own = listed[0].allergens[0].synonyms.size
  extended = read_families(file).extend_lists(listed)[0].allergens[0]
  Set.of(extended.synonyms[own..].map(name => name.text)).keys().join(", ")
}

test "any synonym that's a family's name brings in all of it, to any depth" {
  expect added(nut_families, "kiwi, Groundnuts") == "peanut, groundnut, arachis oil, satay"
  expect added(nut_families, "kiwi, Tree-Nuts") == "tree nut, walnut, almond, marzipan"
  expect added(nut_families, "nut")
    == "nut, peanut, tree nut, groundnut, arachis oil, satay, walnut, almond, marzipan"
}

test "the first synonym brings in just the names of the wider families" {
  expect added(nut_families, "walnut") == "nut, tree nut"
  expect added(nut_families, "marzipan") == "nut, tree nut, almond"
  expect added(nut_families, "satay") == "nut, peanut, groundnut"
  expect added(nut_families, "groundnut") == "nut, peanut, groundnut, arachis oil, satay"
}

test "a later synonym brings in no wider family" {
  expect added(nut_families, "kiwi, walnut") == ""
  expect added("egg: mayonnaise\nmustard: mayonnaise", "egg, mayonnaise") == "egg, mayonnaise"
}

test "families may go round in a circle" {
  file = "milk: dairy, whey\ndairy: milk, cheese\ncheese: cheddar, cheese"
  expect added(file, "dairy") == "milk, dairy, whey, cheese, cheddar"
  expect added(file, "cheddar") == "milk, dairy, cheese"
}

test "a synonym or a member that names two families brings in both" {
  file = "spice: za'atar\nzaatar: sumac\nza atar: thyme"
  expect added(file, "za'atar") == "spice, zaatar, sumac, za atar, thyme"
  expect added(file, "spice") == "spice, za'atar, zaatar, sumac, za atar, thyme"
  expect added(file, "zaatar") == "spice, zaatar, sumac"
}

// Returns the synonyms that the report names as perhaps being separate allergens.
fn separate(file: Str, list: Str) -> Text {
  listed = [read_student(list)]
  named = read_families(file).taken_as_synonyms(listed).flat_map(student => student.allergens)
  named.map(allergen => allergen.name).join(", ")
}

test "a later synonym is named as it was written, each time that it loses a wider family" {
  expect separate(nut_families, "kiwi, Walnuts, lychee, satay\n  egg, Walnuts\n  walnut")
    == "Walnuts, satay, Walnuts"
  expect separate(nut_families, "peanut, walnut") == "walnut"
  expect separate(nut_families, "kiwi, tree nut") == "tree nut"
}

test "a later synonym isn't named if its line has all that it would bring in" {
  expect separate(
    nut_families,
    each("walnut, almond", "kiwi, nut", "kiwi, walnut, Nuts", "kiwi, egg"),
  ) == ""
}

test "a later synonym isn't named if the first brings it in, though it is if another does" {
  file = "egg: mayonnaise\nmustard: mayonnaise"
  expect separate(file, "egg, Mayonnaises") == ""
  expect separate(file, "albumen, egg, mayonnaise") == "mayonnaise"
  expect separate("zaatar: sumac\nherb: za atar", "sumac, za'atar") == ""
}
