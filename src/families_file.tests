import server/scenarios
import ./helpers { refused_line }
import ./main { Trip, refusal, sample_trip }

fn texts(names: [Synonym]) -> Text { names.map(name => name.text).join("|") }

test "a family's names are before its colon, and its members after it and on indented lines" {
  file = "nut: peanut, Tree Nut,\n  pecan\n\npeanut , groundnut:\n  arachis oil\n  ,\n\tsatay"
  expect read_families(file).all.map(family => "{texts(family.names)}: {texts(family.members)}")
    == ["nut: peanut|Tree Nut|pecan", "peanut|groundnut: arachis oil|satay"]
}

test "a file with no families is refused" {
  expect read_families(each("", "\n  \n")) fails Mistake { line: none, .. }
}

test "bad layout is refused" {
  expect read_families("  egg: meringue") fails Mistake { line: 1, .. }
  line = each("whey", "  milk: whey", "milk: whey\u{0}")
  expect read_families("egg: meringue\n{line}") fails Mistake { line: 2, .. }
}

test "a family with no name or no members is refused" {
  family = each(": whey", ",: whey", "milk:", "milk: ,", "milk:\n  ,")
  expect read_families("egg: meringue\n{family}\nsoy: tofu") fails Mistake { line: 2, .. }
}

test "a name or a member is refused on its own line, if it's none or would be as a synonym" {
  bad = each("none", "None.", "TBC", "no nuts", "soy/soya", "and whey", "goats' cheese", "?")
  (family, line) = each(
    ("{bad}: whey", 2),
    ("milk, {bad}: whey", 2),
    ("milk: {bad}", 2),
    ("milk: whey\n  curd\n  ghee, {bad}", 4),
  )
  expect refused_line(:families, "egg: meringue\n{family}") == line
}

test "a name that an earlier family has is refused" {
  (earlier, later) = each(("groundnut", "Groundnuts"), ("za'atar", "zaatar"), ("zaatar", "za'atar"))
  expect read_families(
    "egg: meringue\nsoy, {earlier}: tofu\n\nmilk, {later}:\n  whey"
  ) fails Mistake {
    line: 4,
    message: "\"{later}\" already names the family on line 2, so join the two",
  }
}

test "a family may repeat its own name, and a member may be in many families" {
  expect read_families("egg, Eggs: egg, mayonnaise\nmustard: mayonnaise").all.size == 2
}

test "a bad families file is refused, even for a family that nobody uses" with scenarios {
  (file, message) = each(
    (
      "peanut, groundnut: satay\nsesame: tahini\nGroundnuts: arachis oil\n",
      "families, line 3: \"Groundnuts\" already names the family on line 1, so join the two",
    ),
    (
      "sesame: tahini\nmilk:\n  butter, whey\n  lactose intolerance\n",
      "families, line 4: \"lactose intolerance\" isn't a food, so list only foods",
    ),
    ("milk: none\n", "families, line 1: \"none\" can't be a family's name or member"),
    ("\n", "families: the file has no families"),
  )
  operands = each("roster synonyms lunch", "--lists roster synonyms")
  trip = Trip { ..sample_trip, roster: "Cy\n" }
  expect trip.run("--families families {operands}") == refusal("families: no such file or folder")
  expect Trip { ..trip, families: file }.run("--families families {operands}") == refusal(message)
}
