const lists_file = """
  Ada Okafor:
    peanut, groundnut , arachis oil,
    tree nut, walnut
  Ben: None.
  Zoë: milk, cow's milk, half-and-half, M&M's
  """

test "each line of a list is one allergen, which goes by its first name" {
  expect read_synonym_lists(lists_file).students_on(read_roster("ben\n\n ADA OKAFOR \n")) == [
    Student { name: "Ben", allergens: [] },
    Student {
      name: "Ada Okafor",
      allergens: [
        Allergen {
          name: "peanut",
          synonyms: [Synonym("peanut"), Synonym("groundnut"), Synonym("arachis oil")],
        },
        Allergen { name: "tree nut", synonyms: [Synonym("tree nut"), Synonym("walnut")] },
      ],
    },
  ]
}

test "everyone on the roster who has no list is named" {
  expect read_synonym_lists(lists_file).students_on(["Ada", "Ben", "Zoe"]) fails MissingLists {
    names: ["Ada", "Zoe"],
  }
}

test "students who aren't going are named" {
  expect read_synonym_lists(lists_file).names_not_on(["BEN"]) == ["Ada Okafor", "Zoë"]
}

test "a name can't be used twice" {
  expect read_roster("Ada\nada") fails Mistake { line: 2, .. }
  expect read_synonym_lists("Ada: egg\nADA: none") fails Mistake { line: 2, .. }
}

test "an empty roster is refused" { expect read_roster("\n") fails Mistake { line: none, .. } }

test "a blank or contradictory list is refused" {
  list = each("", ",", "?", "none, egg", "none\n  egg")
  expect read_synonym_lists("Ben: none\nAda: {list}") fails Mistake { line: 2, .. }
}
