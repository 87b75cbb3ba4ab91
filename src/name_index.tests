import ./helpers { same_pairs }

fn are_same(a: Str, b: Str) -> Bool { NameIndex([[Synonym(a)]]).find(Synonym(b)).has(0) }

test "names are the same in any case or number, and with any hyphens or apostrophes" {
  (a, b) = each(
    ("Tree-Nuts", "tree nut"),
    ("anchovy", "ANCHOVIES"),
    ("crème", "creme"),
    ("goats cheese", "goat’s cheeses"),
    ("goat cheese", "goat's cheese"),
    ("heart of palm", "Hearts of Palms"),
    ("M&M's", "M&M"),
    ("za'atar", "zaatar"),
    ("za'atar", "za atar"),
  )
  expect are_same(a, b) and are_same(b, a)
}

test "a name isn't the same as part of itself, or as all that its like is the same as" {
  (a, b) = each(
    ("nut", "tree nut"),
    ("nut", "peanut"),
    ("peanut", "peanut butter"),
    ("zaatar", "za atar"),
    ("cookie", "cooky"),
  )
  expect not are_same(a, b) and not are_same(b, a)
}

test "every group that has the name is found" {
  groups = [["cookie"], ["cake"], ["bun", "cooky"]].map(names => names.map(name => Synonym(name)))
  expect Set.of(NameIndex(groups).find(Synonym("cookies"))) == Set.of([0, 2])
}

test "names are the same just when the search of a menu finds one to be all of the other" {
  words = ["goat", "Goats", "goat's", "goat s", "goatses", "pea", "peas", "a", "as", "o'a", "oa"]
  names = words.flat_map(word => [Text(word), "{word}-pea", "pea {word}"])
  same = same_pairs(names)
  for a in names {
    for b in names { expect (a, b, are_same(a, b)) == (a, b, same.has((a, b))) }
  }
}
