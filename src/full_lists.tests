import ./students

fn printed(name: Str, list: Str) -> Text {
  text_of(students.read_synonym_lists("{name}: {list}").students_on([name]))
}

test "a synonym that repeats an earlier one on its line is left out, in any case" {
  expect printed("Ada", "Egg,EGG , Crème, egg, CRÈME,\n  milk, egg")
    == "Ada:\n  Egg, Crème\n  milk, egg\n"
}

test "a synonym that differs by more than case is kept" {
  list = each(
    "egg, eggs",
    "tree nut, tree-nut",
    "creme, crème",
    "za atar, za'atar",
    "\u{3b9}a, \u{345}a",
    "a\u{149}, a\u{2bc}n",
  )
  expect printed("Ada", list) == "Ada:\n  {list}\n"
}

test "a tab or a direction mark is printed as it was written" {
  expect printed("Ada\tOkafor", "pea\u{200f}nut") == "Ada\tOkafor:\n  pea\u{200f}nut\n"
}
