import ./helpers { read_student }

test "a synonym that repeats an earlier one on its line is left out, in any case" {
  expect text_of([read_student("Egg,EGG , Crème, egg, CRÈME,\n  milk, egg")])
    == "Ada:\n  Egg, Crème\n  milk, egg\n"
}

test "a synonym that differs by more than case is kept" {
  list = each(
    "egg, eggs",
    "tree nut, tree-nut",
    "creme, crème",
    "za atar, za'atar",
    "\u{3b9}a, \u{345}a",
    "a\u{149}, a\u{2bc}n",
  )
  expect text_of([read_student(list)]) == "Ada:\n  {list}\n"
}

test "a tab or a direction mark is printed as it was written" {
  expect text_of([read_student("pea\u{200f}nut", name: "Ada\tOkafor")])
    == "Ada\tOkafor:\n  pea\u{200f}nut\n"
}
