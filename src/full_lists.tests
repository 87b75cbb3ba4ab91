import server/scenarios { CommandResult }
import ./helpers { nut_families, read_student }
import ./main { Trip, sample_trip }

test "a synonym that repeats an earlier one on its line is left out, in any case" {
  expect text_of([read_student("Egg,EGG , Crème, egg, CRÈME,\n  milk, egg")])
    == "Ada:\n  Egg, Crème\n  milk, egg\n"
}

test "a synonym that differs by more than case is kept" {
  list = each(
    "egg, eggs",
    "tree nut, tree-nut",
    "creme, crème",
    "za atar, za'atar",
    "\u{3b9}a, \u{345}a",
    "a\u{149}, a\u{2bc}n",
  )
  expect text_of([read_student(list)]) == "Ada:\n  {list}\n"
}

test "a tab or a direction mark is printed as it was written" {
  expect text_of([read_student("pea\u{200f}nut", name: "Ada\tOkafor")])
    == "Ada\tOkafor:\n  pea\u{200f}nut\n"
}

test "--lists prints just the lists of those on the roster, in its order" with scenarios {
  expect Trip { ..sample_trip, roster: "cy\nBen\nAda\n" }.print_lists() == CommandResult {
    exit_code: 0,
    stdout: "Cy:\n  sesame\nBen: none\nAda:\n  peanut, arachis oil\n  egg\n",
  }
}

test "--lists prints what was brought in after a student's own synonyms" with scenarios {
  expected = """
    Ben: none
    Cy:
      walnut, nut, tree nut
    Ada:
      Groundnut, monkey nut, nut, peanut, arachis oil, satay
      kiwi
    Di:
      tree nuts, nut, tree nut, walnut, almond, marzipan

    """
  trip = Trip {
    roster: "Ben\nCy\nAda\nDi\n",
    synonyms: "Ada:\n  Groundnut, monkey nut\n  kiwi\nBen: none\nCy: walnut\nDi: tree nuts\nZed: nut\n",
    families: nut_families,
  }

  expect trip.print_lists() == CommandResult { exit_code: 0, stdout: expected }
}

test "--lists prints each name in a circle of families once" with scenarios {
  expected = """
    Eve:
      dairy, milk, whey, cheese, cheddar
    Hal:
      cheddar, milk, dairy, cheese

    """
  trip = Trip {
    roster: "Eve\nHal\n",
    synonyms: "Eve: dairy\nHal: cheddar\n",
    families: "milk: dairy, whey\ndairy: milk, cheese\ncheese: cheddar\n",
  }

  expect trip.print_lists() == CommandResult { exit_code: 0, stdout: expected }
}

test "--lists prints each name as the lists have it, whatever the line endings" with scenarios {
  expected = """
    Zoë:
      milk, Crème, creme
      egg, eggs
    Ben: none

    """
  trip = Trip {
    roster: "zoë\r\nBEN\r\n",
    synonyms: "Ben: None.\r\nZoë: milk, Crème, MILK, creme, crème,\r\n  egg, eggs\r\nDi: soy\r\n",
  }

  expect trip.print_lists() == CommandResult { exit_code: 0, stdout: expected }
}
