// More of the rules for free-of phrases are tried in screening.tests and exposure.tests.
import server/scenarios { CommandResult }
import ./main { Trip }

test "a dish that's free of only part of a food is unsafe" with scenarios {
  expected = """
    Ada (egg): 1 unsafe dish
      Meringue (lunch, line 1)
        egg: "egg"

    Ben (fish): 2 unsafe dishes
      Fillet (lunch, line 2)
        fish: "fish"
      Sorbet (lunch, line 3)
        fish: "fish"

    Cleared only by a free-of phrase, so read these yourself:
      Sorbet (lunch, line 3)
        "Sorbet: free of egg and fish."
        for Ada (egg)
      Soup (lunch, line 4)
        "Soup: free of fish."
        for Ben (fish)

    Checked 4 dishes for 2 students: 2 at risk.

    """
  lunch = """
    Meringue: free of egg yolk.
    Fillet: free of fish bones.
    Sorbet: free of egg and fish.
    Soup: free of fish.
    """
  trip = Trip { roster: "Ada\nBen\n", synonyms: "Ada: egg\nBen: fish\n", lunch }
  expect trip.check() == CommandResult { exit_code: 1, stdout: expected }
}

test "a free-of phrase that doesn't count is cited with the reason" with scenarios {
  expected = """
    Ada (peanut): 4 unsafe dishes
      Satay (lunch, line 1)
        peanut: "not peanut-free"
      Stew (lunch, line 2)
        peanut: "peanut-free on request"
      Bar (lunch, line 4)
        peanut: "may contain sesame, peanut"
      Cake (lunch, line 5)
        peanut: "Peanut-free. We cannot guarantee"

    Cleared only by a free-of phrase, so read these yourself:
      Wrap (lunch, line 3)
        "Wrap: may contain sesame, peanut-free."
        for Ada (peanut)

    Checked 5 dishes for 1 student: 1 at risk.

    """
  lunch = """
    Satay: not peanut-free.
    Stew: peanut-free on request.
    Wrap: may contain sesame, peanut-free.
    Bar: may contain sesame, peanut free.
    Cake: Peanut-free. We cannot guarantee this.
    """
  trip = Trip { synonyms: "Ada: peanut\n", lunch }
  expect trip.check() == CommandResult { exit_code: 1, stdout: expected }
}
