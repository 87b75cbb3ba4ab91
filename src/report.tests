import server/scenarios { CommandResult }
import ./main { Trip, check_for_ada, sample_trip }

test "the report has each student's unsafe dishes, from every menu" with scenarios {
  expected = """
    Ada (peanut, egg): 2 unsafe dishes
      Noodles (lunch, line 2)
        egg: "egg"
        peanut: "Arachis Oil"
      Peanut cookie (tea, line 1)
        peanut: "Peanut"

    Ben: no allergies

    Cy (sesame): nothing found

    Not on the roster, so not checked: Di
    Checked 3 dishes for 3 students: 1 at risk.

    """
  expect Trip { ..sample_trip, tea: "Peanut cookie: crunchy\n" }.check()
    == CommandResult { exit_code: 1, stdout: expected }
}

test "a menu can't control the terminal" with scenarios {
  (lunch, printed) = each(
    ("Egg\u{9b}2J\u{202e}:", "  Egg\u{fffd}2J\u{fffd} (lunch, line 1)"),
    ("Bun:\u{9b}2J\tegg-free", "    \"Bun:\u{fffd}2J egg-free\"\n"),
    ("Bun:\nAll dishes:\u{9b}2J\tegg-free", "    \"All dishes:\u{fffd}2J egg-free\"\n"),
  )
  expect Trip { ..sample_trip, lunch }.check().stdout.contains(printed)
}

test "the report ends with the dishes that only a label cleared" with scenarios {
  expected = """
    Ada (nut, milk): nothing found

    Ben (nut): nothing found

    Cy (nut, sesame): 1 unsafe dish
      Wrap (lunch, line 3)
        sesame: "sesame"

    Dev: no allergies

    Cleared only by a free-of phrase, so read these yourself:
      Bar (lunch, line 1)
        "Bar: oats. Milk-free: yes. Nut-free: ✗"
        for Ada (nut, milk)
        for Ben (nut)
        for Cy (nut)
      Wrap (lunch, line 3)
        "Wrap: nut-free, with sesame."
        for Ada (nut)
        for Ben (nut)
      Cookie (tea, line 1)
        "Cookie: a walnut free cookie. Baked today."
        for Ada (nut)

    Not on the roster, so not checked: Eve
    Checked 4 dishes for 4 students: 1 at risk.

    """
  trip = Trip {
    roster: "Ada\nBen\nCy\nDev\n",
    synonyms: "Ben: nut\nAda:\n  nut, walnut\n  milk\nCy:\n  nut\n  sesame\nDev: none\nEve: milk\n",
    lunch: "Bar: oats. Milk-free: yes. Nut-free: ✗\nRice: plain.\nWrap: nut-free, with sesame.\n",
    tea: "Cookie: a walnut free cookie.\n  Baked today.\n",
  }

  expect trip.check() == CommandResult { exit_code: 1, stdout: expected }
}

test "a dish that a label cleared changes neither the count nor the exit code" with scenarios {
  text = each(
    "contains peanuts free delivery",
    "Peanut-free: ✗",
    "Peanut-free; on request",
    "peanut free cookie",
  )
  expected = """
    Ada (peanut): nothing found

    Cleared only by a free-of phrase, so read these yourself:
      Bun (lunch, line 2)
        "Bun: {text}"
        for Ada (peanut)

    Checked 2 dishes for 1 student: 0 at risk.

    """
  expect check_for_ada("peanut", "Soup: leek.\nBun: {text}\n")
    == CommandResult { exit_code: 0, stdout: expected }
}

table Wording | text: Str {
  free        | " free"
  hyphen_free | "-free"
  free_of     | " free of"
  free_from   | " free from"
  nuts        | " nuts"
  may_contain | " may contain"
  negation    | " not"
  stop        | "."
  new_line    | "\n  with"
  cross       | ": ✗"
}

test "whatever surrounds a synonym, its dish is in the report once" (
  before: List<Wording>,
  after: List<Wording>,
) with scenarios {
  (start, end) = (before.map(part => part.text).join(""), after.map(part => part.text).join(""))
  run = check_for_ada("nut", "Bar:{start} nut{end}")
  expect run.stdout.count("  Bar (lunch, line 1)\n") == 1
  expect run.stdout.contains("    for Ada (nut)\n") == (run.exit_code == 0)
}
