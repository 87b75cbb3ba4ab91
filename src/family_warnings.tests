import server/scenarios { CommandResult }
import ./families_file { read_families }
import ./helpers { nut_families, read_student }
import ./main { Trip }

// Returns the synonyms that the report names as perhaps being separate allergens.
fn separate(file: Str, list: Str) -> Text {
  warnings = FamilyWarnings(read_families(file), [read_student(list)])
  warnings.taken_as_synonyms.flat_map(warning => warning.names).join(", ")
}

test "a later synonym is named as it was written, each time that it loses a wider family" {
  expect separate(nut_families, "kiwi, Walnuts, lychee, satay\n  egg, Walnuts\n  walnut")
    == "Walnuts, satay, Walnuts"
  expect separate(nut_families, "peanut, walnut") == "walnut"
  expect separate(nut_families, "kiwi, tree nut") == "tree nut"
}

test "a later synonym isn't named if its line has all that it would bring in" {
  expect separate(
    nut_families,
    each("walnut, almond", "kiwi, nut", "kiwi, walnut, Nuts", "kiwi, egg"),
  ) == ""
}

test "a later synonym isn't named if the first brings it in, though it is if another does" {
  file = "egg: mayonnaise\nmustard: mayonnaise"
  expect separate(file, "egg, Mayonnaises") == ""
  expect separate(file, "albumen, egg, mayonnaise") == "mayonnaise"
  expect separate("zaatar: sumac\nherb: za atar", "sumac, za'atar") == ""
}

test "allergens in no family are reported, after the dishes that a label cleared" with scenarios {
  expected = """
    Cy (walnut): nothing found

    Eve (diary, almond, kiwi): 1 unsafe dish
      Cake (lunch, line 2)
        almond: "marzipan"

    Cleared only by a free-of phrase, so read these yourself:
      Bar (lunch, line 1)
        "Bar: oats. Nut-free."
        for Cy (walnut)
        for Eve (almond)
      Cake (lunch, line 2)
        "Cake: nut-free sponge under marzipan."
        for Cy (walnut)
      Cookie (lunch, line 3)
        "Cookie: free of tree nuts."
        for Cy (walnut)
        for Eve (almond)

    In no family, so searched for only as listed:
      Eve (diary, kiwi)

    Not on the roster, so not checked: Zed
    Checked 3 dishes for 2 students: 1 at risk.

    """
  trip = Trip {
    roster: "Cy\nEve\n",
    synonyms: "Cy: walnut\nEve:\n  diary\n  almond\n  kiwi\nZed: lupin\n",
    families: nut_families,
    lunch: "Bar: oats. Nut-free.\nCake: nut-free sponge under marzipan.\nCookie: free of tree nuts.\n",
  }

  expect trip.check() == CommandResult { exit_code: 1, stdout: expected }
}

test "an allergen in no family changes neither the count nor the exit code" with scenarios {
  expected = """
    Eve (diary, kiwi, lychee, nut): nothing found

    Ben: no allergies

    Ada (satay sauce): nothing found

    In no family, so searched for only as listed:
      Eve (diary, kiwi)
      Ada (satay sauce)

    Taken as synonyms, so give any separate allergen its own line:
      Eve (walnut, almond)

    Checked 1 dish for 3 students: 0 at risk.

    """
  trip = Trip {
    roster: "Eve\nBen\nAda\n",
    synonyms: "Ada: satay sauce\nBen: none\nEve:\n  diary\n  kiwi, walnut\n  lychee, almond\n  nut\n",
    families: nut_families,
    lunch: "Apple: red\n",
  }

  expect trip.check() == CommandResult { exit_code: 0, stdout: expected }
}

test "a later synonym that may be an allergen of its own is reported" with scenarios {
  expected = """
    Ada (egg): nothing found

    Ben (walnut): 1 unsafe dish
      Cake (lunch, line 1)
        walnut: "may contain tree nuts"

    Cy (egg): nothing found

    Dev (kiwi, egg): nothing found

    In no family, so searched for only as listed:
      Dev (kiwi)

    Taken as synonyms, so give any separate allergen its own line:
      Ada (walnut)
      Dev (peanut, almond)

    Not on the roster, so not checked: Eve
    Checked 1 dish for 4 students: 1 at risk.

    """
  lists = """
    Dev:
      kiwi, peanut
      egg, almond
    Ada: egg, walnut
    Ben: walnut, almond
    Cy: egg, mayonnaise, quiche
    Eve: egg, walnut
    """
  trip = Trip {
    roster: "Ada\nBen\nCy\nDev\n",
    synonyms: lists,
    families: "nut: peanut, tree nut\ntree nut: walnut, almond\negg: mayonnaise\nmustard: mayonnaise\n",
    lunch: "Cake: may contain tree nuts.\n",
  }

  expect trip.check() == CommandResult { exit_code: 1, stdout: expected }
}

test "families know a name in its plural, and a synonym on two lines is still named"
    with scenarios {
  expected = """
    Ada (Hearts of Palm): 2 unsafe dishes
      Salad (lunch, line 1)
        Hearts of Palm: "palmitos"
      Chips (lunch, line 2)
        Hearts of Palm: "palm"

    Ben (kiwi, walnut): 1 unsafe dish
      Bar (lunch, line 3)
        walnut: "may contain tree nuts"

    In no family, so searched for only as listed:
      Ben (kiwi)

    Taken as synonyms, so give any separate allergen its own line:
      Ben (walnut, Walnuts)

    Checked 3 dishes for 2 students: 2 at risk.

    """
  trip = Trip {
    roster: "Ada\nBen\n",
    synonyms: "Ada: Hearts of Palm\nBen:\n  kiwi, walnut, Walnuts\n  walnut\n",
    families: "palm: heart of palm\nheart of palm: palmito\ntree nut: walnut\n",
    lunch: "Salad: with palmitos.\nChips: fried in palm oil.\nBar: may contain tree nuts.\n",
  }

  expect trip.check() == CommandResult { exit_code: 1, stdout: expected }
}
