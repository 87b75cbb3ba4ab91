import server/scenarios { CommandResult }
import ./families_file { read_families }
import ./helpers { nut_families, read_student }
import ./main { Trip }

// Returns what the families add to a line, once each.
fn added(file: Str, line: Str) -> Text {
  listed = [read_student(line)]
  own = listed[0].allergens[0].synonyms.size
  extended = read_families(file).extend_lists(listed)[0].allergens[0]
  Set.of(extended.synonyms[own..].map(name => name.text)).keys().join(", ")
}

test "any synonym that's a family's name brings in all of it, to any depth" {
  expect added(nut_families, "kiwi, Groundnuts") == "peanut, groundnut, arachis oil, satay"
  expect added(nut_families, "kiwi, Tree-Nuts") == "tree nut, walnut, almond, marzipan"
  expect added(nut_families, "nut")
    == "nut, peanut, tree nut, groundnut, arachis oil, satay, walnut, almond, marzipan"
}

test "the first synonym brings in just the names of the wider families" {
  expect added(nut_families, "walnut") == "nut, tree nut"
  expect added(nut_families, "marzipan") == "nut, tree nut, almond"
  expect added(nut_families, "satay") == "nut, peanut, groundnut"
  expect added(nut_families, "groundnut") == "nut, peanut, groundnut, arachis oil, satay"
}

test "a later synonym brings in no wider family" {
  expect added(nut_families, "kiwi, walnut") == ""
  expect added("egg: mayonnaise\nmustard: mayonnaise", "egg, mayonnaise") == "egg, mayonnaise"
}

test "families may go round in a circle" {
  file = "milk: dairy, whey\ndairy: milk, cheese\ncheese: cheddar, cheese"
  expect added(file, "dairy") == "milk, dairy, whey, cheese, cheddar"
  expect added(file, "cheddar") == "milk, dairy, cheese"
}

test "a synonym or a member that names two families brings in both" {
  file = "spice: za'atar\nzaatar: sumac\nza atar: thyme"
  expect added(file, "za'atar") == "spice, zaatar, sumac, za atar, thyme"
  expect added(file, "spice") == "spice, za'atar, zaatar, sumac, za atar, thyme"
  expect added(file, "zaatar") == "spice, zaatar, sumac"
}

// Returns the synonyms that the report names as perhaps being separate allergens.
fn separate(file: Str, list: Str) -> Text {
  listed = [read_student(list)]
  named = read_families(file).taken_as_synonyms(listed).flat_map(student => student.allergens)
  named.map(allergen => allergen.name).join(", ")
}

test "a later synonym is named as it was written, each time that it loses a wider family" {
  expect separate(nut_families, "kiwi, Walnuts, lychee, satay\n  egg, Walnuts\n  walnut")
    == "Walnuts, satay, Walnuts"
  expect separate(nut_families, "peanut, walnut") == "walnut"
  expect separate(nut_families, "kiwi, tree nut") == "tree nut"
}

test "a later synonym isn't named if its line has all that it would bring in" {
  expect separate(
    nut_families,
    each("walnut, almond", "kiwi, nut", "kiwi, walnut, Nuts", "kiwi, egg"),
  ) == ""
}

test "a later synonym isn't named if the first brings it in, though it is if another does" {
  file = "egg: mayonnaise\nmustard: mayonnaise"
  expect separate(file, "egg, Mayonnaises") == ""
  expect separate(file, "albumen, egg, mayonnaise") == "mayonnaise"
  expect separate("zaatar: sumac\nherb: za atar", "sumac, za'atar") == ""
}

test "a student is checked for what the families bring in" with scenarios {
  expected = """
    Ada (groundnut): 2 unsafe dishes
      Skewers (lunch, line 1)
        groundnut: "Arachis Oil"
      Flapjack (lunch, line 3)
        groundnut: "May contain nuts"

    Ben: no allergies

    Cy (walnut): 2 unsafe dishes
      Flapjack (lunch, line 3)
        walnut: "May contain nuts"
      Salad (lunch, line 4)
        walnut: "walnuts"

    Di (Tree-Nuts): 3 unsafe dishes
      Stollen (lunch, line 2)
        Tree-Nuts: "marzipan"
      Flapjack (lunch, line 3)
        Tree-Nuts: "May contain nuts"
      Salad (lunch, line 4)
        Tree-Nuts: "walnuts"

    Checked 5 dishes for 4 students: 3 at risk.

    """
  trip = Trip {
    roster: "Ada\nBen\nCy\nDi\n",
    synonyms: "Ada: groundnut\nBen: none\nCy: walnut\nDi: Tree-Nuts\n",
    families: nut_families,
    lunch: "Skewers: chicken fried in Arachis Oil.\nStollen: with marzipan.\nFlapjack: oats. May contain nuts.\nSalad: apple and walnuts.\nRice: plain, with nutmeg.\n",
  }

  expect trip.check() == CommandResult { exit_code: 1, stdout: expected }
}

test "only the first synonym on a line brings in a wider family" with scenarios {
  expected = """
    Dev (egg): 1 unsafe dish
      Pavlova (lunch, line 2)
        egg: "meringue"

    Fay (albumen): 1 unsafe dish
      Pavlova (lunch, line 2)
        albumen: "meringue"

    Gus (mayonnaise): 1 unsafe dish
      Ham roll (lunch, line 1)
        mayonnaise: "mustard"

    Checked 3 dishes for 3 students: 3 at risk.

    """
  trip = Trip {
    roster: "Dev\nFay\nGus\n",
    synonyms: "Dev: egg, mayonnaise\nFay: albumen, eggs\nGus: mayonnaise\n",
    families: "egg: mayonnaise, meringue\nmustard: mayonnaise, dijon\n",
    lunch: "Ham roll: with mustard.\nPavlova: meringue and berries.\nSteak: with dijon.\n",
  }

  expect trip.check() == CommandResult { exit_code: 1, stdout: expected }
}

test "allergens in no family are reported, after the dishes that a label cleared" with scenarios {
  expected = """
    Cy (walnut): nothing found

    Eve (diary, almond, kiwi): 1 unsafe dish
      Cake (lunch, line 2)
        almond: "marzipan"

    Cleared only by a free-of phrase, so read these yourself:
      Bar (lunch, line 1)
        "Bar: oats. Nut-free."
        for Cy (walnut)
        for Eve (almond)
      Cake (lunch, line 2)
        "Cake: nut-free sponge under marzipan."
        for Cy (walnut)
      Cookie (lunch, line 3)
        "Cookie: free of tree nuts."
        for Cy (walnut)
        for Eve (almond)

    In no family, so searched for only as listed:
      Eve (diary, kiwi)

    Not on the roster, so not checked: Zed
    Checked 3 dishes for 2 students: 1 at risk.

    """
  trip = Trip {
    roster: "Cy\nEve\n",
    synonyms: "Cy: walnut\nEve:\n  diary\n  almond\n  kiwi\nZed: lupin\n",
    families: nut_families,
    lunch: "Bar: oats. Nut-free.\nCake: nut-free sponge under marzipan.\nCookie: free of tree nuts.\n",
  }

  expect trip.check() == CommandResult { exit_code: 1, stdout: expected }
}

test "an allergen in no family changes neither the count nor the exit code" with scenarios {
  expected = """
    Eve (diary, kiwi, lychee, nut): nothing found

    Ben: no allergies

    Ada (satay sauce): nothing found

    In no family, so searched for only as listed:
      Eve (diary, kiwi)
      Ada (satay sauce)

    Taken as synonyms, so give any separate allergen its own line:
      Eve (walnut, almond)

    Checked 1 dish for 3 students: 0 at risk.

    """
  trip = Trip {
    roster: "Eve\nBen\nAda\n",
    synonyms: "Ada: satay sauce\nBen: none\nEve:\n  diary\n  kiwi, walnut\n  lychee, almond\n  nut\n",
    families: nut_families,
    lunch: "Apple: red\n",
  }

  expect trip.check() == CommandResult { exit_code: 0, stdout: expected }
}

test "a later synonym that may be an allergen of its own is reported" with scenarios {
  expected = """
    Ada (egg): nothing found

    Ben (walnut): 1 unsafe dish
      Cake (lunch, line 1)
        walnut: "may contain tree nuts"

    Cy (egg): nothing found

    Dev (kiwi, egg): nothing found

    In no family, so searched for only as listed:
      Dev (kiwi)

    Taken as synonyms, so give any separate allergen its own line:
      Ada (walnut)
      Dev (peanut, almond)

    Not on the roster, so not checked: Eve
    Checked 1 dish for 4 students: 1 at risk.

    """
  lists = """
    Dev:
      kiwi, peanut
      egg, almond
    Ada: egg, walnut
    Ben: walnut, almond
    Cy: egg, mayonnaise, quiche
    Eve: egg, walnut
    """
  trip = Trip {
    roster: "Ada\nBen\nCy\nDev\n",
    synonyms: lists,
    families: "nut: peanut, tree nut\ntree nut: walnut, almond\negg: mayonnaise\nmustard: mayonnaise\n",
    lunch: "Cake: may contain tree nuts.\n",
  }

  expect trip.check() == CommandResult { exit_code: 1, stdout: expected }
}

test "families know a name in its plural, and a synonym on two lines is still named"
    with scenarios {
  expected = """
    Ada (Hearts of Palm): 2 unsafe dishes
      Salad (lunch, line 1)
        Hearts of Palm: "palmitos"
      Chips (lunch, line 2)
        Hearts of Palm: "palm"

    Ben (kiwi, walnut): 1 unsafe dish
      Bar (lunch, line 3)
        walnut: "may contain tree nuts"

    In no family, so searched for only as listed:
      Ben (kiwi)

    Taken as synonyms, so give any separate allergen its own line:
      Ben (walnut, Walnuts)

    Checked 3 dishes for 2 students: 2 at risk.

    """
  trip = Trip {
    roster: "Ada\nBen\n",
    synonyms: "Ada: Hearts of Palm\nBen:\n  kiwi, walnut, Walnuts\n  walnut\n",
    families: "palm: heart of palm\nheart of palm: palmito\ntree nut: walnut\n",
    lunch: "Salad: with palmitos.\nChips: fried in palm oil.\nBar: may contain tree nuts.\n",
  }

  expect trip.check() == CommandResult { exit_code: 1, stdout: expected }
}
