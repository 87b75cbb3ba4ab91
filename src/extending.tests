import server/scenarios { CommandResult }
import ./families_file { read_families }
import ./helpers { nut_families, read_student }
import ./main { Trip }

// Returns what the families add to a line, once each.
fn added(file: Str, line: Str) -> Text {
  listed = [read_student(line)]
  own = listed[0].allergens[0].synonyms.size
  extended = extend_lists(read_families(file), listed)[0].allergens[0]
  Set.of(extended.synonyms[own..].map(name => name.text)).keys().join(", ")
}

test "any synonym that's a family's name brings in all of it, to any depth" {
  expect added(nut_families, "kiwi, Groundnuts") == "peanut, groundnut, arachis oil, satay"
  expect added(nut_families, "kiwi, Tree-Nuts") == "tree nut, walnut, almond, marzipan"
  expect added(nut_families, "nut")
    == "nut, peanut, tree nut, groundnut, arachis oil, satay, walnut, almond, marzipan"
}

test "the first synonym brings in just the names of the wider families" {
  expect added(nut_families, "walnut") == "nut, tree nut"
  expect added(nut_families, "marzipan") == "nut, tree nut, almond"
  expect added(nut_families, "satay") == "nut, peanut, groundnut"
  expect added(nut_families, "groundnut") == "nut, peanut, groundnut, arachis oil, satay"
}

test "a later synonym brings in no wider family" {
  expect added(nut_families, "kiwi, walnut") == ""
  expect added("egg: mayonnaise\nmustard: mayonnaise", "egg, mayonnaise") == "egg, mayonnaise"
}

test "families may go round in a circle" {
  file = "milk: dairy, whey\ndairy: milk, cheese\ncheese: cheddar, cheese"
  expect added(file, "dairy") == "milk, dairy, whey, cheese, cheddar"
  expect added(file, "cheddar") == "milk, dairy, cheese"
}

test "a synonym or a member that names two families brings in both" {
  file = "spice: za'atar\nzaatar: sumac\nza atar: thyme"
  expect added(file, "za'atar") == "spice, zaatar, sumac, za atar, thyme"
  expect added(file, "spice") == "spice, za'atar, zaatar, sumac, za atar, thyme"
  expect added(file, "zaatar") == "spice, zaatar, sumac"
}

test "a student is checked for what the families bring in" with scenarios {
  expected = """
    Ada (groundnut): 2 unsafe dishes
      Skewers (lunch, line 1)
        groundnut: "Arachis Oil"
      Flapjack (lunch, line 3)
        groundnut: "May contain nuts"

    Ben: no allergies

    Cy (walnut): 2 unsafe dishes
      Flapjack (lunch, line 3)
        walnut: "May contain nuts"
      Salad (lunch, line 4)
        walnut: "walnuts"

    Di (Tree-Nuts): 3 unsafe dishes
      Stollen (lunch, line 2)
        Tree-Nuts: "marzipan"
      Flapjack (lunch, line 3)
        Tree-Nuts: "May contain nuts"
      Salad (lunch, line 4)
        Tree-Nuts: "walnuts"

    Checked 5 dishes for 4 students: 3 at risk.

    """
  trip = Trip {
    roster: "Ada\nBen\nCy\nDi\n",
    synonyms: "Ada: groundnut\nBen: none\nCy: walnut\nDi: Tree-Nuts\n",
    families: nut_families,
    lunch: "Skewers: chicken fried in Arachis Oil.\nStollen: with marzipan.\nFlapjack: oats. May contain nuts.\nSalad: apple and walnuts.\nRice: plain, with nutmeg.\n",
  }

  expect trip.check() == CommandResult { exit_code: 1, stdout: expected }
}

test "only the first synonym on a line brings in a wider family" with scenarios {
  expected = """
    Dev (egg): 1 unsafe dish
      Pavlova (lunch, line 2)
        egg: "meringue"

    Fay (albumen): 1 unsafe dish
      Pavlova (lunch, line 2)
        albumen: "meringue"

    Gus (mayonnaise): 1 unsafe dish
      Ham roll (lunch, line 1)
        mayonnaise: "mustard"

    Checked 3 dishes for 3 students: 3 at risk.

    """
  trip = Trip {
    roster: "Dev\nFay\nGus\n",
    synonyms: "Dev: egg, mayonnaise\nFay: albumen, eggs\nGus: mayonnaise\n",
    families: "egg: mayonnaise, meringue\nmustard: mayonnaise, dijon\n",
    lunch: "Ham roll: with mustard.\nPavlova: meringue and berries.\nSteak: with dijon.\n",
  }

  expect trip.check() == CommandResult { exit_code: 1, stdout: expected }
}
