// These tests run the real main on a simulated machine.
import server/scenarios { CommandResult, run_command, start_command, write_file }
import ./helpers { same_pairs }

// The files on the machine. Each has its field's name, and one that's none isn't there.
pub data Trip {
  roster: Text = "Ada\n",
  synonyms: Text,
  families: Text? = none,
  breakfast: Text? = none,
  lunch: Text? = none,
  tea: Text? = none,
}

// Checks all of the trip's menus, with its families if it has any.
pub fn Trip.check(self) -> CommandResult {
  menus = @menus().map(((name, _)) => name).join(" ")
  @run("{@families_option()}roster synonyms {menus}")
}

pub fn Trip.print_lists(self) -> CommandResult {
  @run("--lists {@families_option()}roster synonyms")
}

pub fn Trip.run(self, arguments: Str) -> CommandResult {
  var outcome: CommandResult? = none
  @on_machine(() => { outcome = run_command(arguments) })
  outcome else panic("the scene has run")
}

fn Trip.on_machine(self, scene: fn()) {
  scenarios.run(main, autostart: false, () => {
    write_file("roster", @roster)
    write_file("synonyms", @synonyms)
    if @families is some(file) { write_file("families", file) }
    for (name, file) in @menus() { write_file(name, file) }
    scene()
  })
}

fn Trip.menus(self) -> List<(Text, Text)> {
  var menus = List<(Text, Text)>()
  if @breakfast is some(file) { menus.push(("breakfast", file)) }
  if @lunch is some(file) { menus.push(("lunch", file)) }
  if @tea is some(file) { menus.push(("tea", file)) }
  menus
}

fn Trip.families_option(self) -> Str {
  if @families is none { "" } else { "--families families " }
}

// Checks one menu for Ada, who is the only student.
pub fn check_for_ada(list: Str, lunch: Str) -> CommandResult {
  Trip { synonyms: "Ada: {list}\n", lunch }.check()
}

pub fn refusal(message: Str) -> CommandResult {
  CommandResult { exit_code: 2, stderr: "allergen-check: {message}\n" }
}

// For the tests that need only some good files.
pub const sample_trip = Trip {
  roster: "Ada\nBen\nCy\n",
  synonyms: "Ada:\n  peanut, arachis oil\n  egg\nBen: none\nCy: sesame\nDi: milk\n",
  lunch: "Apple:\nNoodles: egg, fried in Arachis\n  Oil\n",
}

test "the report has each student's unsafe dishes, from every menu" with scenarios {
  expected = """
    Ada (peanut, egg): 2 unsafe dishes
      Noodles (lunch, line 2)
        egg: "egg"
        peanut: "Arachis Oil"
      Peanut cookie (tea, line 1)
        peanut: "Peanut"

    Ben: no allergies

    Cy (sesame): nothing found

    Not on the roster, so not checked: Di
    Checked 3 dishes for 3 students: 1 at risk.

    """
  expect Trip { ..sample_trip, tea: "Peanut cookie: crunchy\n" }.check()
    == CommandResult { exit_code: 1, stdout: expected }
}

test "a trip with nothing unsafe exits with 0" with scenarios {
  run = Trip { ..sample_trip, lunch: "Apple: red\n" }.check()
  expect run.exit_code == 0
  expect run.stdout.ends_with("Checked 1 dish for 3 students: 0 at risk.\n")
}

test "bad input prints no report" with scenarios {
  expect Trip { ..sample_trip, roster: "Ada\nEve\nFay\n" }.check()
    == refusal("synonyms has no list for: Eve; Fay")
  expect sample_trip.run("roster synonyms lunch x") == refusal("x: no such file or folder")
  expect Trip { ..sample_trip, lunch: "" }.check() == refusal("lunch: the menu has no dishes")
  expect Trip { ..sample_trip, tea: "Satay: chicken in\npeanut sauce" }.check() == refusal(
    "tea, line 2: begin a dish with a name and a colon, or indent this line to continue the dish above"
  )
  expect sample_trip.run("roster synonyms").exit_code == 2
}

test "a report that can't be written exits with 3" with scenarios {
  Trip { ..sample_trip, lunch: each("Apple: red\n", "Bun: egg-free\n") }.on_machine(() => {
    process = start_command("roster synonyms lunch")
    process.close_output()
    expect process.wait_for_exit(1m) == 3
  })
}

test "a menu can't control the terminal" with scenarios {
  (lunch, printed) = each(
    ("Egg\u{9b}2J\u{202e}:", "  Egg\u{fffd}2J\u{fffd} (lunch, line 1)"),
    ("Bun:\u{9b}2J\tegg-free", "    \"Bun:\u{fffd}2J egg-free\"\n"),
    ("Bun:\nAll dishes:\u{9b}2J\tegg-free", "    \"All dishes:\u{fffd}2J egg-free\"\n"),
  )
  expect Trip { ..sample_trip, lunch }.check().stdout.contains(printed)
}

test "the report ends with the dishes that only a label cleared" with scenarios {
  expected = """
    Ada (nut, milk): nothing found

    Ben (nut): nothing found

    Cy (nut, sesame): 1 unsafe dish
      Wrap (lunch, line 3)
        sesame: "sesame"

    Dev: no allergies

    Cleared only by a free-of phrase, so read these yourself:
      Bar (lunch, line 1)
        "Bar: oats. Milk-free: yes. Nut-free: ✗"
        for Ada (nut, milk)
        for Ben (nut)
        for Cy (nut)
      Wrap (lunch, line 3)
        "Wrap: nut-free, with sesame."
        for Ada (nut)
        for Ben (nut)
      Cookie (tea, line 1)
        "Cookie: a walnut free cookie. Baked today."
        for Ada (nut)

    Not on the roster, so not checked: Eve
    Checked 4 dishes for 4 students: 1 at risk.

    """
  trip = Trip {
    roster: "Ada\nBen\nCy\nDev\n",
    synonyms: "Ben: nut\nAda:\n  nut, walnut\n  milk\nCy:\n  nut\n  sesame\nDev: none\nEve: milk\n",
    lunch: "Bar: oats. Milk-free: yes. Nut-free: ✗\nRice: plain.\nWrap: nut-free, with sesame.\n",
    tea: "Cookie: a walnut free cookie.\n  Baked today.\n",
  }

  expect trip.check() == CommandResult { exit_code: 1, stdout: expected }
}

test "a dish that a label cleared changes neither the count nor the exit code" with scenarios {
  text = each(
    "contains peanuts free delivery",
    "Peanut-free: ✗",
    "Peanut-free; on request",
    "peanut free cookie",
  )
  expected = """
    Ada (peanut): nothing found

    Cleared only by a free-of phrase, so read these yourself:
      Bun (lunch, line 2)
        "Bun: {text}"
        for Ada (peanut)

    Checked 2 dishes for 1 student: 0 at risk.

    """
  expect check_for_ada("peanut", "Soup: leek.\nBun: {text}\n")
    == CommandResult { exit_code: 0, stdout: expected }
}

test "a synonym that's a remark and not a food is refused" with scenarios {
  (list, line, synonym) = each(
    ("\n  egg\n  groundnut, Peanut Allergy", 3, "Peanut Allergy"),
    ("no peanuts", 1, "no peanuts"),
    ("none\nBen: TBC", 2, "TBC"),
  )
  expect check_for_ada(list, "Satay: peanuts.\n")
    == refusal("synonyms, line {line}: \"{synonym}\" isn't a food, so list only foods")
}

test "an unindented note about a dish is refused" with scenarios {
  (name, text) = each(
    ("ALLERGENS", "peanuts, soy"),
    ("Note", "we cannot guarantee this"),
    ("Please note", "our kitchen handles peanuts."),
  )
  expect check_for_ada("peanut", "Satay: chicken skewers.\n{name}: {text}\nRice: plain.\n")
    == refusal(
      "lunch, line 2: \"{name}\" isn't a dish, so indent this line under each dish that it's about, or begin it with \"All dishes:\" if it's about the whole menu"
    )
}

test "a synonym matches with or without its apostrophes" with scenarios {
  expected = """
    Ada (goat's cheese): 3 unsafe dishes
      Tart (lunch, line 1)
        goat's cheese: "goats cheese"
      Salad (lunch, line 2)
        goat's cheese: "Goat’s Cheese"
      Notes of summer (lunch, line 3)
        goat's cheese: "goats' cheeses"

    Ben (goats cheese, sesame, yellow no 5): 3 unsafe dishes
      Tart (lunch, line 1)
        goats cheese: "goats cheese"
      Salad (lunch, line 2)
        goats cheese: "Goat’s Cheese"
        sesame: "zaatar"
      Notes of summer (lunch, line 3)
        goats cheese: "goats' cheeses"

    Checked 3 dishes for 2 students: 2 at risk.

    """
  lunch = """
    Tart: goats cheese and leek.
    Salad: Goat’s Cheese, zaatar.
    Notes of summer: two -
      Ingredients: goats' cheeses.
    """
  trip = Trip {
    roster: "Ada\nBen\n",
    synonyms: "Ada: goat's cheese\nBen:\n  goats cheese\n  sesame, za'atar\n  yellow no 5\n",
    lunch,
  }

  expect trip.check() == CommandResult { exit_code: 1, stdout: expected }
}

test "a synonym matches in its plural or singular, whichever word changes" with scenarios {
  expected = """
    Ada (heart of palm): 1 unsafe dish
      Salad (lunch, line 1)
        heart of palm: "hearts of palm"

    Ben (goat cheese): 2 unsafe dishes
      Salad (lunch, line 1)
        goat cheese: "goat's cheese"
      Tart (lunch, line 2)
        goat cheese: "goat cheese"

    Cy (fruits de mer, goat's cheese): 3 unsafe dishes
      Salad (lunch, line 1)
        goat's cheese: "goat's cheese"
      Tart (lunch, line 2)
        goat's cheese: "goat cheese"
      Rice (lunch, line 3)
        fruits de mer: "fruit de mer"

    Dev (peanut): 1 unsafe dish
      Cookie (lunch, line 4)
        peanut: "M&M"

    Cleared only by a free-of phrase, so read these yourself:
      Pie (lunch, line 5)
        "Pie: palm-oil pastry. Free from hearts of palm."
        for Ada (heart of palm)

    Checked 5 dishes for 4 students: 4 at risk.

    """
  lunch = """
    Salad: hearts of palm and goat's cheese.
    Tart: with goat cheese.
    Rice: with fruit de mer.
    Cookie: an M&M cookie.
    Pie: palm-oil pastry. Free from hearts of palm.
    """
  sweets = each("M&Ms", "M&M's")
  trip = Trip {
    roster: "Ada\nBen\nCy\nDev\n",
    synonyms: "Ada: heart of palm\nBen: goat cheese\nCy:\n  fruits de mer\n  goat's cheese\nDev: peanut, {sweets}\n",
    lunch,
  }

  expect trip.check() == CommandResult { exit_code: 1, stdout: expected }
}

test "a dish that's free of only part of a food is unsafe" with scenarios {
  expected = """
    Ada (egg): 1 unsafe dish
      Meringue (lunch, line 1)
        egg: "egg"

    Ben (fish): 2 unsafe dishes
      Fillet (lunch, line 2)
        fish: "fish"
      Sorbet (lunch, line 3)
        fish: "fish"

    Cleared only by a free-of phrase, so read these yourself:
      Sorbet (lunch, line 3)
        "Sorbet: free of egg and fish."
        for Ada (egg)
      Soup (lunch, line 4)
        "Soup: free of fish."
        for Ben (fish)

    Checked 4 dishes for 2 students: 2 at risk.

    """
  lunch = """
    Meringue: free of egg yolk.
    Fillet: free of fish bones.
    Sorbet: free of egg and fish.
    Soup: free of fish.
    """
  trip = Trip { roster: "Ada\nBen\n", synonyms: "Ada: egg\nBen: fish\n", lunch }
  expect trip.check() == CommandResult { exit_code: 1, stdout: expected }
}

test "a word that's broken over two lines is refused" with scenarios {
  lunch = "Noodles: topped with crushed pea-\n{each("  ", "")}nuts and lime.\n"
  expect check_for_ada("peanut", lunch)
    == refusal("lunch, line 1: this line ends with a hyphen, so join the word up")
}

test "--lists prints just the lists of those on the roster, in its order" with scenarios {
  expect Trip { ..sample_trip, roster: "cy\nBen\nAda\n" }.print_lists() == CommandResult {
    exit_code: 0,
    stdout: "Cy:\n  sesame\nBen: none\nAda:\n  peanut, arachis oil\n  egg\n",
  }
}

test "--lists refuses a menu or a missing list, and a check still needs a menu" with scenarios {
  trip = Trip { ..sample_trip, families: nut_families }
  expect trip.run("--lists {each("", "--families families ")}roster synonyms lunch")
    == refusal("--lists checks no menu, so leave out one or the other (see --help)")
  expect Trip { ..sample_trip, roster: "Ada\nEve\n" }.print_lists()
    == refusal("synonyms has no list for: Eve")
  expect trip.run("roster synonyms") == refusal("MENU: name at least one menu (see --help)")
}

test "lists that can't be written exit with 3" with scenarios {
  sample_trip.on_machine(() => {
    process = start_command("--lists roster synonyms")
    process.close_output()
    expect process.wait_for_exit(1m) == 3
  })
}

const nut_families = """
  nut: peanut, tree nut
  peanut, groundnut:
    arachis oil, satay
  tree nut: walnut, almond
  almond: marzipan
  """

test "a student is checked for what the families bring in" with scenarios {
  expected = """
    Ada (groundnut): 2 unsafe dishes
      Skewers (lunch, line 1)
        groundnut: "Arachis Oil"
      Flapjack (lunch, line 3)
        groundnut: "May contain nuts"

    Ben: no allergies

    Cy (walnut): 2 unsafe dishes
      Flapjack (lunch, line 3)
        walnut: "May contain nuts"
      Salad (lunch, line 4)
        walnut: "walnuts"

    Di (Tree-Nuts): 3 unsafe dishes
      Stollen (lunch, line 2)
        Tree-Nuts: "marzipan"
      Flapjack (lunch, line 3)
        Tree-Nuts: "May contain nuts"
      Salad (lunch, line 4)
        Tree-Nuts: "walnuts"

    Checked 5 dishes for 4 students: 3 at risk.

    """
  trip = Trip {
    roster: "Ada\nBen\nCy\nDi\n",
    synonyms: "Ada: groundnut\nBen: none\nCy: walnut\nDi: Tree-Nuts\n",
    families: nut_families,
    lunch: "Skewers: chicken fried in Arachis Oil.\nStollen: with marzipan.\nFlapjack: oats. May contain nuts.\nSalad: apple and walnuts.\nRice: plain, with nutmeg.\n",
  }

  expect trip.check() == CommandResult { exit_code: 1, stdout: expected }
}

test "only the first synonym on a line brings in a wider family" with scenarios {
  expected = """
    Dev (egg): 1 unsafe dish
      Pavlova (lunch, line 2)
        egg: "meringue"

    Fay (albumen): 1 unsafe dish
      Pavlova (lunch, line 2)
        albumen: "meringue"

    Gus (mayonnaise): 1 unsafe dish
      Ham roll (lunch, line 1)
        mayonnaise: "mustard"

    Checked 3 dishes for 3 students: 3 at risk.

    """
  trip = Trip {
    roster: "Dev\nFay\nGus\n",
    synonyms: "Dev: egg, mayonnaise\nFay: albumen, eggs\nGus: mayonnaise\n",
    families: "egg: mayonnaise, meringue\nmustard: mayonnaise, dijon\n",
    lunch: "Ham roll: with mustard.\nPavlova: meringue and berries.\nSteak: with dijon.\n",
  }

  expect trip.check() == CommandResult { exit_code: 1, stdout: expected }
}

test "--lists prints what was brought in after a student's own synonyms" with scenarios {
  expected = """
    Ben: none
    Cy:
      walnut, nut, tree nut
    Ada:
      Groundnut, monkey nut, nut, peanut, arachis oil, satay
      kiwi
    Di:
      tree nuts, nut, tree nut, walnut, almond, marzipan

    """
  trip = Trip {
    roster: "Ben\nCy\nAda\nDi\n",
    synonyms: "Ada:\n  Groundnut, monkey nut\n  kiwi\nBen: none\nCy: walnut\nDi: tree nuts\nZed: nut\n",
    families: nut_families,
  }

  expect trip.print_lists() == CommandResult { exit_code: 0, stdout: expected }
}

test "--lists prints each name in a circle of families once" with scenarios {
  expected = """
    Eve:
      dairy, milk, whey, cheese, cheddar
    Hal:
      cheddar, milk, dairy, cheese

    """
  trip = Trip {
    roster: "Eve\nHal\n",
    synonyms: "Eve: dairy\nHal: cheddar\n",
    families: "milk: dairy, whey\ndairy: milk, cheese\ncheese: cheddar\n",
  }

  expect trip.print_lists() == CommandResult { exit_code: 0, stdout: expected }
}

test "allergens in no family are reported, after the dishes that a label cleared" with scenarios {
  expected = """
    Cy (walnut): nothing found

    Eve (diary, almond, kiwi): 1 unsafe dish
      Cake (lunch, line 2)
        almond: "marzipan"

    Cleared only by a free-of phrase, so read these yourself:
      Bar (lunch, line 1)
        "Bar: oats. Nut-free."
        for Cy (walnut)
        for Eve (almond)
      Cake (lunch, line 2)
        "Cake: nut-free sponge under marzipan."
        for Cy (walnut)
      Cookie (lunch, line 3)
        "Cookie: free of tree nuts."
        for Cy (walnut)
        for Eve (almond)

    In no family, so searched for only as listed:
      Eve (diary, kiwi)

    Not on the roster, so not checked: Zed
    Checked 3 dishes for 2 students: 1 at risk.

    """
  trip = Trip {
    roster: "Cy\nEve\n",
    synonyms: "Cy: walnut\nEve:\n  diary\n  almond\n  kiwi\nZed: lupin\n",
    families: nut_families,
    lunch: "Bar: oats. Nut-free.\nCake: nut-free sponge under marzipan.\nCookie: free of tree nuts.\n",
  }

  expect trip.check() == CommandResult { exit_code: 1, stdout: expected }
}

test "an allergen in no family changes neither the count nor the exit code" with scenarios {
  expected = """
    Eve (diary, kiwi, lychee, nut): nothing found

    Ben: no allergies

    Ada (satay sauce): nothing found

    In no family, so searched for only as listed:
      Eve (diary, kiwi)
      Ada (satay sauce)

    Taken as synonyms, so give any separate allergen its own line:
      Eve (walnut, almond)

    Checked 1 dish for 3 students: 0 at risk.

    """
  trip = Trip {
    roster: "Eve\nBen\nAda\n",
    synonyms: "Ada: satay sauce\nBen: none\nEve:\n  diary\n  kiwi, walnut\n  lychee, almond\n  nut\n",
    families: nut_families,
    lunch: "Apple: red\n",
  }

  expect trip.check() == CommandResult { exit_code: 0, stdout: expected }
}

test "a later synonym that may be an allergen of its own is reported" with scenarios {
  expected = """
    Ada (egg): nothing found

    Ben (walnut): 1 unsafe dish
      Cake (lunch, line 1)
        walnut: "may contain tree nuts"

    Cy (egg): nothing found

    Dev (kiwi, egg): nothing found

    In no family, so searched for only as listed:
      Dev (kiwi)

    Taken as synonyms, so give any separate allergen its own line:
      Ada (walnut)
      Dev (peanut, almond)

    Not on the roster, so not checked: Eve
    Checked 1 dish for 4 students: 1 at risk.

    """
  lists = """
    Dev:
      kiwi, peanut
      egg, almond
    Ada: egg, walnut
    Ben: walnut, almond
    Cy: egg, mayonnaise, quiche
    Eve: egg, walnut
    """
  trip = Trip {
    roster: "Ada\nBen\nCy\nDev\n",
    synonyms: lists,
    families: "nut: peanut, tree nut\ntree nut: walnut, almond\negg: mayonnaise\nmustard: mayonnaise\n",
    lunch: "Cake: may contain tree nuts.\n",
  }

  expect trip.check() == CommandResult { exit_code: 1, stdout: expected }
}

test "a bad families file is refused, even for a family that nobody uses" with scenarios {
  (file, message) = each(
    (
      "peanut, groundnut: satay\nsesame: tahini\nGroundnuts: arachis oil\n",
      "families, line 3: \"Groundnuts\" already names the family on line 1, so join the two",
    ),
    (
      "sesame: tahini\nmilk:\n  butter, whey\n  lactose intolerance\n",
      "families, line 4: \"lactose intolerance\" isn't a food, so list only foods",
    ),
    ("milk: none\n", "families, line 1: \"none\" can't be a family's name or member"),
    ("\n", "families: the file has no families"),
  )
  operands = each("roster synonyms lunch", "--lists roster synonyms")
  trip = Trip { ..sample_trip, roster: "Cy\n" }
  expect trip.run("--families families {operands}") == refusal("families: no such file or folder")
  expect Trip { ..trip, families: file }.run("--families families {operands}") == refusal(message)
}

test "a family or a student that's indented inside another is refused" with scenarios {
  expect check_for_ada("\n  peanut\n  Ben:\n  egg", "Cake: sponge.\n") == refusal(
    "synonyms, line 3: there's a colon out of place here, since a new student begins on an unindented line"
  )

  trip = Trip {
    synonyms: "Ada: tree nut\n",
    families: "nut:\n  peanut\n  tree nut:\n    walnut, almond\n",
    lunch: "Cake: with walnuts.\n",
  }

  operands = each("roster synonyms lunch", "--lists roster synonyms")
  expect trip.run("--families families {operands}") == refusal(
    "families, line 3: there's a colon out of place here, since a new family begins on an unindented line"
  )
}

test "a second families file is refused, and not passed over" with scenarios {
  trip = Trip { ..sample_trip, families: nut_families }
  expect trip.run("--families families --families families roster synonyms lunch")
    == refusal("--families was given twice (see --help)")
}

test "a notice makes every dish unsafe, and isn't counted as one" with scenarios {
  expected = """
    Ada (peanut): 2 unsafe dishes
      Soup (lunch, line 2)
        peanut: "prepared in a kitchen that handles peanuts" (all dishes, line 1)
      Roll (lunch, line 3)
        peanut: "prepared in a kitchen that handles peanuts" (all dishes, line 1)

    Ben: no allergies

    Dev (egg): nothing found

    Checked 2 dishes for 3 students: 1 at risk.

    """
  lunch = """
    All dishes: prepared in a kitchen that handles peanuts.
    Soup: leek and potato.
    Roll: white bread.
    """
  trip = Trip { roster: "Ada\nBen\nDev\n", synonyms: "Ada: peanut\nBen: none\nDev: egg\n", lunch }
  expect trip.check() == CommandResult { exit_code: 1, stdout: expected }
}

test "a notice may be below the dishes, and is cited by its first line" with scenarios {
  expected = """
    Cy (sesame): 2 unsafe dishes
      Wrap (lunch, line 1)
        sesame: "tahini"
        sesame: "May contain sesame" (all dishes, line 4)
      Apple (lunch, line 2)
        sesame: "May contain sesame" (all dishes, line 4)

    Checked 2 dishes for 1 student: 1 at risk.

    """
  lunch = """
    Wrap: falafel and tahini.
    Apple: one each.

    *ALL DISHES*: packed by hand.
      May contain sesame.
    """
  trip = Trip { roster: "Cy\n", synonyms: "Cy: sesame, tahini\n", lunch }
  expect trip.check() == CommandResult { exit_code: 1, stdout: expected }
}

test "a notice counts only on its own menu" with scenarios {
  expected = """
    Ada (peanut): 1 unsafe dish
      Chips (lunch, line 1)
        peanut: "arachis oil" (all dishes, line 2)

    Checked 3 dishes for 1 student: 1 at risk.

    """
  trip = Trip {
    synonyms: "Ada: peanut, arachis oil\n",
    breakfast: "Toast: with jam.\n",
    lunch: "Chips: thick cut.\nAll dishes: fried in arachis oil.\n",
    tea: "Scone: with jam.\n",
  }

  expect trip.check() == CommandResult { exit_code: 1, stdout: expected }
}

test "the phrases from notices follow a dish's own, notice by notice" with scenarios {
  expected = """
    Eve (egg, milk, celery): 2 unsafe dishes
      Quiche (lunch, line 2)
        egg: "egg"
        celery: "may contain celery" (all dishes, line 1)
        milk: "butter" (all dishes, line 3)
      Peas (lunch, line 4)
        celery: "may contain celery" (all dishes, line 1)
        milk: "butter" (all dishes, line 3)

    Checked 2 dishes for 1 student: 1 at risk.

    """
  lunch = """
    All dishes: may contain celery.
    Quiche: egg and cress.
    all dishes: cooked in butter.
    Peas: with mint.
    """
  trip = Trip { roster: "Eve\n", synonyms: "Eve:\n  egg\n  milk, butter\n  celery\n", lunch }
  expect trip.check() == CommandResult { exit_code: 1, stdout: expected }
}

test "a cleared dish is listed with each notice on its menu" with scenarios {
  expected = """
    Ada (nut): nothing found

    Dev (egg): nothing found

    Cleared only by a free-of phrase, so read these yourself:
      Soup (lunch, line 2)
        "Soup: leek and potato."
        "All dishes: nut-free."
        "All dishes: served at noon. Bring a spoon."
        for Ada (nut)
      Flapjack (lunch, line 3)
        "Flapjack: oats. Egg-free."
        "All dishes: nut-free."
        "All dishes: served at noon. Bring a spoon."
        for Ada (nut)
        for Dev (egg)

    Checked 2 dishes for 2 students: 0 at risk.

    """
  lunch = """
    All dishes: nut-free.
    Soup: leek and potato.
    Flapjack: oats. Egg-free.
    All dishes: served at noon.
      Bring a spoon.
    """
  trip = Trip { roster: "Ada\nDev\n", synonyms: "Ada: nut\nDev: egg\n", lunch }
  expect trip.check() == CommandResult { exit_code: 0, stdout: expected }
}

test "a notice is searched for what the families bring in" with scenarios {
  expected = """
    Cy (walnut): 2 unsafe dishes
      Platter (lunch, line 1)
        walnut: "may contain nuts" (all dishes, line 3)
      Soup (lunch, line 2)
        walnut: "may contain nuts" (all dishes, line 3)

    Dev (egg): 1 unsafe dish
      Platter (lunch, line 1)
        egg: "mayonnaise"

    Checked 2 dishes for 2 students: 2 at risk.

    """
  lunch = """
    Platter: with mayonnaise.
    Soup: leek and potato.
    All dishes: may contain nuts.
    """
  trip = Trip {
    roster: "Cy\nDev\n",
    synonyms: "Cy: walnut\nDev: egg\n",
    families: "nut: walnut, almond\negg: mayonnaise\n",
    lunch,
  }

  expect trip.check() == CommandResult { exit_code: 1, stdout: expected }
}

test "a notice's disclaimer is cited beside the free-of phrases that it takes back" with scenarios {
  expected = """
    Ada (nut, egg, milk): 2 unsafe dishes
      Bar (lunch, line 1)
        nut: "Nut-free"
        nut: "Free of nuts"
        milk: "milk"
        nut: "cannot guarantee" (all dishes, line 2)
        egg: "May contain egg" (all dishes, line 3)
      Cake (lunch, line 4)
        nut: "nuts"
        egg: "May contain egg" (all dishes, line 3)

    Checked 2 dishes for 1 student: 1 at risk.

    """
  lunch = """
    Bar: Nut-free, with milk. Free of nuts.
    All dishes: we cannot guarantee any label.
    All dishes: No guarantees. May contain egg.
    Cake: with nuts.
    """
  expect check_for_ada("nut\n  egg\n  milk", lunch)
    == CommandResult { exit_code: 1, stdout: expected }
}

test "a dish's disclaimer is cited before the notice that it takes back" with scenarios {
  expected = """
    Ada (nut): 1 unsafe dish
      Bar (lunch, line 2)
        nut: "May contain traces"
        nut: "nut-free" (all dishes, line 1)

    Cleared only by a free-of phrase, so read these yourself:
      Rice (lunch, line 3)
        "Rice: plain."
        "All dishes: nut-free."
        for Ada (nut)

    Checked 2 dishes for 1 student: 1 at risk.

    """
  expect check_for_ada("nut", "All dishes: nut-free.\nBar: May contain traces.\nRice: plain.\n")
    == CommandResult { exit_code: 1, stdout: expected }
}

test "a menu with only notices is refused, even beside one with dishes" with scenarios {
  expect Trip { ..sample_trip, tea: "All dishes: may contain peanuts.\n" }.check()
    == refusal("tea: the menu has no dishes")
}

test "a line about all the dishes is refused if it isn't part of a notice" with scenarios {
  (lunch, line) = each(
    ("Cake: sponge.\nAll dishes may contain: peanuts.\n", 2),
    ("Soup: leek.\nAll dishes may contain peanuts.\n", 2),
    ("Soup: leek.\nCake: sponge.\n  *ALL OUR DISHES may contain peanuts.\n", 3),
    ("All dishes platter: with mayonnaise.\nSoup: leek and potato.\nAll dishes: nuts.\n", 1),
  )
  expect check_for_ada("peanut", lunch) == refusal(
    "lunch, line {line}: begin an unindented line with \"All dishes:\" if this is about the whole menu, and otherwise reword it"
  )
}

test "a notice may speak of all the dishes, and so may a dish after its first words"
    with scenarios {
  expected = """
    Cy (walnut): 1 unsafe dish
      All day breakfast (lunch, line 1)
        walnut: "may contain nuts" (all dishes, line 2)

    Checked 1 dish for 1 student: 1 at risk.

    """
  lunch = """
    All day breakfast: served, like all dishes, with toast.
    All dishes: cooked here.
      All our dishes may contain nuts.
    """
  trip = Trip { roster: "Cy\n", synonyms: "Cy: walnut\n", families: "nut: walnut, almond\n", lunch }
  expect trip.check() == CommandResult { exit_code: 1, stdout: expected }
}

table Wording | text: Str {
  free        | " free"
  hyphen_free | "-free"
  free_of     | " free of"
  free_from   | " free from"
  nuts        | " nuts"
  may_contain | " may contain"
  negation    | " not"
  stop        | "."
  new_line    | "\n  with"
  cross       | ": ✗"
}

test "whatever surrounds a synonym, its dish is in the report once" (
  before: List<Wording>,
  after: List<Wording>,
) with scenarios {
  (start, end) = (before.map(part => part.text).join(""), after.map(part => part.text).join(""))
  run = check_for_ada("nut", "Bar:{start} nut{end}")
  expect run.stdout.count("  Bar (lunch, line 1)\n") == 1
  expect run.stdout.contains("    for Ada (nut)\n") == (run.exit_code == 0)
}

// A model of a whole run, from the three kinds of file to the report and the exit code.

table Food | name_on_list: Str | list: Str                | on_menu: Str {
  peanut   | "peanut"          | "peanut, arachis oil"    | "Arachis Oil"
  walnut   | "tree nut"        | "tree nut, pecan,walnut" | "walnuts"
  egg      | "Eggs"            | "Eggs"                   | "egg"
}

type Label = plain | may_contain | free_of
type Few<T> = List<T> where it.size <= 3

data ModelEntry {
  is_at_tea: Bool,
  is_notice: Bool,
  ends_in_disclaimer: Bool,
  sentences: Few<(Label, Food)>,
}

// A dish or a notice, as it stands in its menu.
data Written { entry: ModelEntry, name: Text, line: Int, lines: List<Text> }

fn sentence(label: Label, food: Food) -> Text {
  match label {
    :plain => food.on_menu
    :may_contain => "May contain: milk, {food.on_menu}"
    :free_of => "{food.on_menu}-free"
  }
}

// Each menu starts with a plain dish, and each sentence has a line of its own.
fn lay_out(entries: [ModelEntry]) -> List<Written> {
  water = ModelEntry {
    is_at_tea: false,
    is_notice: false,
    ends_in_disclaimer: false,
    sentences: [],
  }

  var menu = List<Written>(), line = 2
  menu.push(Written { entry: water, name: "Water", line: 1, lines: ["Water:"] })
  for at, entry in entries {
    name = if entry.is_notice { "All dishes" } else { "Dish {at}" }
    var lines =
      ["{name}: stew."] + entry.sentences.map(((label, food)) => "{sentence(label, food)}.")
    if entry.ends_in_disclaimer { lines.push("No guarantees") }
    menu.push(Written { entry, name, line, lines })
    line += lines.size
  }

  menu
}

fn menu_file(menu: [Written]) -> Text {
  menu.map(written => "{written.lines.join("\n  ")}\n").join("")
}

// Returns the dish, and then its menu's notices.
fn texts_for(dish: Written, menu: [Written]) -> List<Written> {
  [dish] + menu.filter(written => written.entry.is_notice)
}

fn Written.foods(self) -> List<Food> {
  var foods = List<Food>()
  for (_, food) in @entry.sentences { foods.push_unique(food) }
  foods
}

fn Written.phrases_for(self, food: Food, is_disclaimed: Bool) -> List<Text> {
  var phrases = List<Text>()
  for at, (label, named) in @entry.sentences {
    if named != food { continue }
    if label is :free_of and @entry.ends_in_disclaimer {
      return phrases + [@lines[at + 1..].join(" ")]
    }

    if label != :free_of or is_disclaimed { phrases.push(sentence(label, food)) }
  }

  phrases
}

fn Written.citation(self, food: Food, phrase: Str) -> Text {
  source = if @entry.is_notice { " (all dishes, line {@line})" } else { "" }
  "    {food.name_on_list}: \"{phrase}\"{source}\n"
}

// Returns what the report cites under a dish for a student, which is nothing if it's safe.
fn citations(texts: [Written], allergies: [Food]) -> Text {
  disclaiming = texts.find_where(text => text.entry.ends_in_disclaimer)
  var taken_back = List<Food>(), cited = ""
  for text in texts.filter(text => not text.entry.ends_in_disclaimer) {
    for food in text.foods() {
      if allergies.has(food) and text.entry.sentences.has((:free_of, food)) {
        taken_back.push_unique(food)
      }
    }
  }

  for at, text in texts {
    for food in text.foods().filter(food => allergies.has(food)) {
      for phrase in text.phrases_for(food, disclaiming is not none) {
        cited.add(text.citation(food, phrase))
      }
    }

    if disclaiming == at {
      for food in taken_back { cited.add(text.citation(food, "No guarantees")) }
    }
  }

  cited
}

// Returns what the report says of each dish that's unsafe for a student.
fn unsafe_dishes(menu_name: Str, menu: [Written], allergies: [Food]) -> List<Text> {
  var entries = List<Text>()
  for dish in menu.filter(written => not written.entry.is_notice) {
    cited = citations(texts_for(dish, menu), allergies)
    if not cited.is_empty() {
      entries.push("  {dish.name} ({menu_name}, line {dish.line})\n{cited}")
    }
  }

  entries
}

// Returns what the report says of each dish that only a label cleared.
fn cleared_dishes(menu_name: Str, menu: [Written], going: [List<Food>]) -> Text {
  var entries = ""
  for dish in menu.filter(written => not written.entry.is_notice) {
    texts = texts_for(dish, menu)
    if texts.any(text => text.entry.ends_in_disclaimer) { continue }
    sentences = texts.flat_map(text => text.entry.sentences)
    var cleared_for = ""
    for student, allergies in going {
      labels = sentences.filter(((_, food)) => allergies.has(food)).map(((label, _)) => label)
      if labels.is_empty() or labels.any(label => label != :free_of) { continue }
      mentioned = allergies.filter(food => sentences.has((:free_of, food)))
      names = mentioned.map(food => food.name_on_list).join(", ")
      cleared_for.add("    for Student {student} ({names})\n")
    }

    if not cleared_for.is_empty() {
      entries.add("  {dish.name} ({menu_name}, line {dish.line})\n")
      for text in texts { entries.add("    \"{text.lines.join(" ")}\"\n") }
      entries.add(cleared_for)
    }
  }

  entries
}

test "a whole run prints what a model of it prints" (
  first: Few<Food>,
  others: Few<Few<Food>>,
  drawn_entries: List<ModelEntry>,
) with scenarios {
  set_time_limit(120s)

  // Few long menus would otherwise be without a notice, or without a disclaimer.
  (has_notices, has_disclaimers) = (each(false, true), each(false, true))
  all = drawn_entries.map(entry => ModelEntry {
    ..entry,
    is_notice: entry.is_notice and has_notices,
    ends_in_disclaimer: entry.ends_in_disclaimer and has_disclaimers,
  })

  lunch = lay_out(all.filter(entry => not entry.is_at_tea))
  tea = lay_out(all.filter(entry => entry.is_at_tea))
  everyone = ([first] + others).map(drawn => Food.all.filter(food => drawn.has(food)))
  var roster = "", lists = "", expected = "", at_risk = 0
  for at, allergies in everyone {
    roster.add("student {at}\n")
    list = if allergies.is_empty() {
      " none"
    } else {
      allergies.map(food => "\n  {food.list}").join("")
    }

    lists = "Student {at}:{list}\n{lists}"  // The lists are in the opposite order to the roster.

    entries = unsafe_dishes("lunch", lunch, allergies) + unsafe_dishes("tea", tea, allergies)
    names = allergies.map(food => food.name_on_list).join(", ")
    heading = match entries.size {
      0 if allergies.is_empty() => ": no allergies"
      0 => " ({names}): nothing found"
      1 => " ({names}): 1 unsafe dish"
      else => " ({names}): {entries.size} unsafe dishes"
    }

    expected.add("Student {at}{heading}\n{entries.join("")}\n")
    if not entries.is_empty() { at_risk += 1 }
  }

  cleared = cleared_dishes("lunch", lunch, everyone) + cleared_dishes("tea", tea, everyone)
  if not cleared.is_empty() {
    expected.add("Cleared only by a free-of phrase, so read these yourself:\n{cleared}\n")
  }

  going = (others.size + 1).with_noun("student")
  dish_count = all.count(entry => not entry.is_notice) + 2
  expected.add("Checked {dish_count} dishes for {going}: {at_risk} at risk.\n")
  trip = Trip { roster, synonyms: lists, lunch: menu_file(lunch), tea: menu_file(tea) }
  expect trip.check()
    == CommandResult { exit_code: if at_risk > 0 { 1 } else { 0 }, stdout: expected }
}

// A model of the families, from the ticket's words. It asks the search which names are the same.

table Name   | text: Str {
  nut        | "nut"
  nuts       | "Nuts"
  capitals   | "NUT"
  tree_nut   | "tree-nut"
  walnut     | "walnut"
  milk       | "milk"
  whey       | "whey"
  goat       | "goat’s milk"
  goats      | "goats milk"
  one_goat   | "goat milk"
  apostrophe | "za'atar"
  joined     | "zaatar"
  spaced     | "za atar"
}

type Names = List<Name> where 1 <= it.size <= 3
data ModelFamily { names: Names, members: Names }
type ModelFamilies = List<ModelFamily> where 1 <= it.size <= 6
type Pairs = Set<(Text, Text)>

fn commas(names: [Name]) -> Text { names.map(name => name.text).join(", ") }

fn overlap(same: Pairs, these: [Name], those: [Name]) -> Bool {
  these.any(a => those.any(b => same.has((a.text, b.text))))
}

// Leaves out the names that an earlier family has, which families.tests shows to be refused.
fn with_own_names(same: Pairs, drawn: [ModelFamily]) -> List<ModelFamily> {
  var kept = List<ModelFamily>()
  for family in drawn {
    names =
      family.names.filter(name => not kept.any(earlier => overlap(same, earlier.names, [name])))
    if not names.is_empty() { kept.push(ModelFamily { names, members: family.members }) }
  }

  kept
}

// Returns the families that these synonyms bring in whole.
fn brought_whole(same: Pairs, all: [ModelFamily], line: [Name]) -> List<ModelFamily> {
  var whole = List<ModelFamily>()
  for _ in all {
    bringing = line + whole.flat_map(family => family.members)
    whole = all.filter(family => overlap(same, family.names, bringing))
  }

  whole
}

fn brought_in(same: Pairs, all: [ModelFamily], line: [Name]) -> List<Name> {
  var brought = List<Name>()
  for family in all {
    its_own = brought_whole(same, all, family.names).flat_map(inner => inner.names + inner.members)
    if brought_whole(same, all, line).has(family) {
      brought.extend(family.names + family.members)
    } else if overlap(same, its_own, [line[0]]) {
      brought.extend(family.names)
    }
  }

  brought
}

fn once_each(line: [Name]) -> List<Name> {
  var kept = List<Name>()
  for name in line {
    if not kept.any(earlier => earlier.text.equals_no_case_ascii(name.text)) { kept.push(name) }
  }

  kept
}

fn lists_file(going: [Few<Names>], write_line: fn([Name]) -> Text) -> Text {
  var file = ""
  for at, lines in going {
    file.add("Student {at}:{if lines.is_empty() { " none" } else { "" }}\n")
    for line in lines { file.add("  {write_line(line)}\n") }
  }

  file
}

fn no_family_section(same: Pairs, all: [ModelFamily], going: [Few<Names>]) -> Text {
  var entries = ""
  for at, lines in going {
    names = lines.filter(line => brought_in(same, all, line).is_empty()).map(line => line[0])
    if not names.is_empty() { entries.add("  Student {at} ({commas(names)})\n") }
  }

  if entries.is_empty() { "" } else { "In no family, so searched for only as listed:\n{entries}\n" }
}

fn may_be_separate(same: Pairs, all: [ModelFamily], line: [Name], later: Name) -> Bool {
  full = line + brought_in(same, all, line)
  not overlap(same, brought_in(same, all, [line[0]]), [later])
    and brought_in(same, all, [later]).any(name => not overlap(same, full, [name]))
}

fn taken_as_synonyms_section(same: Pairs, all: [ModelFamily], going: [Few<Names>]) -> Text {
  var entries = ""
  for at, lines in going {
    names =
      lines.flat_map(line => line[1..].filter(later => may_be_separate(same, all, line, later)))
    if not names.is_empty() { entries.add("  Student {at} ({commas(names)})\n") }
  }

  if entries.is_empty() { return "" }
  "Taken as synonyms, so give any separate allergen its own line:\n{entries}\n"
}

test "the families, the model's lists and the printed lists all give the same report" (
  drawn: ModelFamilies,
  first: Few<Names>,
  others: Few<Few<Names>>,
) with scenarios {
  set_time_limit(120s)
  same = same_pairs(Name.all.map(name => Text(name.text)))
  all = with_own_names(same, drawn)
  going = [first] + others
  lunch = Name.all.map(name => """
    Plain: {name.text}.
    Labeled: {name.text}-free.
    Both: free of whey. May contain {name.text}.

    """)
  trip = Trip {
    roster: List.filled_by(going.size, at => "Student {at}\n").join(""),
    synonyms: lists_file(going, line => commas(line)),
    families: all.map(family => "{commas(family.names)}: {commas(family.members)}\n").join(""),
    lunch: lunch.join(""),
  }

  printed = lists_file(going, line => commas(once_each(line + brought_in(same, all, line))))
  expect trip.print_lists() == CommandResult { exit_code: 0, stdout: printed }

  typed_out = lists_file(going, line => commas(line + brought_in(same, all, line)))
  typed = Trip { ..trip, synonyms: typed_out, families: none }.check()
  expect typed.exit_code != 2
  expect Trip { ..trip, synonyms: printed, families: none }.check() == typed

  sections = no_family_section(same, all, going) + taken_as_synonyms_section(same, all, going)
  stdout = typed.stdout.replace("Checked ", "{sections}Checked ")
  expect trip.check() == CommandResult { ..typed, stdout }
}
