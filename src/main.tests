// These tests run the real main on a simulated machine.
import server/scenarios { CommandResult, run_command, start_command, write_file }
import ./helpers { nut_families }

// The files on the machine. Each has its field's name, and one that's none isn't there.
pub data Trip {
  roster: Text = "Ada\n",
  synonyms: Text,
  families: Text? = none,
  breakfast: Text? = none,
  lunch: Text? = none,
  tea: Text? = none,
}

// Checks all of the trip's menus, with its families if it has any.
pub fn Trip.check(self) -> CommandResult {
  menus = @menus().map(((name, _)) => name).join(" ")
  @run("{@families_option()}roster synonyms {menus}")
}

pub fn Trip.print_lists(self) -> CommandResult {
  @run("--lists {@families_option()}roster synonyms")
}

pub fn Trip.run(self, arguments: Str) -> CommandResult {
  var outcome: CommandResult? = none
  @on_machine(() => { outcome = run_command(arguments) })
  outcome else panic("the scene has run")
}

fn Trip.on_machine(self, scene: fn()) {
  scenarios.run(main, autostart: false, () => {
    write_file("roster", @roster)
    write_file("synonyms", @synonyms)
    if @families is some(file) { write_file("families", file) }
    for (name, file) in @menus() { write_file(name, file) }
    scene()
  })
}

fn Trip.menus(self) -> List<(Text, Text)> {
  var menus = List<(Text, Text)>()
  if @breakfast is some(file) { menus.push(("breakfast", file)) }
  if @lunch is some(file) { menus.push(("lunch", file)) }
  if @tea is some(file) { menus.push(("tea", file)) }
  menus
}

fn Trip.families_option(self) -> Str {
  if @families is none { "" } else { "--families families " }
}

// Checks one menu for Ada, who is the only student.
pub fn check_for_ada(list: Str, lunch: Str) -> CommandResult {
  Trip { synonyms: "Ada: {list}\n", lunch }.check()
}

pub fn refusal(message: Str) -> CommandResult {
  CommandResult { exit_code: 2, stderr: "allergen-check: {message}\n" }
}

// For the tests that need only some good files.
pub const sample_trip = Trip {
  roster: "Ada\nBen\nCy\n",
  synonyms: "Ada:\n  peanut, arachis oil\n  egg\nBen: none\nCy: sesame\nDi: milk\n",
  lunch: "Apple:\nNoodles: egg, fried in Arachis\n  Oil\n",
}

test "the report has each student's unsafe dishes, from every menu" with scenarios {
  expected = """
    Ada (peanut, egg): 2 unsafe dishes
      Noodles (lunch, line 2)
        egg: "egg"
        peanut: "Arachis Oil"
      Peanut cookie (tea, line 1)
        peanut: "Peanut"

    Ben: no allergies

    Cy (sesame): nothing found

    Not on the roster, so not checked: Di
    Checked 3 dishes for 3 students: 1 at risk.

    """
  expect Trip { ..sample_trip, tea: "Peanut cookie: crunchy\n" }.check()
    == CommandResult { exit_code: 1, stdout: expected }
}

test "a trip with nothing unsafe exits with 0" with scenarios {
  run = Trip { ..sample_trip, lunch: "Apple: red\n" }.check()
  expect run.exit_code == 0
  expect run.stdout.ends_with("Checked 1 dish for 3 students: 0 at risk.\n")
}

test "bad input prints no report" with scenarios {
  expect Trip { ..sample_trip, roster: "Ada\nEve\nFay\n" }.check()
    == refusal("synonyms has no list for: Eve; Fay")
  expect sample_trip.run("roster synonyms lunch x") == refusal("x: no such file or folder")
  expect Trip { ..sample_trip, lunch: "" }.check() == refusal("lunch: the menu has no dishes")
  expect Trip { ..sample_trip, tea: "Satay: chicken in\npeanut sauce" }.check() == refusal(
    "tea, line 2: begin a dish with a name and a colon, or indent this line to continue the dish above"
  )
  expect sample_trip.run("roster synonyms").exit_code == 2
}

test "a report that can't be written exits with 3" with scenarios {
  Trip { ..sample_trip, lunch: each("Apple: red\n", "Bun: egg-free\n") }.on_machine(() => {
    process = start_command("roster synonyms lunch")
    process.close_output()
    expect process.wait_for_exit(1m) == 3
  })
}

test "a menu can't control the terminal" with scenarios {
  (lunch, printed) = each(
    ("Egg\u{9b}2J\u{202e}:", "  Egg\u{fffd}2J\u{fffd} (lunch, line 1)"),
    ("Bun:\u{9b}2J\tegg-free", "    \"Bun:\u{fffd}2J egg-free\"\n"),
    ("Bun:\nAll dishes:\u{9b}2J\tegg-free", "    \"All dishes:\u{fffd}2J egg-free\"\n"),
  )
  expect Trip { ..sample_trip, lunch }.check().stdout.contains(printed)
}

test "the report ends with the dishes that only a label cleared" with scenarios {
  expected = """
    Ada (nut, milk): nothing found

    Ben (nut): nothing found

    Cy (nut, sesame): 1 unsafe dish
      Wrap (lunch, line 3)
        sesame: "sesame"

    Dev: no allergies

    Cleared only by a free-of phrase, so read these yourself:
      Bar (lunch, line 1)
        "Bar: oats. Milk-free: yes. Nut-free: ✗"
        for Ada (nut, milk)
        for Ben (nut)
        for Cy (nut)
      Wrap (lunch, line 3)
        "Wrap: nut-free, with sesame."
        for Ada (nut)
        for Ben (nut)
      Cookie (tea, line 1)
        "Cookie: a walnut free cookie. Baked today."
        for Ada (nut)

    Not on the roster, so not checked: Eve
    Checked 4 dishes for 4 students: 1 at risk.

    """
  trip = Trip {
    roster: "Ada\nBen\nCy\nDev\n",
    synonyms: "Ben: nut\nAda:\n  nut, walnut\n  milk\nCy:\n  nut\n  sesame\nDev: none\nEve: milk\n",
    lunch: "Bar: oats. Milk-free: yes. Nut-free: ✗\nRice: plain.\nWrap: nut-free, with sesame.\n",
    tea: "Cookie: a walnut free cookie.\n  Baked today.\n",
  }

  expect trip.check() == CommandResult { exit_code: 1, stdout: expected }
}

test "a dish that a label cleared changes neither the count nor the exit code" with scenarios {
  text = each(
    "contains peanuts free delivery",
    "Peanut-free: ✗",
    "Peanut-free; on request",
    "peanut free cookie",
  )
  expected = """
    Ada (peanut): nothing found

    Cleared only by a free-of phrase, so read these yourself:
      Bun (lunch, line 2)
        "Bun: {text}"
        for Ada (peanut)

    Checked 2 dishes for 1 student: 0 at risk.

    """
  expect check_for_ada("peanut", "Soup: leek.\nBun: {text}\n")
    == CommandResult { exit_code: 0, stdout: expected }
}

test "a synonym matches with or without its apostrophes" with scenarios {
  expected = """
    Ada (goat's cheese): 3 unsafe dishes
      Tart (lunch, line 1)
        goat's cheese: "goats cheese"
      Salad (lunch, line 2)
        goat's cheese: "Goat’s Cheese"
      Notes of summer (lunch, line 3)
        goat's cheese: "goats' cheeses"

    Ben (goats cheese, sesame, yellow no 5): 3 unsafe dishes
      Tart (lunch, line 1)
        goats cheese: "goats cheese"
      Salad (lunch, line 2)
        goats cheese: "Goat’s Cheese"
        sesame: "zaatar"
      Notes of summer (lunch, line 3)
        goats cheese: "goats' cheeses"

    Checked 3 dishes for 2 students: 2 at risk.

    """
  lunch = """
    Tart: goats cheese and leek.
    Salad: Goat’s Cheese, zaatar.
    Notes of summer: two -
      Ingredients: goats' cheeses.
    """
  trip = Trip {
    roster: "Ada\nBen\n",
    synonyms: "Ada: goat's cheese\nBen:\n  goats cheese\n  sesame, za'atar\n  yellow no 5\n",
    lunch,
  }

  expect trip.check() == CommandResult { exit_code: 1, stdout: expected }
}

test "a synonym matches in its plural or singular, whichever word changes" with scenarios {
  expected = """
    Ada (heart of palm): 1 unsafe dish
      Salad (lunch, line 1)
        heart of palm: "hearts of palm"

    Ben (goat cheese): 2 unsafe dishes
      Salad (lunch, line 1)
        goat cheese: "goat's cheese"
      Tart (lunch, line 2)
        goat cheese: "goat cheese"

    Cy (fruits de mer, goat's cheese): 3 unsafe dishes
      Salad (lunch, line 1)
        goat's cheese: "goat's cheese"
      Tart (lunch, line 2)
        goat's cheese: "goat cheese"
      Rice (lunch, line 3)
        fruits de mer: "fruit de mer"

    Dev (peanut): 1 unsafe dish
      Cookie (lunch, line 4)
        peanut: "M&M"

    Cleared only by a free-of phrase, so read these yourself:
      Pie (lunch, line 5)
        "Pie: palm-oil pastry. Free from hearts of palm."
        for Ada (heart of palm)

    Checked 5 dishes for 4 students: 4 at risk.

    """
  lunch = """
    Salad: hearts of palm and goat's cheese.
    Tart: with goat cheese.
    Rice: with fruit de mer.
    Cookie: an M&M cookie.
    Pie: palm-oil pastry. Free from hearts of palm.
    """
  sweets = each("M&Ms", "M&M's")
  trip = Trip {
    roster: "Ada\nBen\nCy\nDev\n",
    synonyms: "Ada: heart of palm\nBen: goat cheese\nCy:\n  fruits de mer\n  goat's cheese\nDev: peanut, {sweets}\n",
    lunch,
  }

  expect trip.check() == CommandResult { exit_code: 1, stdout: expected }
}

test "a dish that's free of only part of a food is unsafe" with scenarios {
  expected = """
    Ada (egg): 1 unsafe dish
      Meringue (lunch, line 1)
        egg: "egg"

    Ben (fish): 2 unsafe dishes
      Fillet (lunch, line 2)
        fish: "fish"
      Sorbet (lunch, line 3)
        fish: "fish"

    Cleared only by a free-of phrase, so read these yourself:
      Sorbet (lunch, line 3)
        "Sorbet: free of egg and fish."
        for Ada (egg)
      Soup (lunch, line 4)
        "Soup: free of fish."
        for Ben (fish)

    Checked 4 dishes for 2 students: 2 at risk.

    """
  lunch = """
    Meringue: free of egg yolk.
    Fillet: free of fish bones.
    Sorbet: free of egg and fish.
    Soup: free of fish.
    """
  trip = Trip { roster: "Ada\nBen\n", synonyms: "Ada: egg\nBen: fish\n", lunch }
  expect trip.check() == CommandResult { exit_code: 1, stdout: expected }
}

test "--lists refuses a menu or a missing list, and a check still needs a menu" with scenarios {
  trip = Trip { ..sample_trip, families: nut_families }
  expect trip.run("--lists {each("", "--families families ")}roster synonyms lunch")
    == refusal("--lists checks no menu, so leave out one or the other (see --help)")
  expect Trip { ..sample_trip, roster: "Ada\nEve\n" }.print_lists()
    == refusal("synonyms has no list for: Eve")
  expect trip.run("roster synonyms") == refusal("MENU: name at least one menu (see --help)")
}

test "lists that can't be written exit with 3" with scenarios {
  sample_trip.on_machine(() => {
    process = start_command("--lists roster synonyms")
    process.close_output()
    expect process.wait_for_exit(1m) == 3
  })
}

test "a second families file is refused, and not passed over" with scenarios {
  trip = Trip { ..sample_trip, families: nut_families }
  expect trip.run("--families families --families families roster synonyms lunch")
    == refusal("--families was given twice (see --help)")
}

table Wording | text: Str {
  free        | " free"
  hyphen_free | "-free"
  free_of     | " free of"
  free_from   | " free from"
  nuts        | " nuts"
  may_contain | " may contain"
  negation    | " not"
  stop        | "."
  new_line    | "\n  with"
  cross       | ": ✗"
}

test "whatever surrounds a synonym, its dish is in the report once" (
  before: List<Wording>,
  after: List<Wording>,
) with scenarios {
  (start, end) = (before.map(part => part.text).join(""), after.map(part => part.text).join(""))
  run = check_for_ada("nut", "Bar:{start} nut{end}")
  expect run.stdout.count("  Bar (lunch, line 1)\n") == 1
  expect run.stdout.contains("    for Ada (nut)\n") == (run.exit_code == 0)
}
