// Runs the real main on a simulated machine, here for the command line and the exit codes. Each
// feature's examples use the same `Trip`, and are in the tests of that feature's module.
import server/scenarios { CommandResult, run_command, start_command, write_file }
import ./helpers { nut_families }

// The files on the machine. Each has its field's name, and one that's none isn't there.
pub data Trip {
  roster: Text = "Ada\n",
  synonyms: Text,
  families: Text? = none,
  breakfast: Text? = none,
  lunch: Text? = none,
  tea: Text? = none,
}

// Checks all of the trip's menus, with its families if it has any.
pub fn Trip.check(self) -> CommandResult {
  menus = @menus().map(((name, _)) => name).join(" ")
  @run("{@families_option()}roster synonyms {menus}")
}

pub fn Trip.print_lists(self) -> CommandResult {
  @run("--lists {@families_option()}roster synonyms")
}

pub fn Trip.run(self, arguments: Str) -> CommandResult {
  var outcome: CommandResult? = none
  @on_machine(() => { outcome = run_command(arguments) })
  outcome else panic("the scene has run")
}

fn Trip.on_machine(self, scene: fn()) {
  scenarios.run(main, autostart: false, () => {
    write_file("roster", @roster)
    write_file("synonyms", @synonyms)
    if @families is some(file) { write_file("families", file) }
    for (name, file) in @menus() { write_file(name, file) }
    scene()
  })
}

fn Trip.menus(self) -> List<(Text, Text)> {
  var menus = List<(Text, Text)>()
  if @breakfast is some(file) { menus.push(("breakfast", file)) }
  if @lunch is some(file) { menus.push(("lunch", file)) }
  if @tea is some(file) { menus.push(("tea", file)) }
  menus
}

fn Trip.families_option(self) -> Str {
  if @families is none { "" } else { "--families families " }
}

// Checks one menu for Ada, who is the only student.
pub fn check_for_ada(list: Str, lunch: Str) -> CommandResult {
  Trip { synonyms: "Ada: {list}\n", lunch }.check()
}

pub fn refusal(message: Str) -> CommandResult {
  CommandResult { exit_code: 2, stderr: "allergen-check: {message}\n" }
}

// For the tests that need only some good files.
pub const sample_trip = Trip {
  roster: "Ada\nBen\nCy\n",
  synonyms: "Ada:\n  peanut, arachis oil\n  egg\nBen: none\nCy: sesame\nDi: milk\n",
  lunch: "Apple:\nNoodles: egg, fried in Arachis\n  Oil\n",
}

test "a trip with nothing unsafe exits with 0" with scenarios {
  run = Trip { ..sample_trip, lunch: "Apple: red\n" }.check()
  expect run.exit_code == 0
  expect run.stdout.ends_with("Checked 1 dish for 3 students: 0 at risk.\n")
}

test "bad input prints no report" with scenarios {
  expect Trip { ..sample_trip, roster: "Ada\nEve\nFay\n" }.check()
    == refusal("synonyms has no list for: Eve; Fay")
  expect sample_trip.run("roster synonyms lunch x") == refusal("x: no such file or folder")
  expect Trip { ..sample_trip, lunch: "" }.check() == refusal("lunch: the menu has no dishes")
  expect Trip { ..sample_trip, tea: "Satay: chicken in\npeanut sauce" }.check() == refusal(
    "tea, line 2: begin a dish with a name and a colon, or indent this line to continue the dish above"
  )
  expect sample_trip.run("roster synonyms").exit_code == 2
}

test "of several mistakes, the earliest file's is reported, and a missing list last"
    with scenarios {
  var trip = Trip {
    roster: "",
    synonyms: "Ada: TBC\n",
    families: "",
    lunch: "Soup: leek.\nwith peanuts\n",
    tea: "",
  }

  expect_both_refuse(trip, "roster: the roster has no students")
  trip.roster = "Ada\nEve\nFay\n"
  expect_both_refuse(trip, "synonyms, line 1: \"TBC\" isn't a food, so list only foods")
  trip.synonyms = "Ada: peanut\n"
  expect_both_refuse(trip, "families: the file has no families")
  trip.families = each(some(Text(nut_families)), none)
  expect trip.check() == refusal(
    "lunch, line 2: begin a dish with a name and a colon, or indent this line to continue the dish above"
  )
  trip.lunch = "Soup: leek.\n"
  expect trip.check() == refusal("tea: the menu has no dishes")
  trip.tea = none
  expect_both_refuse(trip, "synonyms has no list for: Eve; Fay")
}

fn expect_both_refuse(trip: Trip, message: Str) {
  expect trip.check() == refusal(message)
  expect trip.print_lists() == refusal(message)
}

test "a report that can't be written exits with 3" with scenarios {
  Trip { ..sample_trip, lunch: each("Apple: red\n", "Bun: egg-free\n") }.on_machine(() => {
    process = start_command("roster synonyms lunch")
    process.close_output()
    expect process.wait_for_exit(1m) == 3
  })
}

test "--lists refuses a menu or a missing list, and a check still needs a menu" with scenarios {
  trip = Trip { ..sample_trip, families: nut_families }
  expect trip.run("--lists {each("", "--families families ")}roster synonyms lunch")
    == refusal("--lists checks no menu, so leave out one or the other (see --help)")
  expect Trip { ..sample_trip, roster: "Ada\nEve\n" }.print_lists()
    == refusal("synonyms has no list for: Eve")
  expect trip.run("roster synonyms") == refusal("MENU: name at least one menu (see --help)")
}

test "lists that can't be written exit with 3" with scenarios {
  sample_trip.on_machine(() => {
    process = start_command("--lists roster synonyms")
    process.close_output()
    expect process.wait_for_exit(1m) == 3
  })
}

test "a second families file is refused, and not passed over" with scenarios {
  trip = Trip { ..sample_trip, families: nut_families }
  expect trip.run("--families families --families families roster synonyms lunch")
    == refusal("--families was given twice (see --help)")
}
