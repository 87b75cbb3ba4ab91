// allergen-check [--families FILE] ROSTER SYNONYMS MENU...
// allergen-check --lists [--families FILE] ROSTER SYNONYMS
import cli
import io
import system
import ./extending
import ./families { Families }
import ./families_file
import ./family_warnings { FamilyWarnings }
import ./full_lists
import ./glossary { TooManyTerms }
import ./layout { Mistake }
import ./menu { Menu }
import ./report
import ./rules
import ./screening
import ./students { MissingLists, Student, SynonymLists }

const program = "allergen-check"

// Lists the dishes that are unsafe for each student on a trip, and the phrases that make them so.
// Exits with 0 if there are none, 1 if there are any, and 2 if the files couldn't be checked.
data Options {
  roster: cli.File,  // the students who are going, one name to a line
  synonyms: cli.File,  // "Student:", then a line like "  peanut, groundnut" per allergen, or "none"
  menus: List<cli.File>,  // "Dish: description", which may continue on indented lines
  families: cli.File?,  // "name, other name: member, member", to add to the lists that have a name
  lists: Bool,  // print what each student would be checked for, and check no menu
}
  where lists or menus.size > 0, "MENU: name at least one menu",
    not lists or menus.is_empty(), "--lists checks no menu, so leave out one or the other"

Options is cli.Cli {
  roster as "ROSTER", synonyms as "SYNONYMS", menus as "MENU", families as "--families FILE"
}

table Outcome   | exit_code: u8 {
  nothing_found | 0
  lists_printed | 0
  unsafe_dishes | 1
  bad_input     | 2
  output_lost   | 3
}

type Failure { outcome: Outcome, message: Text }

fn bad_input(message: Str) -> Failure { Failure { outcome: :bad_input, message } }

fn read_file<T: Owned>(file: cli.File, parse: fn(Str) -> T fails Mistake) -> T {
  text = io.read_text(file.path()) catch e { fail bad_input(e.unquoted()) }
  parse(text) catch mistake {
    place = if mistake.line is some(line) { "{file.text()}, line {line}" } else { "{file.text()}" }
    fail bad_input("{place}: {mistake.message}")
  }
}

// What the files say. `listed` is those on the roster, each with just their own list.
data Inputs {
  roster: List<Text>,
  lists: SynonymLists,
  known: Families?,
  menus: List<Menu>,
  listed: List<Student>,
}

// Only the first mistake is reported, so the order here is one that the nurse sees.
fn read_inputs(options: Options) -> Inputs {
  roster = read_file(options.roster, text => students.read_roster(text))
  lists = read_file(options.synonyms, text => students.read_synonym_lists(text))
  known = read_any_families(options.families)
  menus = options.menus.map(file => read_file(file, text => menu.read_menu(file.text(), text)))
  listed = lists.students_on(roster) catch MissingLists(missing) {
    fail bad_input("{options.synonyms.text()} has no list for: {missing.names.join("; ")}")
  }

  Inputs { roster, lists, known, menus, listed }
}

fn read_any_families(file: cli.File?) -> Families? {
  read_file(try file, text => families_file.read_families(text))
}

// Whether these are the students on the roster, with their own lists and what any families bring
// in.
spec fn are_roster_with_families(going: [Student], options: Options) -> Bool {
  any students.read_roster(_) returned roster {
    any students.SynonymLists.students_on(_, names) returned listed {
      names == roster
        and if options.families is none {
          listed == going
        } else {
          any families_file.read_families(_) returned known {
            rules.are_extended(known.all, listed, going)
          }
        }
    }
  }
}

spec fn a_line_was_refused() -> Bool {
  students.read_roster failed _
    or students.read_synonym_lists failed _
    or families_file.read_families failed _
    or menu.read_menu failed _
}

// Reads every file before it prints, so that a partial report is never taken for a whole one.
fn run(options: Options) -> Outcome {
  // Those who are screened are those on the roster, and the outcome is that of their verdicts.
  claim before screening.screen(going, _) { are_roster_with_families(going, options) }

  // `main` needs this for its own claim.
  claim if a_line_was_refused() {
    fails Failure { outcome: :bad_input, .. } and io.write_stdout never called
  }

  claim if succeeds {
    any screening.screen(_, _) returned screened {
      if (every verdict in screened.verdicts { verdict.unsafe_dishes.is_empty() }) {
        result is :nothing_found
      } else {
        result is :unsafe_dishes
      }
    }
  }

  Inputs { roster, lists, known, menus, listed } = read_inputs(options)
  (going, warnings) = if known is some(given) {
    (extending.extend_lists(given, listed), FamilyWarnings(given, listed))
  } else {
    (listed, FamilyWarnings {})
  }

  screened = screening.screen(going, menus) catch TooManyTerms(_) {
    fail bad_input("{options.synonyms.text()} has too many synonyms to search for")
  }

  report.write(
    screened,
    menus,
    warnings,
    lists.names_not_on(roster),
    part => io.write_stdout(part),
  ) catch e {
    fail Failure { outcome: :output_lost, message: "the report is incomplete: {e.unquoted()}" }
  }

  if screened.verdicts.all(verdict => verdict.unsafe_dishes.is_empty()) {
    :nothing_found
  } else {
    :unsafe_dishes
  }
}

fn print_lists(options: Options) -> Outcome {
  claim before full_lists.text_of(going) { are_roster_with_families(going, options) }

  Inputs { known, listed, .. } = read_inputs(options)
  going = if known is some(given) { extending.extend_lists(given, listed) } else { listed }
  io.write_stdout(full_lists.text_of(going)) catch e {
    fail Failure { outcome: :output_lost, message: "the lists are incomplete: {e.unquoted()}" }
  }

  :lists_printed
}

fn main() -> u8 {
  // Once it has started to check, it exits with 0 only if nothing was found.
  claim if result == 0 and run called { run returned :nothing_found }

  // If any line is refused, it exits with 2 and prints no report.
  claim if a_line_was_refused() { result == 2 and io.write_stdout never called }

  // Of two families files, the first would otherwise be passed over in silence.
  options = cli.read<Options>(program, reject_repeats: true) catch e { return cli.report(e) }
  outcome = (if options.lists { print_lists(options) } else { run(options) }) catch failure {
    message = system.unquoted_line("{program}: {failure.message}")
    return io.report(failure.outcome.exit_code, message)
  }

  outcome.exit_code
}
