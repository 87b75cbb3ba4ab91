// A model of the families, from the rules in README.md and NOTES.md. It asks the search which names
// are the same.
import server/scenarios { CommandResult }
import ./helpers { Few, same_pairs }
import ./main { Trip }

table Name   | text: Str {
  nut        | "nut"
  nuts       | "Nuts"
  capitals   | "NUT"
  tree_nut   | "tree-nut"
  walnut     | "walnut"
  milk       | "milk"
  whey       | "whey"
  goat       | "goat’s milk"
  goats      | "goats milk"
  one_goat   | "goat milk"
  apostrophe | "za'atar"
  joined     | "zaatar"
  spaced     | "za atar"
}

type Names = List<Name> where 1 <= it.size <= 3
data ModelFamily { names: Names, members: Names }
type ModelFamilies = List<ModelFamily> where 1 <= it.size <= 6
type Pairs = Set<(Text, Text)>

fn commas(names: [Name]) -> Text { names.map(name => name.text).join(", ") }

fn overlap(same: Pairs, these: [Name], those: [Name]) -> Bool {
  these.any(a => those.any(b => same.has((a.text, b.text))))
}

// Leaves out the names that an earlier family has, which families.tests shows to be refused.
fn with_own_names(same: Pairs, drawn: [ModelFamily]) -> List<ModelFamily> {
  var kept = List<ModelFamily>()
  for family in drawn {
    names =
      family.names.filter(name => not kept.any(earlier => overlap(same, earlier.names, [name])))
    if not names.is_empty() { kept.push(ModelFamily { names, members: family.members }) }
  }

  kept
}

// Returns the families that these synonyms bring in whole.
fn brought_whole(same: Pairs, all: [ModelFamily], line: [Name]) -> List<ModelFamily> {
  var whole = List<ModelFamily>()
  for _ in all {
    bringing = line + whole.flat_map(family => family.members)
    whole = all.filter(family => overlap(same, family.names, bringing))
  }

  whole
}

fn brought_in(same: Pairs, all: [ModelFamily], line: [Name]) -> List<Name> {
  var brought = List<Name>()
  for family in all {
    its_own = brought_whole(same, all, family.names).flat_map(inner => inner.names + inner.members)
    if brought_whole(same, all, line).has(family) {
      brought.extend(family.names + family.members)
    } else if overlap(same, its_own, [line[0]]) {
      brought.extend(family.names)
    }
  }

  brought
}

fn once_each(line: [Name]) -> List<Name> {
  var kept = List<Name>()
  for name in line {
    if not kept.any(earlier => earlier.text.equals_no_case_ascii(name.text)) { kept.push(name) }
  }

  kept
}

fn lists_file(going: [Few<Names>], write_line: fn([Name]) -> Text) -> Text {
  var file = ""
  for at, lines in going {
    file.add("Student {at}:{if lines.is_empty() { " none" } else { "" }}\n")
    for line in lines { file.add("  {write_line(line)}\n") }
  }

  file
}

fn no_family_section(same: Pairs, all: [ModelFamily], going: [Few<Names>]) -> Text {
  var entries = ""
  for at, lines in going {
    names = lines.filter(line => brought_in(same, all, line).is_empty()).map(line => line[0])
    if not names.is_empty() { entries.add("  Student {at} ({commas(names)})\n") }
  }

  if entries.is_empty() { "" } else { "In no family, so searched for only as listed:\n{entries}\n" }
}

fn may_be_separate(same: Pairs, all: [ModelFamily], line: [Name], later: Name) -> Bool {
  full = line + brought_in(same, all, line)
  not overlap(same, brought_in(same, all, [line[0]]), [later])
    and brought_in(same, all, [later]).any(name => not overlap(same, full, [name]))
}

fn taken_as_synonyms_section(same: Pairs, all: [ModelFamily], going: [Few<Names>]) -> Text {
  var entries = ""
  for at, lines in going {
    names =
      lines.flat_map(line => line[1..].filter(later => may_be_separate(same, all, line, later)))
    if not names.is_empty() { entries.add("  Student {at} ({commas(names)})\n") }
  }

  if entries.is_empty() { return "" }
  "Taken as synonyms, so give any separate allergen its own line:\n{entries}\n"
}

test "the families, the model's lists and the printed lists all give the same report" (
  drawn: ModelFamilies,
  first: Few<Names>,
  others: Few<Few<Names>>,
) with scenarios {
  set_time_limit(120s)
  same = same_pairs(Name.all.map(name => Text(name.text)))
  all = with_own_names(same, drawn)
  going = [first] + others
  lunch = Name.all.map(name => """
    Plain: {name.text}.
    Labeled: {name.text}-free.
    Both: free of whey. May contain {name.text}.

    """)
  trip = Trip {
    roster: List.filled_by(going.size, at => "Student {at}\n").join(""),
    synonyms: lists_file(going, line => commas(line)),
    families: all.map(family => "{commas(family.names)}: {commas(family.members)}\n").join(""),
    lunch: lunch.join(""),
  }

  printed = lists_file(going, line => commas(once_each(line + brought_in(same, all, line))))
  expect trip.print_lists() == CommandResult { exit_code: 0, stdout: printed }

  typed_out = lists_file(going, line => commas(line + brought_in(same, all, line)))
  typed = Trip { ..trip, synonyms: typed_out, families: none }.check()
  expect typed.exit_code != 2
  expect Trip { ..trip, synonyms: printed, families: none }.check() == typed

  sections = no_family_section(same, all, going) + taken_as_synonyms_section(same, all, going)
  stdout = typed.stdout.replace("Checked ", "{sections}Checked ")
  expect trip.check() == CommandResult { ..typed, stdout }
}
