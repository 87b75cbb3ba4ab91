import server/scenarios { CommandResult }
import ./helpers { refused_line }
import ./main { Trip, check_for_ada, refusal, sample_trip }

fn summary(file: Str) -> List<(Int, Text, Text)> {
  read_menu("lunch", file).dishes.map(dish => (Int(dish.line), dish.name, dish.prose.text))
}

test "a dish is its name, its description and the indented lines below" {
  expect summary("\u{feff}Satay : fried in arachis\r\n\r\n\toil. Note: hot \r\nApple:")
    == [(1, "Satay", "Satay : fried in arachis\noil. Note: hot"), (4, "Apple", "Apple:")]
}

test "text that belongs to no dish is refused" {
  expect summary("Satay: chicken\nMay contain peanuts") fails Mistake { line: 2, .. }
  expect summary("  May contain: peanuts") fails Mistake { line: 1, .. }
  expect summary(": peanuts") fails Mistake { line: 1, .. }
}

test "a menu that's empty, or has only notices, is refused" {
  expect summary(each("", " \n\n", "All dishes: hot\n  Soup: leek\nAll dishes:")) fails Mistake {
    line: none,
    ..,
  }
}

test "UTF-16, and lines that end with only a carriage return, are refused" {
  expect summary(each("A\u{0}:\u{0}", "A: b\rC: d")) fails Mistake { line: 1, .. }
}

test "no word of a menu is lost" (lines: List<(Bool, Text)>) {
  var file = "First:"
  for (is_indented, text) in lines {
    file.add(if is_indented { "\n  {text}" } else { "\nDish: {text}" })
  }

  dishes = (read_menu("lunch", file).dishes) catch _ { return }
  expect dishes.flat_map(dish => dish.prose.words.map(word => word.key))
    == Prose(file).words.map(word => word.key)
}

test "a page break doesn't make the next dish part of the one above" {
  expect summary("Apple: red\n\u{c}Satay: peanuts") fails Mistake { line: 2, .. }
}

test "a Unicode line separator isn't read as a space" {
  expect summary("Satay: with peanuts\u{2028}Free drink") fails Mistake { line: 1, .. }
}

const note_names: List<Text> = [
  "Allergen", "Allergens", "Allergy advice", "Ingredients", "Contains", "May contain", "Note",
  "Notes", "Please note", "Warning",
]

test "a note is never a dish, however it's typed and wherever it is" {
  name = each(note_names)
  typed = each(
    name,
    name.upper_ascii(),
    name.lower_ascii(),
    "{name} ",
    "*{name}*",
    name.replace(" ", "\u{a0} "),
  )
  above = each("", "Satay: chicken\n", "Satay: chicken\n  skewers\n\n")
  below = each("", " peanuts", "\n  peanuts\nRice: plain")
  expect refused_line(:menu, "{above}{typed}:{below}") == above.count("\n") + 1
}

test "a note that's indented is part of its dish" {
  note = "{each(note_names)}: peanuts"
  expect summary("Satay: chicken\n  {note}") == [(1, "Satay", "Satay: chicken\n{note}")]
}

test "a dish's name may have a note's name in it" {
  name = each("{each(note_names)} of summer", "Top {each(note_names)}", "Notebook cake", "#")
  expect summary("{name}: leek") == [(1, name, "{name}: leek")]
}

fn notices_in(file: Str) -> List<(Int, Text)> {
  read_menu("lunch", file).notices.map(notice => (Int(notice.line), notice.prose.text))
}

test "a notice is never a dish, however it's typed and wherever it is" {
  name = each("All dishes", "ALL DISHES ", "*all dishes*", "All-dishes", "All\u{a0} dishes")
  file = "{name}: hot\nSoup: leek\n\n{name}:\n  may contain\n  nuts\nRice:\n{name}:"
  expect summary(file) == [(2, "Soup", "Soup: leek"), (7, "Rice", "Rice:")]
  expect notices_in(file) == [(1, "{name}: hot"), (4, "{name}:\nmay contain\nnuts"), (8, "{name}:")]
}

test "a line isn't a notice if it's indented, or has another name" {
  expect notices_in("Soup: leek\n{each("For all dishes", "All dish", "Alldishes")}: nuts") == []
  expect refused_line(:menu, "Soup: leek\n{each("  All dishes", "All dishes platter")}: nuts") == 2
}

test "a line about all the dishes gets its own advice, even where the layout is wrong too" {
  file = each("  All dishes: nuts\nSoup: leek", "All dishes\nSoup: leek", ": all our dishes")
  expect read_menu("lunch", file) fails Mistake {
    line: 1,
    message: "begin an unindented line with \"All dishes:\" if this is about the whole menu, and otherwise reword it",
  }
}

table Opening | text: Str            | is_about_all: Bool | names_notice: Bool {
  notice      | "All dishes"         | true               | true
  marked      | "*ALL\u{a0} DISHES*" | true               | true
  our         | "all our dishes"     | true               | false
  platter     | "All-dishes platter" | true               | false
  warning     | "All Our Dishes may" | true               | false
  breakfast   | "All day dishes"     | false              | false
  ours        | "All our own dishes" | false              | false
  later       | "Like all dishes"    | false              | false
}

data DrawnLine { opening: Opening, is_indented: Bool, has_colon: Bool }

fn DrawnLine.text(self) -> Text {
  // Any other unindented line needs a colon, or it's refused for its layout.
  colon = if @has_colon or not (@is_indented or @opening.is_about_all) { ": nuts" } else { "" }
  "{if @is_indented { "  " } else { "" }}{@opening.text}{colon}\n"
}

test "a line about all the dishes ends up in a notice, or else it's refused" (
  lines: List<DrawnLine>,
) {
  var file = "Soup: leek\n", is_under_notice = false
  for line in lines {
    is_in_notice = if line.is_indented {
      is_under_notice
    } else {
      line.has_colon and line.opening.names_notice
    }

    longer = file + line.text()
    if line.opening.is_about_all and not is_in_notice {
      expect (longer, refused_line(:menu, longer)) == (longer, some(longer.count("\n")))
      continue
    }

    file = longer
    is_under_notice = is_in_notice
    expect (file, refused_line(:menu, file)) == (file, none)
    if line.opening.is_about_all {
      expect notices_in(file).last() is some((_, text)) and text.ends_with(line.text().trim())
    }
  }
}

table Hyphen  | text: Str {
  plain       | "-"
  unicode     | "\u{2010}"
  no_break    | "\u{2011}"
  soft        | "\u{ad}"
  soft_before | "\u{ad}-"
  soft_after  | "-\u{ad}"
}

test "a word is refused wherever it's broken, in any alphabet and by any hyphen" {
  letters = each("peanuts", "SÉSAME", "se\u{301}same", "арахис", "मूंगफली").char_list()
  line_end = each("\n", " \r\n", "\u{a0}\n\n", "\u{200b}\n")
  above = each("Stew: ", "Soup: leek\nStew:\n  ")
  for hyphen in Hyphen.all {
    for at in 1..letters.size {
      (start, end) =
        (letters[..at].map(c => "{c}").join(""), letters[at..].map(c => "{c}").join(""))
      file = "{above}{start}{hyphen.text}{line_end}  {end}"
      expect (file, refused_line(:menu, file)) == (file, some(above.count("\n") + 1))
    }
  }
}

test "a broken word is refused at the end of a dish or a menu too" {
  expect refused_line(:menu, "Stew: pea-{each("", "\n", "\nNuts: salted")}") == 1
}

test "a line may end with a dash, or with a hyphen that isn't after a letter" {
  ending =
    each("two -", "two--", "two—", "two–", "serves 2-", "(hot)-", "-", "pea\u{ad}nut", "café")
  expect refused_line(:menu, "Stew: {ending}\n  {ending}\n  nuts") == none
}

test "an unindented note about a dish is refused" with scenarios {
  (name, text) = each(
    ("ALLERGENS", "peanuts, soy"),
    ("Note", "we cannot guarantee this"),
    ("Please note", "our kitchen handles peanuts."),
  )
  expect check_for_ada("peanut", "Satay: chicken skewers.\n{name}: {text}\nRice: plain.\n")
    == refusal(
      "lunch, line 2: \"{name}\" isn't a dish, so indent this line under each dish that it's about, or begin it with \"All dishes:\" if it's about the whole menu"
    )
}

test "a word that's broken over two lines is refused" with scenarios {
  lunch = "Noodles: topped with crushed pea-\n{each("  ", "")}nuts and lime.\n"
  expect check_for_ada("peanut", lunch)
    == refusal("lunch, line 1: this line ends with a hyphen, so join the word up")
}

test "a menu with only notices is refused, even beside one with dishes" with scenarios {
  expect Trip { ..sample_trip, tea: "All dishes: may contain peanuts.\n" }.check()
    == refusal("tea: the menu has no dishes")
}

test "a line about all the dishes is refused if it isn't part of a notice" with scenarios {
  (lunch, line) = each(
    ("Cake: sponge.\nAll dishes may contain: peanuts.\n", 2),
    ("Soup: leek.\nAll dishes may contain peanuts.\n", 2),
    ("Soup: leek.\nCake: sponge.\n  *ALL OUR DISHES may contain peanuts.\n", 3),
    ("All dishes platter: with mayonnaise.\nSoup: leek and potato.\nAll dishes: nuts.\n", 1),
  )
  expect check_for_ada("peanut", lunch) == refusal(
    "lunch, line {line}: begin an unindented line with \"All dishes:\" if this is about the whole menu, and otherwise reword it"
  )
}

test "a notice may speak of all the dishes, and so may a dish after its first words"
    with scenarios {
  expected = """
    Cy (walnut): 1 unsafe dish
      All day breakfast (lunch, line 1)
        walnut: "may contain nuts" (all dishes, line 2)

    Checked 1 dish for 1 student: 1 at risk.

    """
  lunch = """
    All day breakfast: served, like all dishes, with toast.
    All dishes: cooked here.
      All our dishes may contain nuts.
    """
  trip = Trip { roster: "Cy\n", synonyms: "Cy: walnut\n", families: "nut: walnut, almond\n", lunch }
  expect trip.check() == CommandResult { exit_code: 1, stdout: expected }
}

test "a line about all the dishes is refused before an earlier mistake in the layout" {
  expect refused_line(:menu, "Soup: leek.\nwith peanuts\n") == 2
  expect refused_line(:menu, "Soup: leek.\nwith peanuts\nAll our dishes: hot.\n") == 3
}
