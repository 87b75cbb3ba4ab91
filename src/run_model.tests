// A model of a whole run, from the three kinds of file to the report and the exit code.
import server/scenarios { CommandResult }
import ./helpers { Few }
import ./main { Trip }

table Food | name_on_list: Str | list: Str                | on_menu: Str {
  peanut   | "peanut"          | "peanut, arachis oil"    | "Arachis Oil"
  walnut   | "tree nut"        | "tree nut, pecan,walnut" | "walnuts"
  egg      | "Eggs"            | "Eggs"                   | "egg"
}

type Label = plain | may_contain | free_of

data ModelEntry {
  is_at_tea: Bool,
  is_notice: Bool,
  ends_in_disclaimer: Bool,
  sentences: Few<(Label, Food)>,
}

// A dish or a notice, as it stands in its menu.
data Written { entry: ModelEntry, name: Text, line: Int, lines: List<Text> }

fn sentence(label: Label, food: Food) -> Text {
  match label {
    :plain => food.on_menu
    :may_contain => "May contain: milk, {food.on_menu}"
    :free_of => "{food.on_menu}-free"
  }
}

// Each menu starts with a plain dish, and each sentence has a line of its own.
fn lay_out(entries: [ModelEntry]) -> List<Written> {
  water = ModelEntry {
    is_at_tea: false,
    is_notice: false,
    ends_in_disclaimer: false,
    sentences: [],
  }

  var menu = List<Written>(), line = 2
  menu.push(Written { entry: water, name: "Water", line: 1, lines: ["Water:"] })
  for at, entry in entries {
    name = if entry.is_notice { "All dishes" } else { "Dish {at}" }
    var lines =
      ["{name}: stew."] + entry.sentences.map(((label, food)) => "{sentence(label, food)}.")
    if entry.ends_in_disclaimer { lines.push("No guarantees") }
    menu.push(Written { entry, name, line, lines })
    line += lines.size
  }

  menu
}

fn menu_file(menu: [Written]) -> Text {
  menu.map(written => "{written.lines.join("\n  ")}\n").join("")
}

// Returns the dish, and then its menu's notices.
fn texts_for(dish: Written, menu: [Written]) -> List<Written> {
  [dish] + menu.filter(written => written.entry.is_notice)
}

fn Written.foods(self) -> List<Food> {
  var foods = List<Food>()
  for (_, food) in @entry.sentences { foods.push_unique(food) }
  foods
}

fn Written.phrases_for(self, food: Food, is_disclaimed: Bool) -> List<Text> {
  var phrases = List<Text>()
  for at, (label, named) in @entry.sentences {
    if named != food { continue }
    if label is :free_of and @entry.ends_in_disclaimer {
      return phrases + [@lines[at + 1..].join(" ")]
    }

    if label != :free_of or is_disclaimed { phrases.push(sentence(label, food)) }
  }

  phrases
}

fn Written.citation(self, food: Food, phrase: Str) -> Text {
  source = if @entry.is_notice { " (all dishes, line {@line})" } else { "" }
  "    {food.name_on_list}: \"{phrase}\"{source}\n"
}

// Returns what the report cites under a dish for a student, which is nothing if it's safe.
fn citations(texts: [Written], allergies: [Food]) -> Text {
  disclaiming = texts.find_where(text => text.entry.ends_in_disclaimer)
  var taken_back = List<Food>(), cited = ""
  for text in texts.filter(text => not text.entry.ends_in_disclaimer) {
    for food in text.foods() {
      if allergies.has(food) and text.entry.sentences.has((:free_of, food)) {
        taken_back.push_unique(food)
      }
    }
  }

  for at, text in texts {
    for food in text.foods().filter(food => allergies.has(food)) {
      for phrase in text.phrases_for(food, disclaiming is not none) {
        cited.add(text.citation(food, phrase))
      }
    }

    if disclaiming == at {
      for food in taken_back { cited.add(text.citation(food, "No guarantees")) }
    }
  }

  cited
}

// Returns what the report says of each dish that's unsafe for a student.
fn unsafe_dishes(menu_name: Str, menu: [Written], allergies: [Food]) -> List<Text> {
  var entries = List<Text>()
  for dish in menu.filter(written => not written.entry.is_notice) {
    cited = citations(texts_for(dish, menu), allergies)
    if not cited.is_empty() {
      entries.push("  {dish.name} ({menu_name}, line {dish.line})\n{cited}")
    }
  }

  entries
}

// Returns what the report says of each dish that only a label cleared.
fn cleared_dishes(menu_name: Str, menu: [Written], going: [List<Food>]) -> Text {
  var entries = ""
  for dish in menu.filter(written => not written.entry.is_notice) {
    texts = texts_for(dish, menu)
    if texts.any(text => text.entry.ends_in_disclaimer) { continue }
    sentences = texts.flat_map(text => text.entry.sentences)
    var cleared_for = ""
    for student, allergies in going {
      labels = sentences.filter(((_, food)) => allergies.has(food)).map(((label, _)) => label)
      if labels.is_empty() or labels.any(label => label != :free_of) { continue }
      mentioned = allergies.filter(food => sentences.has((:free_of, food)))
      names = mentioned.map(food => food.name_on_list).join(", ")
      cleared_for.add("    for Student {student} ({names})\n")
    }

    if not cleared_for.is_empty() {
      entries.add("  {dish.name} ({menu_name}, line {dish.line})\n")
      for text in texts { entries.add("    \"{text.lines.join(" ")}\"\n") }
      entries.add(cleared_for)
    }
  }

  entries
}

test "a whole run prints what a model of it prints" (
  first: Few<Food>,
  others: Few<Few<Food>>,
  drawn_entries: List<ModelEntry>,
) with scenarios {
  set_time_limit(120s)

  // Few long menus would otherwise be without a notice, or without a disclaimer.
  (has_notices, has_disclaimers) = (each(false, true), each(false, true))
  all = drawn_entries.map(entry => ModelEntry {
    ..entry,
    is_notice: entry.is_notice and has_notices,
    ends_in_disclaimer: entry.ends_in_disclaimer and has_disclaimers,
  })

  lunch = lay_out(all.filter(entry => not entry.is_at_tea))
  tea = lay_out(all.filter(entry => entry.is_at_tea))
  everyone = ([first] + others).map(drawn => Food.all.filter(food => drawn.has(food)))
  var roster = "", lists = "", expected = "", at_risk = 0
  for at, allergies in everyone {
    roster.add("student {at}\n")
    list = if allergies.is_empty() {
      " none"
    } else {
      allergies.map(food => "\n  {food.list}").join("")
    }

    lists = "Student {at}:{list}\n{lists}"  // The lists are in the opposite order to the roster.

    entries = unsafe_dishes("lunch", lunch, allergies) + unsafe_dishes("tea", tea, allergies)
    names = allergies.map(food => food.name_on_list).join(", ")
    heading = match entries.size {
      0 if allergies.is_empty() => ": no allergies"
      0 => " ({names}): nothing found"
      1 => " ({names}): 1 unsafe dish"
      else => " ({names}): {entries.size} unsafe dishes"
    }

    expected.add("Student {at}{heading}\n{entries.join("")}\n")
    if not entries.is_empty() { at_risk += 1 }
  }

  cleared = cleared_dishes("lunch", lunch, everyone) + cleared_dishes("tea", tea, everyone)
  if not cleared.is_empty() {
    expected.add("Cleared only by a free-of phrase, so read these yourself:\n{cleared}\n")
  }

  going = (others.size + 1).with_noun("student")
  dish_count = all.count(entry => not entry.is_notice) + 2
  expected.add("Checked {dish_count} dishes for {going}: {at_risk} at risk.\n")
  trip = Trip { roster, synonyms: lists, lunch: menu_file(lunch), tea: menu_file(tea) }
  expect trip.check()
    == CommandResult { exit_code: if at_risk > 0 { 1 } else { 0 }, stdout: expected }
}
