import random { Rng }
import server/scenarios { CommandResult }
import ./helpers { dish_of, student_with }
import ./main { Trip, check_for_ada }
import ./menu { Menu }
import ./prose { Prose }
import ./screening { screen }

// The notices are on lines 1, 2 and so on.
fn menu_of(dishes: [Str], notices: [Str]) -> Menu {
  Menu {
    dishes: dishes.map(text => dish_of(text)),
    notices: List.filled_by(notices.size, at => Notice { line: at + 1, prose: Prose(notices[at]) }),
  }
}

// Says of each dish what's cited, with the line of any notice, or else whether a label cleared it.
fn outcomes(menus: [Menu]) -> List<Text> {
  screened = screen([student_with(["peanut, arachis oil", "nut"])], menus)
  var said = screened.dishes.map(dish => Text(if dish.cleared.is_empty() { "" } else { "cleared" }))
  for flagged in screened.verdicts[0].unsafe_dishes {
    phrases = flagged.exposures.map(found => {
      if found.notice_line is some(line) { "{found.phrase} @{line}" } else { found.phrase }
    })

    said[flagged.index].add(phrases.join(" | "))
  }

  said
}

test "a notice's phrases follow each dish's own, notice by notice" {
  lunch = menu_of(["Rice", "Peanut bar"], ["May contain nuts", "Hot", "In arachis oil, with nuts"])
  from_notices = "May contain nuts @1 | arachis oil @3 | nuts @3"
  expect outcomes([lunch]) == [from_notices, "Peanut | {from_notices}"]
}

test "a notice counts for no dish on another menu" {
  menus = [menu_of(["Toast"], []), menu_of(["Rice"], ["nuts"]), menu_of(["Tea"], ["Nut-free"])]
  expect outcomes(menus + [menus[0]]) == ["", "nuts @1", "cleared", ""]
}

test "a free-of phrase clears nothing in another text" {
  expect outcomes([menu_of(["Rice", "With nuts", "Peanuts"], ["Nut-free"])])
    == ["cleared", "nuts", "Peanuts"]
  expect outcomes([menu_of(["Nut-free"], ["May contain nuts", "Nut-free"])])
    == ["May contain nuts @1"]
}

test "no phrase or sentence runs from one text into the next" {
  (first, second, outcome) = each(
    ("In arachis", "oil", ""),
    ("Not spicy", "nut-free", "cleared"),
    ("Nut-free", "sauce on request", "cleared"),
    ("May contain milk", "nut free", "cleared"),
  )
  expect outcomes([menu_of([first], [second]), menu_of(["Rice"], [first, second])])
    == [outcome, outcome]
  expect outcomes([menu_of(["With nuts"], ["free drink"])]) == ["nuts"]
}

const disclaimers: List<Text> = ["We cannot guarantee this", "May contain traces."]

test "a notice's disclaimer takes back the free-of phrases of its own menu's dishes" {
  dishes = ["Rice", "Nut-free, with nuts", "Free of peanuts"]
  expect outcomes([menu_of(dishes, ["Hot", each(disclaimers)]), menu_of(dishes, ["Hot"])])
    == ["", "Nut-free | nuts", "Free of peanuts", "", "nuts", "cleared"]
}

test "a dish's disclaimer takes back a notice's free-of phrase for that dish alone" {
  expect outcomes([menu_of(["Rice", each(disclaimers), "Tea"], ["Nut-free"])])
    == ["cleared", "Nut-free @1", "cleared"]
}

test "one notice's disclaimer takes back another's free-of phrase, above it or below" {
  disclaimer = each(disclaimers)
  menus = [menu_of(["Rice"], ["Nut-free", disclaimer]), menu_of(["Tea"], [disclaimer, "Nut-free"])]
  expect outcomes(menus) == ["Nut-free @1", "Nut-free @2"]
}

test "a free-of phrase is still cited with a disclaimer in its own text" {
  text = "Nut-free. No guarantees"
  expect outcomes([menu_of([text], [text])]) == ["{text} | {text} @1"]
}

test "a notice of traces of something else takes nothing back" {
  expect outcomes([menu_of(["Nut-free"], ["May contain traces of milk"])]) == ["cleared"]
}

const wordings: List<Text> = [
  "nut-free", "nut free", "free of nuts", "peanut-free", "free from peanuts", "nuts", "free",
  "oats", "may contain", "may contain traces", "of milk", "cannot guarantee", "not", "on request",
  "no",
]

const gaps: List<Text> = [" ", " ", ". ", ". ", ", ", ": ", "\n", "? "]

fn draw_text(name: Str, edit rng: Rng) -> Text {
  var text = "{name}: "
  for _ in 0..rng.below(4) {
    text.add("{wordings[rng.below(wordings.size)]}{gaps[rng.below(gaps.size)]}")
  }

  text
}

// Says of each dish just whether it's unsafe or cleared.
fn standings(menus: [Menu]) -> List<Text> {
  outcomes(menus).map(outcome => if outcome is "" | "cleared" { outcome } else { "unsafe" })
}

test "a notice does what copying it under each dish on its menu does" {
  var rng = random.new(each(1..=4))
  var with_notices = List<Menu>(), copied = List<Menu>()
  for _ in 0..1000 {
    var dishes = List<Text>(), notices = List<Text>()
    for _ in 0..=rng.below(3) { dishes.push(draw_text("Dish", edit rng)) }
    for _ in 0..rng.below(3) { notices.push(draw_text("All dishes", edit rng)) }
    with_notices.push(menu_of(dishes.map(text => text[..]), notices.map(text => text[..])))
    copied.push(Menu { dishes: dishes.map(dish => dish_of(([dish] + notices).join(".\n"))) })
  }

  (found, expected) = (standings(with_notices), standings(copied))
  for at, dish in copied.flat_map(one => one.dishes) {
    expect (dish.prose.text, found[at]) == (dish.prose.text, expected[at])
  }

  expect ["", "cleared", "unsafe"].all(standing => found.count(one => one == standing) > 200)
}

test "a notice makes every dish unsafe, and isn't counted as one" with scenarios {
  expected = """
    Ada (peanut): 2 unsafe dishes
      Soup (lunch, line 2)
        peanut: "prepared in a kitchen that handles peanuts" (all dishes, line 1)
      Roll (lunch, line 3)
        peanut: "prepared in a kitchen that handles peanuts" (all dishes, line 1)

    Ben: no allergies

    Dev (egg): nothing found

    Checked 2 dishes for 3 students: 1 at risk.

    """
  lunch = """
    All dishes: prepared in a kitchen that handles peanuts.
    Soup: leek and potato.
    Roll: white bread.
    """
  trip = Trip { roster: "Ada\nBen\nDev\n", synonyms: "Ada: peanut\nBen: none\nDev: egg\n", lunch }
  expect trip.check() == CommandResult { exit_code: 1, stdout: expected }
}

test "a notice may be below the dishes, and is cited by its first line" with scenarios {
  expected = """
    Cy (sesame): 2 unsafe dishes
      Wrap (lunch, line 1)
        sesame: "tahini"
        sesame: "May contain sesame" (all dishes, line 4)
      Apple (lunch, line 2)
        sesame: "May contain sesame" (all dishes, line 4)

    Checked 2 dishes for 1 student: 1 at risk.

    """
  lunch = """
    Wrap: falafel and tahini.
    Apple: one each.

    *ALL DISHES*: packed by hand.
      May contain sesame.
    """
  trip = Trip { roster: "Cy\n", synonyms: "Cy: sesame, tahini\n", lunch }
  expect trip.check() == CommandResult { exit_code: 1, stdout: expected }
}

test "a notice counts only on its own menu" with scenarios {
  expected = """
    Ada (peanut): 1 unsafe dish
      Chips (lunch, line 1)
        peanut: "arachis oil" (all dishes, line 2)

    Checked 3 dishes for 1 student: 1 at risk.

    """
  trip = Trip {
    synonyms: "Ada: peanut, arachis oil\n",
    breakfast: "Toast: with jam.\n",
    lunch: "Chips: thick cut.\nAll dishes: fried in arachis oil.\n",
    tea: "Scone: with jam.\n",
  }

  expect trip.check() == CommandResult { exit_code: 1, stdout: expected }
}

test "the phrases from notices follow a dish's own, notice by notice" with scenarios {
  expected = """
    Eve (egg, milk, celery): 2 unsafe dishes
      Quiche (lunch, line 2)
        egg: "egg"
        celery: "may contain celery" (all dishes, line 1)
        milk: "butter" (all dishes, line 3)
      Peas (lunch, line 4)
        celery: "may contain celery" (all dishes, line 1)
        milk: "butter" (all dishes, line 3)

    Checked 2 dishes for 1 student: 1 at risk.

    """
  lunch = """
    All dishes: may contain celery.
    Quiche: egg and cress.
    all dishes: cooked in butter.
    Peas: with mint.
    """
  trip = Trip { roster: "Eve\n", synonyms: "Eve:\n  egg\n  milk, butter\n  celery\n", lunch }
  expect trip.check() == CommandResult { exit_code: 1, stdout: expected }
}

test "a cleared dish is listed with each notice on its menu" with scenarios {
  expected = """
    Ada (nut): nothing found

    Dev (egg): nothing found

    Cleared only by a free-of phrase, so read these yourself:
      Soup (lunch, line 2)
        "Soup: leek and potato."
        "All dishes: nut-free."
        "All dishes: served at noon. Bring a spoon."
        for Ada (nut)
      Flapjack (lunch, line 3)
        "Flapjack: oats. Egg-free."
        "All dishes: nut-free."
        "All dishes: served at noon. Bring a spoon."
        for Ada (nut)
        for Dev (egg)

    Checked 2 dishes for 2 students: 0 at risk.

    """
  lunch = """
    All dishes: nut-free.
    Soup: leek and potato.
    Flapjack: oats. Egg-free.
    All dishes: served at noon.
      Bring a spoon.
    """
  trip = Trip { roster: "Ada\nDev\n", synonyms: "Ada: nut\nDev: egg\n", lunch }
  expect trip.check() == CommandResult { exit_code: 0, stdout: expected }
}

test "a notice is searched for what the families bring in" with scenarios {
  expected = """
    Cy (walnut): 2 unsafe dishes
      Platter (lunch, line 1)
        walnut: "may contain nuts" (all dishes, line 3)
      Soup (lunch, line 2)
        walnut: "may contain nuts" (all dishes, line 3)

    Dev (egg): 1 unsafe dish
      Platter (lunch, line 1)
        egg: "mayonnaise"

    Checked 2 dishes for 2 students: 2 at risk.

    """
  lunch = """
    Platter: with mayonnaise.
    Soup: leek and potato.
    All dishes: may contain nuts.
    """
  trip = Trip {
    roster: "Cy\nDev\n",
    synonyms: "Cy: walnut\nDev: egg\n",
    families: "nut: walnut, almond\negg: mayonnaise\n",
    lunch,
  }

  expect trip.check() == CommandResult { exit_code: 1, stdout: expected }
}

test "a notice's disclaimer is cited beside the free-of phrases that it takes back" with scenarios {
  expected = """
    Ada (nut, egg, milk): 2 unsafe dishes
      Bar (lunch, line 1)
        nut: "Nut-free"
        nut: "Free of nuts"
        milk: "milk"
        nut: "cannot guarantee" (all dishes, line 2)
        egg: "May contain egg" (all dishes, line 3)
      Cake (lunch, line 4)
        nut: "nuts"
        egg: "May contain egg" (all dishes, line 3)

    Checked 2 dishes for 1 student: 1 at risk.

    """
  lunch = """
    Bar: Nut-free, with milk. Free of nuts.
    All dishes: we cannot guarantee any label.
    All dishes: No guarantees. May contain egg.
    Cake: with nuts.
    """
  expect check_for_ada("nut\n  egg\n  milk", lunch)
    == CommandResult { exit_code: 1, stdout: expected }
}

test "a dish's disclaimer is cited before the notice that it takes back" with scenarios {
  expected = """
    Ada (nut): 1 unsafe dish
      Bar (lunch, line 2)
        nut: "May contain traces"
        nut: "nut-free" (all dishes, line 1)

    Cleared only by a free-of phrase, so read these yourself:
      Rice (lunch, line 3)
        "Rice: plain."
        "All dishes: nut-free."
        for Ada (nut)

    Checked 2 dishes for 1 student: 1 at risk.

    """
  expect check_for_ada("nut", "All dishes: nut-free.\nBar: May contain traces.\nRice: plain.\n")
    == CommandResult { exit_code: 1, stdout: expected }
}

test "a disclaimer is cited after the other phrases of its own text" with scenarios {
  expected = """
    Ada (nut, egg): 2 unsafe dishes
      Bar (lunch, line 1)
        nut: "Nut-free"
        egg: "may contain egg" (all dishes, line 2)
        nut: "cannot guarantee" (all dishes, line 3)
      Scone (tea, line 2)
        nut: "May contain traces"
        nut: "nut-free" (all dishes, line 1)

    Cleared only by a free-of phrase, so read these yourself:
      Apple (tea, line 3)
        "Apple: one each."
        "All dishes: nut-free."
        for Ada (nut)

    Checked 3 dishes for 1 student: 1 at risk.

    """
  lunch = """
    Bar: oats. Nut-free.
    All dishes: may contain egg.
    All dishes: we cannot guarantee any label.
    """
  trip = Trip {
    synonyms: "Ada:\n  nut\n  egg\n",
    lunch,
    tea: "All dishes: nut-free.\nScone: plain. May contain traces.\nApple: one each.\n",
  }

  expect trip.check() == CommandResult { exit_code: 1, stdout: expected }
}
