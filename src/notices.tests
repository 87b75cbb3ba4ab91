import random { Rng }
import ./helpers { dish_of, student_with }
import ./menu { Menu }
import ./prose { Prose }
import ./screening { screen }

// The notices are on lines 1, 2 and so on.
fn menu_of(dishes: [Str], notices: [Str]) -> Menu {
  Menu {
    dishes: dishes.map(text => dish_of(text)),
    notices: List.filled_by(notices.size, at => Notice { line: at + 1, prose: Prose(notices[at]) }),
  }
}

// Says of each dish what's cited, with the line of any notice, or else whether a label cleared it.
fn outcomes(menus: [Menu]) -> List<Text> {
  screened = screen([student_with(["peanut, arachis oil", "nut"])], menus)
  var said = screened.dishes.map(dish => Text(if dish.cleared.is_empty() { "" } else { "cleared" }))
  for flagged in screened.verdicts[0].unsafe_dishes {
    phrases = flagged.exposures.map(found => {
      if found.notice_line is some(line) { "{found.phrase} @{line}" } else { found.phrase }
    })

    said[flagged.index].add(phrases.join(" | "))
  }

  said
}

test "a notice's phrases follow each dish's own, notice by notice" {
  lunch = menu_of(["Rice", "Peanut bar"], ["May contain nuts", "Hot", "In arachis oil, with nuts"])
  from_notices = "May contain nuts @1 | arachis oil @3 | nuts @3"
  expect outcomes([lunch]) == [from_notices, "Peanut | {from_notices}"]
}

test "a notice counts for no dish on another menu" {
  menus = [menu_of(["Toast"], []), menu_of(["Rice"], ["nuts"]), menu_of(["Tea"], ["Nut-free"])]
  expect outcomes(menus + [menus[0]]) == ["", "nuts @1", "cleared", ""]
}

test "a free-of phrase clears nothing in another text" {
  expect outcomes([menu_of(["Rice", "With nuts", "Peanuts"], ["Nut-free"])])
    == ["cleared", "nuts", "Peanuts"]
  expect outcomes([menu_of(["Nut-free"], ["May contain nuts", "Nut-free"])])
    == ["May contain nuts @1"]
}

test "no phrase or sentence runs from one text into the next" {
  (first, second, outcome) = each(
    ("In arachis", "oil", ""),
    ("Not spicy", "nut-free", "cleared"),
    ("Nut-free", "sauce on request", "cleared"),
    ("May contain milk", "nut free", "cleared"),
  )
  expect outcomes([menu_of([first], [second]), menu_of(["Rice"], [first, second])])
    == [outcome, outcome]
  expect outcomes([menu_of(["With nuts"], ["free drink"])]) == ["nuts"]
}

const disclaimers: List<Text> = ["We cannot guarantee this", "May contain traces."]

test "a notice's disclaimer takes back the free-of phrases of its own menu's dishes" {
  dishes = ["Rice", "Nut-free, with nuts", "Free of peanuts"]
  expect outcomes([menu_of(dishes, ["Hot", each(disclaimers)]), menu_of(dishes, ["Hot"])])
    == ["", "Nut-free | nuts", "Free of peanuts", "", "nuts", "cleared"]
}

test "a dish's disclaimer takes back a notice's free-of phrase for that dish alone" {
  expect outcomes([menu_of(["Rice", each(disclaimers), "Tea"], ["Nut-free"])])
    == ["cleared", "Nut-free @1", "cleared"]
}

test "one notice's disclaimer takes back another's free-of phrase, above it or below" {
  disclaimer = each(disclaimers)
  menus = [menu_of(["Rice"], ["Nut-free", disclaimer]), menu_of(["Tea"], [disclaimer, "Nut-free"])]
  expect outcomes(menus) == ["Nut-free @1", "Nut-free @2"]
}

test "a free-of phrase is still cited with a disclaimer in its own text" {
  text = "Nut-free. No guarantees"
  expect outcomes([menu_of([text], [text])]) == ["{text} | {text} @1"]
}

test "a notice of traces of something else takes nothing back" {
  expect outcomes([menu_of(["Nut-free"], ["May contain traces of milk"])]) == ["cleared"]
}

const wordings: List<Text> = [
  "nut-free", "nut free", "free of nuts", "peanut-free", "free from peanuts", "nuts", "free",
  "oats", "may contain", "may contain traces", "of milk", "cannot guarantee", "not", "on request",
  "no",
]

const gaps: List<Text> = [" ", " ", ". ", ". ", ", ", ": ", "\n", "? "]

fn draw_text(name: Str, edit rng: Rng) -> Text {
  var text = "{name}: "
  for _ in 0..rng.below(4) {
    text.add("{wordings[rng.below(wordings.size)]}{gaps[rng.below(gaps.size)]}")
  }

  text
}

// Says of each dish just whether it's unsafe or cleared.
fn standings(menus: [Menu]) -> List<Text> {
  outcomes(menus).map(outcome => if outcome is "" | "cleared" { outcome } else { "unsafe" })
}

test "a notice does what copying it under each dish on its menu does" {
  var rng = random.new(each(1..=4))
  var with_notices = List<Menu>(), copied = List<Menu>()
  for _ in 0..1000 {
    var dishes = List<Text>(), notices = List<Text>()
    for _ in 0..=rng.below(3) { dishes.push(draw_text("Dish", edit rng)) }
    for _ in 0..rng.below(3) { notices.push(draw_text("All dishes", edit rng)) }
    with_notices.push(menu_of(dishes.map(text => text[..]), notices.map(text => text[..])))
    copied.push(Menu { dishes: dishes.map(dish => dish_of(([dish] + notices).join(".\n"))) })
  }

  (found, expected) = (standings(with_notices), standings(copied))
  for at, dish in copied.flat_map(one => one.dishes) {
    expect (dish.prose.text, found[at]) == (dish.prose.text, expected[at])
  }

  expect ["", "cleared", "unsafe"].all(standing => found.count(one => one == standing) > 200)
}
