import ./helpers { cited, dish_of, student_with, verdicts_on }

test "each synonym is cited as it was written" {
  expect cited("GroundNut stew, fried in Arachis-Oil") == "GroundNut | Arachis-Oil"
  expect cited("Nutmeg and coconut doughnut") == ""
}

test "the longest synonym is the one that's cited" {
  expect cited("peanut butter, tree nut, peanut") == "peanut butter | peanut | tree nut"
}

test "each student is checked against their own list" {
  going = [student_with(["milk, butter"]), student_with([]), student_with(["nut, peanut butter"])]
  verdicts = verdicts_on(going, [dish_of("apple"), dish_of("peanut butter"), dish_of("Milk")])
  expect verdicts[0].unsafe_dishes == [
    UnsafeDish { index: 1, exposures: [Exposure { allergen: "milk", phrase: "butter" }] },
    UnsafeDish { index: 2, exposures: [Exposure { allergen: "milk", phrase: "Milk" }] },
  ]
  expect verdicts[1].unsafe_dishes == []
  expect verdicts[2].unsafe_dishes
    == [UnsafeDish { index: 1, exposures: [Exposure { allergen: "nut", phrase: "peanut butter" }] }]
}

test "a plural is the same synonym" {
  expect cited("Peanuts, WALNUTS and tree nuts") == "Peanuts | WALNUTS | tree nuts"
  expect cited("doughnuts") == ""
}

test "a may-contain phrase is cited from its start to the allergen" {
  phrase = each(
    "may contain tree nuts",
    "MAY CONTAIN: traces of sesame, milk and peanuts",
    "produced in a facility with walnuts",
    "Made on equipment that also processes\ngroundnuts",
  )
  expect cited("Flapjack: oats ({phrase}).") == phrase
}

test "a may-contain phrase is cited once for each allergen" {
  expect cited("May contain walnuts, nuts or peanuts")
    == "May contain walnuts, nuts | May contain walnuts, nuts or peanuts"
}

test "a may-contain phrase only reaches the rest of its sentence" {
  expect cited("Peanut bar, may contain sesame. Walnut topping") == "Peanut | Walnut"
  expect cited("May contain sesame") == ""
}

test "a free-of phrase suppresses the allergen that it names" {
  text = each(
    "Peanut-free cookie",
    "PEANUT\u{2011}FREE",
    "A tree nut free cookie",
    "peanut butter-free",
    "Cookie, free of groundnuts",
    "Free from peanut butter and dairy",
    "Cookie, free from peanuts",
    "Produced in a nut-free facility",
    "Produced in a facility free of peanuts",
  )
  expect cited(text) == ""
}

test "a free-of phrase suppresses no other allergen" {
  expect cited("Peanut-free brownie with walnuts") == "walnuts"
  expect cited("gluten-free peanut bar") == "peanut"
  expect cited("Free of peanuts, walnuts on top") == "walnuts"
  expect cited("with peanuts and walnut-free") == "peanuts"
}

test "a free-of phrase suppresses nothing at another position" {
  expect cited("Peanut-free satay with peanut sauce") == "peanut"
  expect cited("Fried in arachis oil. Peanut-free") == "arachis oil"
  expect cited("peanut (butter-free)") == "peanut (butter"
  expect cited("with peanut\nbutter-free") == "peanut\nbutter"
}

test "a free that means something else suppresses nothing" {
  text = each(
    "walnut free-range",
    "walnut free\nrange",
    "walnut free of shell",
    "walnut free with every meal",
    "walnut free run",
    "walnut free from shell",
    "walnut free for all",
    "walnut free to take",
    "walnut free refill",
    "walnut free refills",
    "walnut. Free drink",
    "walnut, free drink",
    "walnut\nFree drink",
    "walnut - free",
    "made gluten-free from walnut",
    "Free From walnut cake",
    "Cookie, free of walnut in any form",
    "free of: walnut",
  )
  expect cited(text) == "walnut"
}

test "a may-contain phrase counts, whatever else the label says" {
  expect cited("Peanut-free. May contain peanuts") == "May contain peanuts"
  expect cited("Peanut-free, may contain tree nuts") == "may contain tree nuts"
  expect cited("May contain: peanut-free") == "May contain: peanut"
  expect cited("May contain milk, peanuts free delivery") == "May contain milk, peanuts"
}

test "a warning of traces that names nothing is about what the dish is free of" {
  phrase = each("Nut-free recipe, but may contain traces", "Nut-free. May contain trace amounts")
  expect cited("Cake: {phrase}.") == phrase
}

test "a free-of phrase in a later clause isn't part of a may-contain phrase" {
  rest = each(", peanut-free", " but free of peanuts", " and is peanut-free", "\nPeanut-free")
  expect cited("May contain sesame{rest}") == ""
}

test "a free-of phrase that's taken back is an exposure, and is cited with the doubt" {
  phrase = each(
    "NOT peanut-free",
    "not\nfree of peanuts",
    "isn’t gluten-free, dairy-free or nut-free",
    "cannot guarantee that it is nut free",
    "no longer nut-free",
    "non-peanut-free",
    "99% nut-free",
    "can be made peanut-free",
    "Peanut-free, on request",
    "nut-free option",
    "Peanut-free? No",
    "far from nut-free",
    "Nut-free. Sadly, we can't guarantee",
    "No guarantees! Nut-free",
  )
  expect cited("Cake: {phrase}.") == phrase
}

test "a free-of phrase that's a question counts only if the answer is yes" {
  expect cited("Peanut-free? Not quite") == "Peanut-free"
  expect cited("Peanut-free? Yes") == ""
}

test "a question mark or a percent sign counts past a quote or a no-break space" {
  expect cited(each("\"Nut-free\"?", "Nut-free (?)", "Nut-free\u{a0}?")) == "Nut-free"
  expect cited("99\u{a0}% nut-free") == "99\u{a0}% nut-free"
}

test "the answer no counts when more words follow it" {
  expect cited("Nut-free: No Vegan: Yes") == "Nut-free: No"
  expect cited("Nut-free: no it has some") == "Nut-free: no"
  expect cited("Nut-free: not confirmed") == "Nut-free: not"
}

test "a doubt about something else leaves a free-of phrase alone" {
  text = each(
    "Not spicy. Peanut-free. Custard on request",
    "Peanut-free, not spicy",
    "Guaranteed nut-free",
    "Option 1: non-dairy, 100% nut-free",
    "70% cocoa, nut-free. No dairy",
  )
  expect cited(text) == ""
}

// A model of the spec. A dish is built from sentences whose meaning is known, so the model needs no
// search of its own.

table Food | text: Str     | list: Str {
  peanut   | "Peanuts"     | "peanut, arachis oil"
  arachis  | "ARACHIS oil" | "peanut, arachis oil"
  walnut   | "walnut"      | "tree nuts, walnuts"
  tree_nut | "tree nuts"   | "tree nuts, walnuts"
  egg      | "egg"         | "Egg"
  eggplant | "eggplant"    | "eggplant"
}

// A sentence is the lead, the opening, a food and the closing. All but the lead would be cited.
table Wording | lead: Str      | opening: Str                   | closing: Str | exposes: Bool {
  plain       | "Served with " | ""                             | ""           | true
  may_contain | "It "          | "may contain "                 | ""           | true
  facility    | ""             | "Produced in a facility with " | ""           | true
  not_free    | "It's "        | "not "                         | "-free"      | true
  hyphenated  | ""             | ""                             | "-free"      | false
  free_of     | "It's "        | "free of "                     | ""           | false
}

test "cites exactly what a model of the spec cites" (
  allergies: List<Food>,
  menu: List<List<(Wording, Food)>>,
) {
  going = allergies.map(food => student_with([food.list]))
  dishes = menu.map(sentences => {
    texts = sentences.map(((how, food)) => "{how.lead}{how.opening}{food.text}{how.closing}")
    dish_of(texts.join(". "))
  })

  verdicts = verdicts_on(going, dishes)
  for student, allergy in allergies {
    allergen = allergy.list.cut(',').0
    var expected = List<UnsafeDish>()
    for index, sentences in menu {
      exposures = sentences
        .filter(((how, food)) => how.exposes and food.list == allergy.list)
        .map(((how, food)) => Exposure {
          allergen,
          phrase: "{how.opening}{food.text}{how.closing}",
        })

      if not exposures.is_empty() { expected.push(UnsafeDish { index, exposures }) }
    }

    expect verdicts[student].unsafe_dishes == expected
  }
}
