import ./students { Allergen }

// Each list is an allergen's synonyms, with commas between them.
fn student_with(lists: [Str]) -> Student {
  allergens = lists.map(list => {
    synonyms: List<Text> = list.split_text(", ").map(synonym => "{synonym}")
    Allergen { name: synonyms[0], synonyms }
  })

  Student { name: "Ada", allergens }
}

fn dish_of(text: Str) -> Dish {
  Dish { name: "Dish", menu_name: "lunch", line: 1, prose: Prose(text) }
}

fn phrases_in(verdict: Verdict) -> Text {
  verdict.unsafe_dishes.flat_map(dish => dish.exposures.map(found => found.phrase)).join(" | ")
}

// Returns the phrases that are cited for a student who is allergic to peanuts and tree nuts.
fn cited(text: Str) -> Text {
  ada = student_with(["peanut, groundnut, arachis oil, peanut butter", "tree nut, nut, walnut"])
  phrases_in(screen([ada], [dish_of(text)])[0])
}

test "each synonym is cited as it was written" {
  expect cited("GroundNut stew, fried in Arachis-Oil") == "GroundNut | Arachis-Oil"
  expect cited("Nutmeg and coconut doughnut") == ""
}

test "the longest synonym is the one that's cited" {
  expect cited("peanut butter, tree nut, peanut") == "peanut butter | peanut | tree nut"
}

test "each student is checked against their own list" {
  going = [student_with(["milk, butter"]), student_with([]), student_with(["nut, peanut butter"])]
  verdicts = screen(going, [dish_of("apple"), dish_of("peanut butter"), dish_of("Milk")])
  expect verdicts[0].unsafe_dishes == [
    UnsafeDish { index: 1, exposures: [Exposure { allergen: "milk", phrase: "butter" }] },
    UnsafeDish { index: 2, exposures: [Exposure { allergen: "milk", phrase: "Milk" }] },
  ]
  expect verdicts[1].unsafe_dishes == []
  expect verdicts[2].unsafe_dishes
    == [UnsafeDish { index: 1, exposures: [Exposure { allergen: "nut", phrase: "peanut butter" }] }]
}

test "a plural is the same synonym" {
  expect cited("Peanuts, WALNUTS and tree nuts") == "Peanuts | WALNUTS | tree nuts"
  expect cited("doughnuts") == ""
}

test "a may-contain phrase is cited from its start to the allergen" {
  phrase = each(
    "may contain tree nuts",
    "MAY CONTAIN: traces of sesame, milk and peanuts",
    "produced in a facility with walnuts",
    "Made on equipment that also processes\ngroundnuts",
  )
  expect cited("Flapjack: oats ({phrase}).") == phrase
}

test "a may-contain phrase is cited once for each allergen" {
  expect cited("May contain walnuts, nuts or peanuts")
    == "May contain walnuts, nuts | May contain walnuts, nuts or peanuts"
}

test "a may-contain phrase only reaches the rest of its sentence" {
  expect cited("Peanut bar, may contain sesame. Walnut topping") == "Peanut | Walnut"
  expect cited("May contain sesame") == ""
}
