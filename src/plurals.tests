fn forms(synonym: Str) -> List<Text> { forms_of(Phrase(synonym)).map(form => form.keys.join(" ")) }

test "a singular and its plural each lead to the other" {
  (singular, plural) = each(
    ("tree nut", "tree nuts"),
    ("egg", "eggs"),
    ("peach", "peaches"),
    ("tomato", "tomatoes"),
    ("anchovy", "anchovies"),
    ("cookie", "cookies"),
  )
  expect forms(singular).has(plural)
  expect forms(plural).has(singular)
  expect forms("{plural.upper_ascii()}.").has(singular)
}

test "an accent or a soft hyphen in its ending doesn't cost a word its other form" {
  expect forms("peanuts\u{ad}").has("peanut")
  expect forms("peach\u{ad}es").has("peach")
  expect forms("anchový").has("anchovies")
}

test "other words aren't forms" {
  expect forms("cod") == ["cod", "cods"]
  expect not forms("pines").has("pin")
  expect forms("Reese's")
    == ["reese s", "reese ss", "reese ses", "reeses s", "reeses ss", "reeses ses"]
  expect not forms("pig in a blanket").has("pigs ins a blanket")
}
