fn keys(text: Str) -> Text { Prose(text).words.map(word => word.key).join(" ") }

fn gap(between: Str) -> Gap { Prose("a{between}b").words[1].gap_before }

test "words are runs of letters and digits" {
  expect keys("  Peanut-free (E322), cow's_milk!") == "peanut free e322 cow s milk"
  expect keys("") == ""
  expect keys("-- ...") == ""
}

test "case, accents and ligatures don't change a word" {
  expect keys("SÉSAME se\u{301}same Erdnuß shell\u{fb01}sh") == "sesame sesame erdnuss shellfish"
  expect keys("АРАХИС") == "арахис"
}

test "footnote marks and invisible characters don't hide a word" {
  expect keys("milk¹ eggᵃ Nutella™ soy*") == "milk egg nutella soy"
  expect keys("pea\u{ad}nut roast\u{200b}almond") == "peanut roast almond"
}

test "each word knows what comes before it" {
  expect gap(each(" ", "  ", "\u{a0}")) == :space
  expect gap(each("-", "\u{2011}", "’")) == :joiner
  expect gap("\n") == :line_break
  expect gap(each(" - ", "—", " (", "/", "\t")) == :symbol
  expect gap(each(", ", ":\n", ".")) == :comma
  expect gap(each(". ", ";", "!\n", "? ")) == :stop
}

test "a quote is the text as it was written" {
  expect Prose("Crème, ARACHIS  Oil.").quote(Span { first: 1, last: 2 }) == "ARACHIS  Oil"
}

test "each word of any text is that one word when it's quoted" (text: Text) {
  prose = Prose(text)
  for at, word in prose.words {
    expect keys(prose.quote(Span { first: at, last: at })) == word.key
  }
}
