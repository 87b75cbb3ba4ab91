fn keys(text: Str) -> Text { Prose(text).words.map(word => word.key).join(" ") }

fn gap(between: Str) -> Gap { Prose("a{between}b").words[1].gap_before }

test "words are runs of letters and digits" {
  expect keys("  Peanut-free (E322), cow's_milk!") == "peanut free e322 cow s milk"
  expect keys("") == ""
  expect keys("-- ...") == ""
}

test "case, accents and ligatures don't change a word" {
  expect keys("SÉSAME se\u{301}same Erdnuß shell\u{fb01}sh") == "sesame sesame erdnuss shellfish"
  expect keys("АРАХИС") == "арахис"
  expect keys("fındık FINDIK") == "findik findik"
}

test "footnote marks and invisible characters don't hide a word" {
  expect keys("milk¹ eggᵃ Nutella™ soy*") == "milk egg nutella soy"
  expect keys("pea\u{ad}nut roast\u{200b}almond") == "peanut roast almond"
}

test "each word knows what comes before it" {
  expect gap(each(" ", "  ", "\u{a0}")) == :space
  expect gap(each("-", "\u{2011}", "’")) == :joiner
  expect gap("\n") == :line_break
  expect gap(each(" - ", "—", " (", "/", "\t")) == :symbol
  expect gap(each(", ", ":\n", ".")) == :comma
  expect gap(each(". ", ";", "!\n", "? ")) == :stop
}

test "a quote is the text as it was written" {
  expect Prose("Crème, ARACHIS  Oil.").quote(Span { first: 1, last: 2 }) == "ARACHIS  Oil"
}

test "each word of any text is that one word when it's quoted" (text: Text) {
  prose = Prose(text)
  for at, word in prose.words {
    expect keys(prose.quote(Span { first: at, last: at })) == word.key
  }
}

test "an invisible letter by itself isn't a word, which would split a synonym" {
  expect keys("arachis {each("\u{3164}", "\u{115f}", "\u{ffa0}")} oil") == "arachis oil"
}

test "no letter of any alphabet is another word in its other case" {
  var differing = ""
  for code in 0..0x20000 {
    c = Char.of(u32(code)) else continue
    word = "a{c}a"
    if not starts_word(c) or unicode.upper(word) == unicode.lower(word) { continue }
    if keys(unicode.upper(word)) != keys(word) or keys(unicode.lower(word)) != keys(word) {
      differing.push_char(c)
    }
  }

  // The capitals of these two obsolete letters are written with an apostrophe, which ends a word.
  expect differing == "ŉẚ"
}

test "a ligature or a stroke that Unicode doesn't take apart doesn't change a word" {
  expect keys("Œufs Cæsar nødder masło đậu") == "oeufs caesar nodder maslo dau"
  expect keys("حَلِيب") == keys("حليب")
}

test "the first keys are those of the first words" (text: Text) {
  count = each(0, 1, 3)
  expect first_keys(text, count) == Prose(text).words.first_items(count).map(word => word.key)
  expect keys_in(text) == Prose(text).words.map(word => word.key)
}
