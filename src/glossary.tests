import ./prose { Prose }

fn glossary_of(phrases: [Str]) -> Glossary<Int> {
  Glossary<Int>.new(List.filled_by(phrases.size, at => Term {
    phrase: Phrase(phrases[at]),
    meaning: at,
  }))
}

// Lists each hit as the index of its phrase, and the text that it matched.
fn found(phrases: [Str], text: Str) -> Text {
  prose = Prose(text)
  hits = glossary_of(phrases).find(prose.words)
  hits.map(hit => "{hit.meaning}={prose.quote(hit.span)}").sorted().join("; ")
}

test "a phrase matches in any case, and only as whole words" {
  expect found(["Egg", "nut"], "EGG, eggplant, nutmeg, coconut, (Nut)") == "0=EGG; 1=Nut"
  expect found(["nut"], "nuté énut nut2") == ""
  expect found([], "nut") == ""
}

test "overlapping and repeated phrases are all found" {
  expect found(["peanut", "peanut butter", "butter", "PEANUT"], "peanut butter")
    == "0=peanut; 1=peanut butter; 2=butter; 3=peanut"
}

test "a phrase spans hyphens and line breaks, but not commas or sentences" {
  between = each("-", "\n", "   ", " (")
  expect found(["soy milk"], "soy{between}milk") == "0=soy{between}milk"
  expect found(["soy milk"], "soy, milk, soy. Milk") == ""
}

test "a phrase is found even if a longer one that starts with it is cut by a comma" {
  expect found(["soy", "soy milk", "milk"], "soy, milk") == "0=soy; 2=milk"
}

test "a ligature that stands for several words is still one word" {
  expect found(["صلى الله", "nut"], "\u{fdfa} nut") == "1=nut"
}

type Syllable = a | aa | b

test "finds what comparing words at each position finds" (
  phrases: List<(Syllable, Syllable?)>,
  syllables: List<Syllable>,
) {
  lists: List<List<Syllable>> = phrases.map(((x, y)) => if y is some(z) { [x, z] } else { [x] })
  var expected = List<(Int, Int, Int)>()
  for index, list in lists {
    for first in 0..syllables.size {
      if syllables[first..].first_items(list.size) == list {
        expected.push((index, first, first + list.size - 1))
      }
    }
  }

  texts = lists.map(list => list.map(syllable => syllable.name).join(" "))
  words = Prose(syllables.map(syllable => syllable.name).join(" ")).words
  hits = glossary_of(texts.map(text => text[..])).find(words)
  expect hits.map(hit => (hit.meaning, Int(hit.span.first), Int(hit.span.last))).sorted()
    == expected
}
