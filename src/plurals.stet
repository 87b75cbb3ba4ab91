// Whole-word matching alone would let "peanuts" past a list that says "peanut". So each synonym is
// also searched for in its regular English plural or singular. A form that isn't a real word, such
// as "hummu", does no harm.
import ./prose { Prose, Span }

// The forms include the synonym itself, which has to have a word in it.
pub fn forms_of(synonym: Str) -> List<Text> {
  prose = Prose(synonym)
  words = prose.quote(Span { first: 0, last: prose.words.size - 1 }).lower_ascii()
  var forms: List<Text> = [synonym, "{words}s"]
  if takes_es(words) { forms.push("{words}es") }
  if words.strip_suffix("y") is some(stem) { forms.push("{stem}ies") }

  // A short word, such as the "s" of "Reese's", isn't a plural.
  if prose.words[prose.words.size - 1].key.size > 3 {
    if words.strip_suffix("s") is some(stem) { forms.push(stem) }
    if words.strip_suffix("es") is some(stem) and takes_es(stem) { forms.push(stem) }
    if words.strip_suffix("ies") is some(stem) { forms.push("{stem}y") }
  }

  forms
}

fn takes_es(singular: Str) -> Bool {
  ["s", "x", "z", "ch", "sh", "o"].any(ending => singular.ends_with(ending))
}

test "a singular and its plural each lead to the other" {
  (singular, plural) = each(
    ("tree nut", "tree nuts"),
    ("egg", "eggs"),
    ("peach", "peaches"),
    ("tomato", "tomatoes"),
    ("anchovy", "anchovies"),
    ("cookie", "cookies"),
  )
  expect forms_of(singular).has(plural)
  expect forms_of(plural).has(singular)
  expect forms_of("{plural.upper_ascii()}.").has(singular)
}

test "other words aren't forms" {
  expect forms_of("cod") == ["cod", "cods"]
  expect not forms_of("pines").has("pin")
  expect not forms_of("Reese's").has("reese'")
}
