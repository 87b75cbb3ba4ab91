// Whole-word matching alone would let "peanuts" past a list that says "peanut". So each synonym is
// also searched for in its regular English plural or singular. A form that isn't a real word, such
// as "hummu", does no harm.
import ./phrase { Phrase }

// The forms include the synonym itself.
pub fn forms_of(synonym: Phrase) -> List<Phrase> {
  last = synonym.keys.size - 1
  forms_of_word(synonym.keys[last]).map(form => {
    var keys = synonym.keys
    keys[last] = form
    Phrase { keys }
  })
}

fn forms_of_word(key: Str) -> List<Text> {
  var forms: List<Text> = [key, "{key}s"]
  if takes_es(key) { forms.push("{key}es") }
  if key.strip_suffix("y") is some(stem) { forms.push("{stem}ies") }

  // A short word, such as the "s" of "Reese's", isn't a plural.
  if key.size > 3 {
    if key.strip_suffix("s") is some(stem) { forms.push(stem) }
    if key.strip_suffix("es") is some(stem) and takes_es(stem) { forms.push(stem) }
    if key.strip_suffix("ies") is some(stem) { forms.push("{stem}y") }
  }

  forms
}

fn takes_es(singular: Str) -> Bool {
  ["s", "x", "z", "ch", "sh", "o"].any(ending => singular.ends_with(ending))
}
