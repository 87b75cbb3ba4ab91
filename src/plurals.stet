// Whole-word matching alone would let "peanuts" past a list that says "peanut". So each synonym is
// also searched for in its regular English plural or singular. A form that isn't a real word, such
// as "hummu", does no harm.
import ./phrase { Phrase }

// Whether the phrase is the synonym, or is the same but for the number of its last word, of any one
// other word, or of both.
pub spec fn is_form_of(form: Phrase, synonym: Phrase) -> Bool {
  last = synonym.keys.size - 1
  form.keys.size == synonym.keys.size and any changed in 0..=last {
    every at, key in synonym.keys {
      if at == changed or at == last {
        is_form_of_word(form.keys[at], key)
      } else {
        form.keys[at] == key
      }
    }
  }
}

spec fn is_form_of_word(form: [u8], key: [u8]) -> Bool {
  form == key or is_plural_of(form, key) or (form.size > 0 and is_plural_of(key, form))
}

spec fn is_plural_of(plural: [u8], singular: [u8]) -> Bool {
  plural == singular + "s"
    or (plural == singular + "es" and ends_like_peach(singular))
    or (singular.ends_with("y") and plural == singular[..singular.size - 1] + "ies")
}

spec fn ends_like_peach(word: [u8]) -> Bool {
  word.last() is some('s' | 'x' | 'z' | 'o') or word.ends_with("ch") or word.ends_with("sh")
}

pub fn forms_of(synonym: Phrase) -> List<Phrase> {
  claim every form: Phrase { result.has(form) == is_form_of(form, synonym) }
  claim result.has(synonym)

  last = synonym.keys.size - 1
  var starts: List<Phrase> = [synonym]
  for at in 0..last {
    starts.append(with_forms_at(synonym, at).filter(form => form != synonym))
  }

  starts.flat_map(start => with_forms_at(start, last))
}

// Returns the phrase with each form of one of its words.
fn with_forms_at(words: Phrase, at: Size) -> List<Phrase> {
  forms_of_word(words.keys[at]).map(form => {
    var keys = words.keys
    keys[at] = form
    Phrase { keys }
  })
}

// The harm, apart from the rule: it can't matter which of two forms the nurse happened to list.
pub proof fn forms_lead_back(listed: Text, other: Text) {
  require listed.size > 0
  claim if forms_of_word(listed).has(other) { forms_of_word(other).has(listed) }
}

fn forms_of_word(key: Str) -> List<Text> {
  claim every form: Text { result.has(form) == is_form_of_word(form, key) }

  var forms: List<Text> = [key, "{key}s"]
  if takes_es(key) { forms.push("{key}es") }
  if key.strip_suffix("y") is some(stem) { forms.push("{stem}ies") }

  // A lone "s", such as that of "Reese's", has no singular.
  if key.strip_suffix("s") is some(stem) and not stem.is_empty() { forms.push(stem) }
  if key.strip_suffix("es") is some(stem) and takes_es(stem) { forms.push(stem) }
  if key.strip_suffix("ies") is some(stem) { forms.push("{stem}y") }
  forms
}

fn takes_es(singular: Str) -> Bool {
  claim result == ends_like_peach(singular)

  ["s", "x", "z", "ch", "sh", "o"].any(ending => singular.ends_with(ending))
}
