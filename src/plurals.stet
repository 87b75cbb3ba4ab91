// Whole-word matching alone would let "peanuts" past a list that says "peanut". So each synonym is
// also searched for in its regular English plural or singular. A form that isn't a real word, such
// as "hummu", does no harm.
import ./phrase { Phrase }

// Whether the phrase is the synonym, or is the same but for the number of its last word, of any one
// other word, or of both.
pub spec fn is_form_of(form: Phrase, synonym: Phrase) -> Bool {
  opaque
  last = synonym.keys.size - 1
  any changed in 0..=last { changes_only(form, synonym, changed, last) }
}

// Whether the words at these two places, which may be one, are forms, and the rest are the same.
spec fn changes_only(form: Phrase, words: Phrase, one: Int, other: Int) -> Bool {
  opaque
  form.keys.size == words.keys.size and every at, key in words.keys {
    if at == one or at == other {
      is_form_of_word(form.keys[at], key)
    } else {
      form.keys[at] == key
    }
  }
}

spec fn is_form_of_word(form: [u8], key: [u8]) -> Bool {
  form == key or is_plural_of(form, key) or (form.size > 0 and is_plural_of(key, form))
}

spec fn is_plural_of(plural: [u8], singular: [u8]) -> Bool {
  plural == singular + "s"
    or (plural == singular + "es" and ends_like_peach(singular))
    or (singular.ends_with("y") and plural == singular[..singular.size - 1] + "ies")
}

spec fn ends_like_peach(word: [u8]) -> Bool {
  word.last() is some('s' | 'x' | 'z' | 'o') or word.ends_with("ch") or word.ends_with("sh")
}

pub fn forms_of(synonym: Phrase) -> List<Phrase> {
  claim every form: Phrase { result.has(form) == is_form_of(form, synonym) }
  claim result.has(synonym)

  last = synonym.keys.size - 1
  var starts: List<Phrase> = [synonym]
  for at in 0..last {
    invariant every start: Phrase {
      starts.has(start)
        == (start == synonym or any done in 0..at { changes_only(start, synonym, done, done) })
    }

    starts.append(with_forms_at(synonym, at).filter(form => form != synonym))
  }

  forms = starts.flat_map(start => with_forms_at(start, last))
  prove every form: Phrase {
    forms.has(form) == any start in starts { changes_only(form, start, last, last) }
  }

  prove every start in starts {
    every form: Phrase {
      every changed in 0..last {
        if changes_only(start, synonym, changed, changed)
            and changes_only(form, start, last, last) {
          changes_only(form, synonym, changed, last)
        }
      }
    }
  } by {
    changes_join(form, start, synonym, changed, last)
  }

  prove every form: Phrase {
    every changed in 0..last {
      if changes_only(form, synonym, changed, last) { forms.has(form) }
    }
  } by {
    changes_split(form, synonym, changed, last)
  }

  forms
}

proof fn changes_join(form: Phrase, start: Phrase, words: Phrase, one: Int, other: Int) {
  require one != other
  claim if changes_only(start, words, one, one) and changes_only(form, start, other, other) {
    changes_only(form, words, one, other)
  }
}

proof fn changes_split(form: Phrase, words: Phrase, one: Int, other: Int) {
  require 0 <= one < other < words.keys.size
  claim if changes_only(form, words, one, other) {
    any start: Phrase {
      changes_only(start, words, one, one) and changes_only(form, start, other, other)
    }
  }

  if changes_only(form, words, one, other) {
    start = Phrase { keys: form.keys[..other] + words.keys[other..] }
    prove changes_only(start, words, one, one) and changes_only(form, start, other, other)
  }
}

// Returns the phrase with each form of one of its words.
fn with_forms_at(words: Phrase, at: Size) -> List<Phrase> {
  require at < words.keys.size
  claim every form: Phrase { result.has(form) == changes_only(form, words, at, at) }

  forms_of_word(words.keys[at]).map(form => {
    var keys = words.keys
    keys[at] = form
    Phrase { keys }
  })
}

// The harm, apart from the rule: it can't matter which of two forms the nurse happened to list.
pub proof fn forms_lead_back(listed: Text, other: Text) {
  require listed.size > 0
  claim if forms_of_word(listed).has(other) { forms_of_word(other).has(listed) }
}

fn forms_of_word(key: Str) -> List<Text> {
  claim every form: Text { result.has(form) == is_form_of_word(form, key) }

  var forms: List<Text> = [key, "{key}s"]
  if takes_es(key) { forms.push("{key}es") }
  if key.strip_suffix("y") is some(stem) { forms.push("{stem}ies") }

  // A lone "s", such as that of "Reese's", has no singular.
  if key.strip_suffix("s") is some(stem) and not stem.is_empty() { forms.push(stem) }
  if key.strip_suffix("es") is some(stem) and takes_es(stem) { forms.push(stem) }
  if key.strip_suffix("ies") is some(stem) { forms.push("{stem}y") }
  forms
}

fn takes_es(singular: Str) -> Bool {
  claim result == ends_like_peach(singular)

  ["s", "x", "z", "ch", "sh", "o"].any(ending => singular.ends_with(ending))
}
