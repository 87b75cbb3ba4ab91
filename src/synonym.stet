// One name for an allergen: how it's read, and what it matches.
import unicode
import ./layout { Line }
import ./phrase { Phrase }
import ./plurals
import ./prose { Prose }

// `text` is as the nurse wrote it. `spellings` has its words, and then those without apostrophes.
pub data Synonym { text: Text, spellings: List<Phrase> } where spellings.size > 0

// The text has to have a word in it.
pub fn Synonym.new(text: Str) -> Synonym {
  bare = prose.without_apostrophes(text)
  Synonym {
    text,
    spellings: if bare == text { [Phrase(text)] } else { [Phrase(text), Phrase(bare)] },
  }
}

pub spec fn Synonym.has_form(self, form: Phrase) -> Bool {
  any spelling in @spellings { plurals.is_form_of(form, spelling) }
}

// Returns the phrases to search for.
pub fn Synonym.forms(self) -> List<Phrase> {
  claim every form: Phrase { result.has(form) == @has_form(form) }

  @spellings.flat_map(spelling => plurals.forms_of(spelling))
}

// Reads the names between a line's commas, of which there needn't be any. `if_none` is the message
// for the word "none".
pub fn read_all(line: Line, if_none: Str) -> List<Synonym> {
  var synonyms = List<Synonym>()
  for part in line.text.split(',') {
    synonym = unicode.trim(part)
    if synonym.is_empty() { continue }
    if says_none(synonym) { fail line.mistake(if_none) }

    if is_remark(synonym) {
      fail line.mistake("\"{synonym}\" isn't a food, so list only foods")
    }

    if not is_one_name(synonym) {
      fail line.mistake(
        "\"{synonym}\" isn't one name: put only commas between names, and spaces or hyphens within one"
      )
    }

    synonyms.push(Synonym(synonym))
  }

  synonyms
}

pub fn says_none(text: Str) -> Bool { prose.keys_in(text) is ["none"] }

// No menu would match "peanut allergy", "no peanuts" or "TBC", so every dish would look safe.
fn is_remark(synonym: Str) -> Bool {
  keys = prose.keys_in(synonym)
  keys is ["no", ..] or keys.any(key => remark_words.has(key))
}

const remark_words: List<Text> = [
  "allergy", "allergies", "allergic", "intolerance", "intolerant", "tbc", "tba", "tbd", "unknown",
  "pending",
]

// A name would match nothing if it were run together with another, as in "soy/soya", or with a word
// that links the list, as in "almond, and walnut".
fn is_one_name(synonym: Str) -> Bool {
  name = Prose(synonym)
  not name.words.is_empty() and every at in 1..name.words.size { continues_name(name, at) }
}

fn continues_name(name: Prose, at: Size) -> Bool {
  pair = name.words[at - 1..at + 1]
  match name.words[at].gap_before {
    :joiner => true
    :space => not pair.any(word => linking_words.has(word.key))
    else => name.text_after(at - 1) == "&" and pair.any(word => word.key.size == 1)  // M&M's
  }
}

const linking_words: List<Text> = [
  "and", "or", "nor", "plus", "also", "as", "aka", "like", "including", "includes", "incl",
  "especially", "eg", "ie", "etc",
]
