// Recognizes the wording that says a dish is free of an allergen. This is the only code that can
// clear a mention, so whatever is ambiguous doesn't count.
import ./prose { Span, Word }

pub type Form =
  | hyphenated  // peanut-free
  | spaced      // peanut free
  | leading     // free of peanuts, or free from peanuts

// `span` has the mention and the wording beside it.
pub data FreeOf { form: Form, span: Span }

pub fn around(words: [Word], mention: Span) -> FreeOf? {
  is_unbroken =
    words[mention.first + 1..mention.last + 1].all(word => { word.gap_before is :space | :joiner })

  if is_unbroken { trailing(words, mention) else leading(words, mention) } else { none }
}

fn trailing(words: [Word], mention: Span) -> FreeOf? {
  free = try words.get(mention.last + 1)
  if free.key != "free" { return none }
  span = Span { ..mention, last: mention.last + 1 }
  next = words.get(mention.last + 2)
  if next?.gap_before == :joiner { return none }  // egg free-range
  match free.gap_before {
    :joiner => FreeOf { form: :hyphenated, span }
    :space if not (next is some(word) and changes_free(word)) => FreeOf { form: :spaced, span }
    else => none
  }
}

// Whether the word gives the "free" before it another meaning, as in "egg free range", "walnuts
// free of shell" or "milk free with every meal".
fn changes_free(word: Word) -> Bool {
  word.gap_before is :space | :line_break
    and word.key is "range" | "run" | "of" | "from" | "with" | "for" | "to" | "refill" | "refills"
}

fn leading(words: [Word], mention: Span) -> FreeOf? {
  free = try words.get(mention.first - 2)
  link = words[mention.first - 1]
  if free.key != "free" or free.gap_before is :joiner { return none }  // gluten-free from almonds
  if link.gap_before is not :space or words[mention.first].gap_before is not :space { return none }

  // A dish that's free of egg yolk may have egg in it, and a Free From almond cake has almonds.
  if link.key is "of" | "from" and ends_name(words.get(mention.last + 1)) {
    FreeOf { form: :leading, span: Span { ..mention, first: mention.first - 2 } }
  } else {
    none
  }
}

fn ends_name(next: read Word?) -> Bool {
  word = next else return true
  word.gap_before is :symbol | :comma | :stop or word.key is "and" | "or" | "but"
}
