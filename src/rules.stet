// The rules of NOTES.md, as terms for claims. None of this is built into the program.
import ./prose { Span, Word }

// Rule 3: whether the mention is in a free-of phrase of its own, with nothing between its words but
// spaces and hyphens.
pub spec fn is_in_free_of(words: [Word], mention: Span) -> Bool {
  is_unbroken(words, mention)
    and (is_before_free(words, mention) or is_after_free_of(words, mention))
}

pub spec fn is_unbroken(words: [Word], span: Span) -> Bool {
  span.last < words.size
    and every at in span.first + 1..span.last + 1 { words[at].gap_before is :space | :joiner }
}

// As in "peanut-free" or "peanut free".
pub spec fn is_before_free(words: [Word], mention: Span) -> Bool {
  words.get(mention.last + 1) is some(next)
    and next.key == "free"
    and next.gap_before is :space | :joiner
}

// As in "free of peanuts" or "free from peanuts".
pub spec fn is_after_free_of(words: [Word], mention: Span) -> Bool {
  2 <= mention.first < words.size
    and words[mention.first - 2].key == "free"
    and words[mention.first - 1].key is "of" | "from"
    and words[mention.first - 1].gap_before is :space
    and words[mention.first].gap_before is :space
}
