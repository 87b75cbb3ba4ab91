// The rules of NOTES.md, as terms for claims. None of this is built into the program.
import ./cues { Cue }
import ./families { Family }
import ./phrase { Phrase, spelled }
import ./prose { Span, Word }
import ./students { Allergen, Student }
import ./synonym { Synonym }

// Rules 1 and 4: whether the span is one of the allergen's synonyms, as whole words.
pub spec fn is_mention(words: [Word], allergen: Allergen, span: Span) -> Bool {
  any synonym in allergen.synonyms {
    any form: Phrase { synonym.has_form(form) and form.is_at(words, span) }
  }
}

// A mention is let off only with itself or a longer name for the same allergen, as "peanut" is in
// "peanut butter-free". `is_disclaimed` says that a disclaimer applies, from any text.
pub spec fn must_be_cited(
  words: [Word],
  allergen: Allergen,
  span: Span,
  is_disclaimed: Bool,
) -> Bool {
  is_mention(words, allergen, span)
    and (is_disclaimed or not any named: Span {
      named.covers(span) and is_mention(words, allergen, named) and may_be_suppressed(words, named)
    })
}

// Whether the labels allow this mention to be left out of the report.
pub spec fn may_be_suppressed(words: [Word], mention: Span) -> Bool {
  is_in_free_of(words, mention) and not is_in_may_contain(words, mention)
}

// Rule 2: a may-contain phrase names all that's later in its sentence, whatever commas, colons,
// brackets or line breaks there are, except what has a label of its own.
pub spec fn is_in_may_contain(words: [Word], mention: Span) -> Bool {
  any warning: Span {
    Cue.warning.is_at(words, warning)
      and is_earlier_in_sentence(words, warning.last, mention.first)
      and not has_own_label(words, warning, mention)
  }
}

// As in "may contain sesame, peanut-free". It can't be the first item, or the bare "peanut free".
pub spec fn has_own_label(words: [Word], warning: Span, mention: Span) -> Bool {
  is_hyphenated = is_before_free(words, mention) and words[mention.last + 1].gap_before is :joiner
  (is_hyphenated or is_after_free_of(words, mention))
    and any at in warning.last + 2..mention.first + 1 { not runs_on(words[at]) }
}

// Whether the word plainly goes on with the clause of the word before it.
pub spec fn runs_on(word: Word) -> Bool {
  word.gap_before is :space | :joiner and word.key != "but" and word.key != "is"
}

pub spec fn is_earlier_in_sentence(words: [Word], earlier: Int, later: Int) -> Bool {
  0 <= earlier < later < words.size
    and every at in earlier + 1..later + 1 { words[at].gap_before is not :stop }
}

// Rule 3: whether the mention is in a free-of phrase of its own, with nothing between its words but
// spaces and hyphens, which its own text doesn't take back.
pub spec fn is_in_free_of(words: [Word], mention: Span) -> Bool {
  is_trailed =
    is_before_free(words, mention) and not is_taken_back(words, mention.first, mention.last + 1)
  is_led =
    is_after_free_of(words, mention) and not is_taken_back(words, mention.first - 2, mention.last)
  is_unbroken(words, mention) and (is_trailed or is_led)
}

pub spec fn is_unbroken(words: [Word], span: Span) -> Bool {
  span.last < words.size
    and every at in span.first + 1..span.last + 1 { words[at].gap_before is :space | :joiner }
}

// As in "peanut-free" or "peanut free".
pub spec fn is_before_free(words: [Word], mention: Span) -> Bool {
  words.get(mention.last + 1) is some(next)
    and next.key == "free"
    and next.gap_before is :space | :joiner
}

// As in "free of peanuts" or "free from peanuts", where the mention is all that the phrase names.
pub spec fn is_after_free_of(words: [Word], mention: Span) -> Bool {
  2 <= mention.first < words.size
    and words[mention.first - 2].key == "free"
    and words[mention.first - 1].key is "of" | "from"
    and words[mention.first - 1].gap_before is :space
    and words[mention.first].gap_before is :space
    and not (words.get(mention.last + 1) is some(next) and may_continue_name(next))
}

// As "yolk" does after "egg".
spec fn may_continue_name(word: Word) -> Bool {
  word.gap_before is :space | :joiner | :line_break and word.key is not "and" | "or" | "but"
}

// Whether a cue takes back the free-of phrase that runs from the word `first` to the word `last`.
pub spec fn is_taken_back(words: [Word], first: Int, last: Int) -> Bool {
  any cue: Span {
    (Cue.doubt_before.is_at(words, cue) and is_earlier_in_sentence(words, cue.last, first))
      or (Cue.doubt_after.is_at(words, cue) and is_earlier_in_sentence(words, last, cue.last))
      or is_disclaimer(words, cue)
  }
}

// As in "we can't guarantee", or a sentence that ends with "may contain traces".
pub spec fn is_disclaimer(words: [Word], span: Span) -> Bool {
  Cue.disclaimer.is_at(words, span)
    or (Cue.traces.is_at(words, span) and ends_sentence(words, span))
}

pub spec fn has_disclaimer(words: [Word]) -> Bool {
  any span: Span { is_disclaimer(words, span) }
}

pub spec fn ends_sentence(words: [Word], span: Span) -> Bool {
  span.last + 1 >= words.size or words[span.last + 1].gap_before is :stop
}

// Rule 8: whether `full` is the students of `listed`, each with just what their own lines bring in.
pub spec fn are_extended(all: [Family], listed: [Student], full: [Student]) -> Bool {
  full.size == listed.size and every at, own in listed {
    full[at].name == own.name
      and full[at].allergens.size == own.allergens.size
      and every line, allergen in own.allergens {
        is_extended(all, allergen, full[at].allergens[line])
      }
  }
}

pub spec fn is_extended(all: [Family], own: Allergen, full: Allergen) -> Bool {
  full.name == own.name and every name: Synonym {
    full.synonyms.has(name) == (own.synonyms.has(name) or is_brought_in(all, own, name))
  }
}

pub spec fn is_brought_in(all: [Family], own: Allergen, name: Synonym) -> Bool {
  any at, family in all {
    (is_brought_whole(all, own, at) and (family.names.has(name) or family.members.has(name)))
      or (is_wider(all, own, at) and family.names.has(name))
  }
}

pub spec fn is_brought_whole(all: [Family], own: Allergen, at: Int) -> Bool {
  is_named_or_below(all, own.synonyms, at)
}

// Whether any synonym on the line names this family, or one that leads to it.
pub spec fn is_named_or_below(all: [Family], line: [Synonym], at: Int) -> Bool {
  any start, family in all { overlap(family.names, line) and leads_to(all, start, at) }
}

// Whether this family would bring in the first synonym on the line.
pub spec fn is_wider(all: [Family], own: Allergen, at: Int) -> Bool {
  would_bring_in(all, at, own.synonyms[0])
}

pub spec fn would_bring_in(all: [Family], at: Int, name: Synonym) -> Bool {
  any end, family in all { leads_to(all, at, end) and holds(family, name) }
}

pub spec fn holds(family: Family, name: Synonym) -> Bool {
  has_same(family.names, name) or has_same(family.members, name)
}

pub spec fn is_in_no_family(all: [Family], own: Allergen) -> Bool {
  every at in 0..all.size {
    not is_brought_whole(all, own, at) and not is_wider(all, own, at)
  }
}

// Rule 11: whether the line's first synonym doesn't bring in this later one, which on a line of its
// own would bring in a name that the full line lacks.
pub spec fn loses_a_name(all: [Family], own: Allergen, later: Synonym) -> Bool {
  opaque
  not brings_in(all, own.synonyms[0], later) and any name: Synonym {
    is_brought_in(all, alone(later), name)
      and not own.synonyms.has(name)
      and not is_brought_in(all, own, name)
  }
}

// The same, by families and not by names. They only differ if two families share a name.
pub spec fn may_be_separate(all: [Family], own: Allergen, later: Synonym) -> Bool {
  not brings_in(all, own.synonyms[0], later) and lacks_wider_family(all, own, later)
}

pub spec fn lacks_wider_family(all: [Family], own: Allergen, later: Synonym) -> Bool {
  opaque
  any at in 0..all.size {
    would_bring_in(all, at, later)
      and not is_brought_whole(all, own, at)
      and not is_wider(all, own, at)
  }
}

// Whether the first, on a line of its own, would bring in a name that's the same as the other.
pub spec fn brings_in(all: [Family], first: Synonym, other: Synonym) -> Bool {
  opaque
  any at, family in all {
    (is_brought_whole(all, alone(first), at) and holds(family, other))
      or (is_wider(all, alone(first), at) and has_same(family.names, other))
  }
}

pub spec fn alone(name: Synonym) -> Allergen { Allergen { name: name.text, synonyms: [name] } }

// `any steps: Int` would cover only 64 bits, and then the proofs couldn't always take one step
// more. In a spec record, an Int has no limit.
pub spec data Depth { steps: Int }

// Whether one family is the other, or brings it in, at any depth.
pub spec fn leads_to(all: [Family], from: Int, to: Int) -> Bool {
  any depth: Depth { leads_within(all, from, to, depth.steps) }
}

pub spec fn leads_within(all: [Family], from: Int, to: Int, steps: Int) -> Bool {
  decreases steps

  from == to
    or (steps > 0 and any last in 0..all.size {
      leads_within(all, from, last, steps - 1) and includes(all, last, to)
    })
}

// Whether a member of the outer family is a name of the inner one.
pub spec fn includes(all: [Family], outer: Int, inner: Int) -> Bool {
  opaque
  0 <= outer < all.size and 0 <= inner < all.size and overlap(all[inner].names, all[outer].members)
}

pub spec fn overlap(these: [Synonym], those: [Synonym]) -> Bool {
  any name in those { has_same(these, name) }
}

pub spec fn has_same(names: [Synonym], other: Synonym) -> Bool {
  opaque
  any name in names { matches_whole(name, other) or matches_whole(other, name) }
}

// This is `is_mention` for all the words of another name, which has no comma or stop between them.
pub spec fn matches_whole(listed: Synonym, other: Synonym) -> Bool {
  opaque
  written = other.spellings[0]
  any form: Phrase {
    listed.has_form(form)
      and spelled(form.keys) == spelled(written.keys)
      and form.last_key() == written.last_key()
  }
}
