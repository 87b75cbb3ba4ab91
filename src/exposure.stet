// Decides which mentions of one allergen, in one dish or notice, expose a student to it.
import ./free_of
import ./labels { Labels }
import ./prose { Span }
import ./rules

// Returns the phrases to cite, in the order that they were written. `is_disclaimed` says that a
// disclaimer applies, which may be in another text.
pub fn exposing_phrases(labels: Labels, mentions: [Span], is_disclaimed: Bool) -> List<Span> {
  // Every mention is cited, unless it's part of a mention of the same allergen that's suppressed.
  claim every mention in mentions {
    is_covered(mention, result) or any named in mentions {
      not is_disclaimed
        and named.covers(mention)
        and rules.may_be_suppressed(labels.prose.words, named)
    }
  }

  // Nothing is cited that doesn't have a mention in it.
  claim every phrase in result {
    any mention in mentions { phrase.covers(mention) }
  }

  outermost(
    outermost(mentions).filter_map(mention => exposing_phrase(labels, mention, is_disclaimed))
  )
}

spec fn is_covered(span: Span, spans: [Span]) -> Bool {
  any outer in spans { outer.first <= span.first and span.last <= outer.last }
}

// Returns the phrase to cite for a mention, or none if a free-of phrase suppresses it.
fn exposing_phrase(labels: Labels, mention: Span, is_disclaimed: Bool) -> Span? {
  claim if result is some(phrase) {
    phrase.covers(mention)
  } else {
    not is_disclaimed and rules.may_be_suppressed(labels.prose.words, mention)
  }

  label = free_of.around(labels.prose.words, mention)
  if labels.warning_before(mention) is some(warning) {
    // "May contain sesame, peanut-free" is two labels, and the first doesn't name peanuts.
    is_separate = label is some(free)
      and free.form is not :spaced
      and labels.is_past_clause_of(warning, mention)
    if not is_separate { return warning.joined(mention) }
  }

  free = label else return mention
  if labels.doubt_about(free.span) is some(doubt) { return doubt.joined(free.span) }
  if is_disclaimed { free.span } else { none }
}

// Drops each span that's inside another, as "peanut" is inside "peanut butter".
fn outermost(spans: [Span]) -> List<Span> {
  claim every span in spans { is_covered(span, result) }
  claim every span in result { spans.has(span) }

  if spans.size <= 1 { return copy spans }
  var kept = List<Span>()
  for span in spans.sorted_by(span => (span.first, -span.last)) {
    if not (kept.last() is some(previous) and previous.covers(span)) { kept.push(span) }
  }

  kept
}
