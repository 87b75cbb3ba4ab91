// Decides which mentions of one allergen, in one dish, expose a student to it.
import ./free_of
import ./labels { Labels }
import ./prose { Span }

// Returns the phrases to cite, in the order that they were written.
pub fn exposing_phrases(labels: Labels, mentions: [Span]) -> List<Span> {
  outermost(outermost(mentions).filter_map(mention => exposing_phrase(labels, mention)))
}

// Returns the phrase to cite for a mention, or none if a free-of phrase suppresses it.
fn exposing_phrase(labels: Labels, mention: Span) -> Span? {
  label = free_of.around(labels.dish.words, mention)
  if labels.warning_before(mention) is some(warning) {
    // "May contain sesame, peanut-free" is two labels, and the first doesn't name peanuts.
    is_separate = label is some(free)
      and free.form is not :spaced
      and labels.is_past_clause_of(warning, mention)
    if not is_separate { return warning.joined(mention) }
  }

  free = label else return mention
  labels.doubt_about(free.span).map(doubt => doubt.joined(free.span))
}

// Drops each span that's inside another, as "peanut" is inside "peanut butter".
fn outermost(spans: [Span]) -> List<Span> {
  var kept = List<Span>()
  for span in spans.sorted_by(span => (span.first, -span.last)) {
    if not (kept.last() is some(previous) and previous.covers(span)) { kept.push(span) }
  }

  kept
}
