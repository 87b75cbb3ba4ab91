// Decides which mentions of one allergen, in one dish, expose a student to it.
import ./prose { Span }

// Returns the phrases to cite, in the order that they were written.
pub fn exposing_phrases(mentions: [Span]) -> List<Span> { outermost(mentions) }

// Drops each span that's inside another, as "peanut" is inside "peanut butter".
fn outermost(spans: [Span]) -> List<Span> {
  var kept = List<Span>()
  for span in spans.sorted_by(span => (span.first, -span.last)) {
    if not (kept.last() is some(previous) and previous.covers(span)) { kept.push(span) }
  }

  kept
}
