// Decides which mentions of one allergen, in one dish, expose a student to it.
import ./labels { Labels }
import ./prose { Span }

// Returns the phrases to cite, in the order that they were written.
pub fn exposing_phrases(dish: Labels, mentions: [Span]) -> List<Span> {
  outermost(outermost(mentions).map(mention => exposing_phrase(dish, mention)))
}

fn exposing_phrase(dish: Labels, mention: Span) -> Span {
  if dish.warning_before(mention) is some(warning) { warning.joined(mention) } else { mention }
}

// Drops each span that's inside another, as "peanut" is inside "peanut butter".
fn outermost(spans: [Span]) -> List<Span> {
  var kept = List<Span>()
  for span in spans.sorted_by(span => (span.first, -span.last)) {
    if not (kept.last() is some(previous) and previous.covers(span)) { kept.push(span) }
  }

  kept
}
