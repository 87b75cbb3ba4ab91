// Decides which mentions of one allergen, in one dish or notice, expose a student to it.
import ./free_of
import ./labels { Labels }
import ./prose { Prose, Span }
import ./rules
import ./students { Allergen, Student }

// `phrase` is as the caterer wrote it. `notice_line` is none if it's in the dish's own text.
pub data Exposure {
  allergen: Text,
  phrase: Text,
  notice_line: Size? = none,
  needs_disclaimer: Bool = false,  // it's a free-of phrase that only another text takes back
}

pub spec fn cites_all(
  exposures: [Exposure],
  allergen: Allergen,
  text: Prose,
  notice_line: Size?,
  is_disclaimed: Bool,
) -> Bool {
  opaque
  every mention: Span {
    if rules.must_be_cited(text.words, allergen, mention, is_disclaimed) {
      any found in exposures {
        found.allergen == allergen.name
          and found.notice_line == notice_line
          and found.quotes(text, mention)
      }
    }
  }
}

// Whether the phrase is whole words of the text, with the mention among them.
spec fn Exposure.quotes(self, text: Prose, mention: Span) -> Bool {
  any span: Span { span.covers(mention) and text.is_quote(span, @phrase) }
}

pub spec fn Exposure.is_cited_from(
  self,
  student: Student,
  text: Prose,
  notice_line: Size?,
) -> Bool {
  @notice_line == notice_line and any allergen in student.allergens { @shows(allergen, text) }
}

pub spec fn Exposure.shows(self, allergen: Allergen, text: Prose) -> Bool {
  opaque
  @allergen == allergen.name and text.text.contains(@phrase) and any mention: Span {
    rules.is_mention(text.words, allergen, mention) and @quotes(text, mention)
  }
}

// `is_disclaimed` says that a disclaimer applies, which may be in another text.
pub fn exposures_to(
  allergen: Allergen,
  labels: Labels,
  mentions: [Span],
  notice_line: Size?,
  is_disclaimed: Bool,
) -> List<Exposure> {
  proved require every span: Span {
    mentions.has(span) == rules.is_mention(labels.prose.words, allergen, span)
  }

  claim cites_all(result, allergen, labels.prose, notice_line, is_disclaimed)
  claim every found in result {
    found.notice_line == notice_line and found.shows(allergen, labels.prose)
  }

  as_written = exposing_phrases(labels, mentions, is_disclaimed: false)
  if not is_disclaimed {
    return as_written.map(span => Exposure {
      allergen: allergen.name,
      phrase: labels.prose.quote(span),
      notice_line,
    })
  }

  exposing_anyway = Set.of(as_written)
  exposing_phrases(labels, mentions, is_disclaimed: true).map(span => Exposure {
    allergen: allergen.name,
    phrase: labels.prose.quote(span),
    notice_line,
    needs_disclaimer: not exposing_anyway.has(span),
  })
}

// Returns the phrases to cite, in the order that they were written.
fn exposing_phrases(labels: Labels, mentions: [Span], is_disclaimed: Bool) -> List<Span> {
  // Every mention is cited, unless it's part of a mention of the same allergen that's suppressed.
  claim every mention in mentions {
    is_covered(mention, result) or any named in mentions {
      not is_disclaimed
        and named.covers(mention)
        and rules.may_be_suppressed(labels.prose.words, named)
    }
  }

  // Nothing is cited that doesn't have a mention in it.
  claim every phrase in result {
    any mention in mentions { phrase.covers(mention) }
  }

  outermost(
    outermost(mentions).filter_map(mention => exposing_phrase(labels, mention, is_disclaimed))
  )
}

spec fn is_covered(span: Span, spans: [Span]) -> Bool {
  any outer in spans { outer.first <= span.first and span.last <= outer.last }
}

// Returns the phrase to cite for a mention, or none if a free-of phrase suppresses it.
fn exposing_phrase(labels: Labels, mention: Span, is_disclaimed: Bool) -> Span? {
  claim if result is some(phrase) {
    phrase.covers(mention)
  } else {
    not is_disclaimed and rules.may_be_suppressed(labels.prose.words, mention)
  }

  label = free_of.around(labels.prose.words, mention)
  if labels.warning_before(mention) is some(warning) {
    // "May contain sesame, peanut-free" is two labels, and the first doesn't name peanuts.
    is_separate = label is some(free)
      and free.form is not :spaced
      and labels.is_past_clause_of(warning, mention)
    if not is_separate { return warning.joined(mention) }
  }

  free = label else return mention
  if labels.doubt_about(free.span) is some(doubt) { return doubt.joined(free.span) }
  if is_disclaimed { free.span } else { none }
}

// Drops each span that's inside another, as "peanut" is inside "peanut butter".
fn outermost(spans: [Span]) -> List<Span> {
  claim every span in spans { is_covered(span, result) }
  claim every span in result { spans.has(span) }

  if spans.size <= 1 { return copy spans }
  var kept = List<Span>()
  for span in spans.sorted_by(span => (span.first, -span.last)) {
    if not (kept.last() is some(previous) and previous.covers(span)) { kept.push(span) }
  }

  kept
}
