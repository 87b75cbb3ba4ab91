// Quotes the phrases in one text that expose each student.
import ./exposure
import ./labels { Labels }
import ./prose { Prose, Span }
import ./rules
import ./search { Allergy, Findings }
import ./students { Allergen, Student }

// `phrase` is as the caterer wrote it. `notice_line` is none if it's in the dish's own text.
pub data Exposure {
  allergen: Text,
  phrase: Text,
  notice_line: Size? = none,
  is_taken_back: Bool = false,  // it's a free-of phrase, and its disclaimer is in another text
}

pub data Disclaimer { phrase: Text, notice_line: Size? }

pub fn disclaimer_in(labels: Labels, notice_line: Size?) -> Disclaimer? {
  Disclaimer { phrase: labels.dish.quote(try labels.disclaimer), notice_line }
}

// Leaves out the students who aren't exposed to anything.
pub type ExposuresByStudent = Map<Size, List<Exposure>>

// Puts each student's further exposures after those that they have.
pub fn add_all(edit by_student: ExposuresByStudent, more: ExposuresByStudent) {
  for student, exposures in more { by_student.get_or_insert(student, []).extend(exposures) }
}

pub spec fn misses_nothing(exposures: [Exposure], student: Student, dish: Prose) -> Bool {
  opaque
  every allergen in student.allergens { cites_all(exposures, allergen, dish) }
}

spec fn cites_all(exposures: [Exposure], allergen: Allergen, dish: Prose) -> Bool {
  opaque
  every mention: Span {
    if rules.must_be_cited(dish.words, allergen, mention) {
      any found in exposures {
        found.allergen == allergen.name and found.quotes(dish, mention)
      }
    }
  }
}

// Whether the phrase is whole words of the dish, with the mention among them.
spec fn Exposure.quotes(self, dish: Prose, mention: Span) -> Bool {
  any span: Span { span.covers(mention) and dish.is_quote(span, @phrase) }
}

pub spec fn are_cited_from(exposures: [Exposure], student: Student, dish: Prose) -> Bool {
  exposures.size > 0 and every found in exposures {
    any allergen in student.allergens { found.shows(allergen, dish) }
  }
}

spec fn Exposure.shows(self, allergen: Allergen, dish: Prose) -> Bool {
  opaque
  @allergen == allergen.name and dish.text.contains(@phrase) and any mention: Span {
    rules.is_mention(dish.words, allergen, mention) and @quotes(dish, mention)
  }
}

pub fn exposures_by_student(
  going: [Student],
  findings: Findings,
  labels: Labels,
  notice_line: Size?,
  is_disclaimed: Bool,
) -> ExposuresByStudent {
  proved require findings.has_mentions_of(going, labels.dish.words)
  claim every at, exposures in result {
    at < going.size and are_cited_from(exposures, going[at], labels.dish)
  }

  claim every at, student in going { misses_nothing(result.get(at) else [], student, labels.dish) }

  spec dish = labels.dish
  var by_student = ExposuresByStudent()
  prove every allergy: Allergy {
    if allergy.among(going) is some(allergen) and not findings.mentions.has(allergy) {
      cites_all([], allergen, dish)
    }
  }

  for allergy, spans in findings.mentions {
    invariant every at, exposures in by_student {
      at < going.size and are_cited_from(exposures, going[at], dish)
    }

    invariant every done: Allergy {
      if done.among(going) is some(allergen) and not _rest.has(done) {
        cites_all(by_student.get(done.student) else [], allergen, dish)
      }
    }

    found = exposures_to(
      going[allergy.student].allergens[allergy.allergen],
      labels,
      spans,
      notice_line,
      is_disclaimed,
    )
    proof citing_more_misses_nothing(by_student.get(allergy.student) else [], found, dish)
    if not found.is_empty() { by_student.get_or_insert(allergy.student, []).append(found) }
  }

  prove every at, student in going {
    every index, allergen in student.allergens {
      Allergy { student: at, allergen: index }.among(going) == allergen
        and cites_all(by_student.get(at) else [], allergen, dish)
    }
  }

  by_student
}

fn exposures_to(
  allergen: Allergen,
  labels: Labels,
  mentions: [Span],
  notice_line: Size?,
  is_disclaimed: Bool,
) -> List<Exposure> {
  proved require every span: Span {
    mentions.has(span) == rules.is_mention(labels.dish.words, allergen, span)
  }

  claim cites_all(result, allergen, labels.dish)
  claim every found in result { found.shows(allergen, labels.dish) }

  as_written = exposure.exposing_phrases(labels, mentions, is_disclaimed: false)
  if not is_disclaimed {
    return as_written.map(span => Exposure {
      allergen: allergen.name,
      phrase: labels.dish.quote(span),
      notice_line,
    })
  }

  exposing_anyway = Set.of(as_written)
  exposure.exposing_phrases(labels, mentions, is_disclaimed: true).map(span => Exposure {
    allergen: allergen.name,
    phrase: labels.dish.quote(span),
    notice_line,
    is_taken_back: not exposing_anyway.has(span),
  })
}

proof fn citing_more_misses_nothing(some_found: [Exposure], more: [Exposure], dish: Prose) {
  claim every allergen: Allergen {
    if cites_all(some_found, allergen, dish) or cites_all(more, allergen, dish) {
      cites_all(some_found + more, allergen, dish)
    }
  }
}
