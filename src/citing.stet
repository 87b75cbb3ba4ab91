// Gathers each student's exposures from one text, which is a dish or a notice, and decides what's
// cited under an unsafe dish.
import ./exposure { Exposure, cites_all, exposures_to }
import ./labels { Labels }
import ./prose { Prose }
import ./rules
import ./search { Allergy, Findings }
import ./students { Allergen, Student }

pub data Disclaimer { phrase: Text, notice_line: Size? }

pub fn disclaimer_in(labels: Labels, notice_line: Size?) -> Disclaimer? {
  claim (result is none) == (labels.disclaimer is none)
  claim if result is some(found) { found.is_in(labels.prose, notice_line) }

  Disclaimer { phrase: labels.prose.quote(try labels.disclaimer), notice_line }
}

pub spec fn Disclaimer.is_in(self, text: Prose, notice_line: Size?) -> Bool {
  opaque
  @notice_line == notice_line and text.text.contains(@phrase)
}

// One line under an unsafe dish. It quotes an exposure, or the disclaimer that made it one.
pub data Citation { allergen: Str, phrase: Str, notice_line: Size? }

// Returns what to cite for one student's exposures to a dish, in order. A free-of phrase doesn't
// show by itself why it's unsafe, so the disclaimer is cited too, once for each such allergen.
// A verdict doesn't keep these, since one notice can add a line to every dish for every student.
pub fn citations(exposures: [Exposure], disclaimer: Disclaimer?) -> List<Citation> {
  var cited = exposures.map(found => Citation {
    allergen: found.allergen,
    phrase: found.phrase,
    notice_line: found.notice_line,
  })

  reason = disclaimer else return cited
  var explained = Set<Text>()
  for found in exposures {
    if found.needs_disclaimer and explained.add(found.allergen) {
      cited.push(Citation {
        allergen: found.allergen,
        phrase: reason.phrase,
        notice_line: reason.notice_line,
      })
    }
  }

  // The sort is stable, so it only moves the disclaimer up to follow its own text's other phrases.
  if not explained.is_empty() { cited.sort_by(citation => citation.text_rank()) }
  cited
}

// The dish's own text comes first, and then its notices by their lines, which count from 1.
fn Citation.text_rank(self) -> Size { @notice_line else 0 }

// Leaves out the students who aren't exposed to anything.
pub type ExposuresByStudent = Map<Size, List<Exposure>>

// Puts each student's further exposures after those that they have.
pub fn add_all(edit by_student: ExposuresByStudent, more: ExposuresByStudent) {
  claim is_joined(by_student, old by_student, more)

  for student, exposures in more {
    invariant every at: Size {
      is_done = more.has(at) and not _rest.has(at)
      by_student.has(at) == ((old by_student).has(at) or is_done)
        and (by_student.get(at) else [])
          == ((old by_student).get(at) else []) + (if is_done { more.get(at) else [] } else { [] })
    }

    by_student.get_or_insert(student, []).extend(exposures)
  }
}

pub spec fn is_joined(
  both: ExposuresByStudent,
  first: ExposuresByStudent,
  second: ExposuresByStudent,
) -> Bool {
  every student: Size {
    both.has(student) == (first.has(student) or second.has(student))
      and (both.get(student) else [])
        == (first.get(student) else []) + (second.get(student) else [])
  }
}

// Whether each student has all that the text exposes them to, and only phrases from the text.
pub spec fn are_exposures_from_text(
  text: Prose,
  notice_line: Size?,
  by_student: ExposuresByStudent,
  going: [Student],
  is_disclaimed: Bool,
) -> Bool {
  (every at, exposures in by_student {
    at < going.size
      and exposures.size > 0
      and every found in exposures { found.is_cited_from(going[at], text, notice_line) }
  })
    and every at, student in going {
      misses_nothing(by_student.get(at) else [], student, text, notice_line, is_disclaimed)
    }
}

pub spec fn misses_nothing(
  exposures: [Exposure],
  student: Student,
  text: Prose,
  notice_line: Size?,
  is_disclaimed: Bool,
) -> Bool {
  opaque
  every allergen in student.allergens {
    cites_all(exposures, allergen, text, notice_line, is_disclaimed)
  }
}

pub fn exposures_by_student(
  going: [Student],
  findings: Findings,
  labels: Labels,
  notice_line: Size?,
  is_disclaimed: Bool,
) -> ExposuresByStudent {
  proved require findings.has_mentions_of(going, labels.prose.words)
  claim are_exposures_from_text(labels.prose, notice_line, result, going, is_disclaimed)

  spec text = labels.prose
  var by_student = ExposuresByStudent()
  for allergy, spans in findings.mentions {
    invariant every at, exposures in by_student {
      at < going.size
        and exposures.size > 0
        and every found in exposures { found.is_cited_from(going[at], text, notice_line) }
    }

    invariant every done: Allergy {
      if done.among(going) is some(allergen) and not _rest.has(done) {
        cites_all(by_student.get(done.student) else [], allergen, text, notice_line, is_disclaimed)
      }
    }

    found = exposures_to(
      going[allergy.student].allergens[allergy.allergen],
      labels,
      spans,
      notice_line,
      is_disclaimed,
    )
    proof citing_more_misses_nothing(
      by_student.get(allergy.student) else [],
      found,
      text,
      notice_line,
      is_disclaimed,
    )
    if not found.is_empty() { by_student.get_or_insert(allergy.student, []).append(found) }
  }

  prove every at, student in going {
    every index, allergen in student.allergens {
      Allergy { student: at, allergen: index }.among(going) == allergen
        and cites_all(by_student.get(at) else [], allergen, text, notice_line, is_disclaimed)
    }
  }

  by_student
}

proof fn citing_more_misses_nothing(
  some_found: [Exposure],
  more: [Exposure],
  text: Prose,
  notice_line: Size?,
  is_disclaimed: Bool,
) {
  claim every allergen: Allergen {
    if cites_all(some_found, allergen, text, notice_line, is_disclaimed)
        or cites_all(more, allergen, text, notice_line, is_disclaimed) {
      cites_all(some_found + more, allergen, text, notice_line, is_disclaimed)
    }
  }
}

pub proof fn joining_misses_nothing(
  first: [Exposure],
  second: [Exposure],
  student: Student,
  text: Prose,
  notice_line: Size?,
  is_disclaimed: Bool,
) {
  claim if misses_nothing(first, student, text, notice_line, is_disclaimed)
      or misses_nothing(second, student, text, notice_line, is_disclaimed) {
    misses_nothing(first + second, student, text, notice_line, is_disclaimed)
  }
}

// A disclaimer only adds to what has to be cited, and a text's own has been allowed for already.
pub proof fn disclaimer_asks_more(
  exposures: [Exposure],
  student: Student,
  text: Prose,
  notice_line: Size?,
) {
  spec as_written = misses_nothing(exposures, student, text, notice_line, false)
  spec if_disclaimed = misses_nothing(exposures, student, text, notice_line, true)
  claim if if_disclaimed { as_written }
  claim if as_written and rules.has_disclaimer(text.words) { if_disclaimed }
}
