// Works out what a menu's notices say to the students, once for all of its dishes.
import ./citing { Disclaimer, ExposuresByStudent, exposures_by_student, misses_nothing }
import ./exposure { Exposure }
import ./labels { Labels }
import ./menu { Notice }
import ./prose { Prose }
import ./rules
import ./search { Allergy, Findings, Search }
import ./students { Student }

// Each student's exposures are in the notices' order. A dish's disclaimer takes back the notices'
// free-of phrases for that dish alone, so they're read both ways.
pub type Notices {
  pub readonly going: ProofOnly<List<Student>>,
  pub readonly source: ProofOnly<List<Notice>>,
  pub readonly mentioned: Set<Allergy>,
  pub readonly disclaimer: Disclaimer?,  // the first
  as_written: ExposuresByStudent,
  if_disclaimed: ExposuresByStudent,
}
  claim every allergy: Allergy { @mentioned.has(allergy) == mention(@source, allergy, @going) }
  claim is_disclaimer_of(@source, @disclaimer)
  claim are_exposures_from_notices(@source, @as_written, @going, false)
  claim are_exposures_from_notices(@source, @if_disclaimed, @going, true)

pub fn Notices.new(going: [Student], searcher: Search, notices: [Notice]) -> Notices {
  proved require searcher.going == going
  claim result.going == going and result.source == notices

  var mentioned = Set<Allergy>(), disclaimer: Disclaimer? = none
  var as_written = ExposuresByStudent(), if_disclaimed = ExposuresByStudent()
  for at, notice in notices {
    invariant every allergy: Allergy {
      mentioned.has(allergy) == mention(notices[..at], allergy, going)
    }

    invariant is_disclaimer_of(notices[..at], disclaimer)

    // Each student has just what the notices so far expose them to.
    invariant are_exposures_from_notices(notices[..at], as_written, going, false)

    // The same holds of the reading with a disclaimer.
    invariant are_exposures_from_notices(notices[..at], if_disclaimed, going, true)

    findings = searcher.find(notice.prose.words)
    labels = Labels(notice.prose, findings.cues)
    mentioned.extend(findings.mentions.keys())
    if disclaimer is none { disclaimer = citing.disclaimer_in(labels, notice.line) }
    plain = exposures_by_student(going, findings, labels, notice.line, is_disclaimed: false)
    disclaimed = exposures_by_student(going, findings, labels, notice.line, is_disclaimed: true)
    spec before = (as_written, if_disclaimed)
    citing.add_all(edit as_written, plain)
    citing.add_all(edit if_disclaimed, disclaimed)
    proof one_more_notice(notices, at, before.0, plain, as_written, going, false)
    proof one_more_notice(notices, at, before.1, disclaimed, if_disclaimed, going, true)
  }

  Notices {
    going: proof_only(going),
    source: proof_only(notices),
    mentioned,
    disclaimer,
    as_written,
    if_disclaimed,
  }
}

// Returns those who are exposed to a dish, by its own wording and then by the notices'.
pub fn Notices.exposures_with(
  self,
  going: [Student],
  findings: Findings,
  labels: Labels,
) -> ExposuresByStudent {
  proved require @going == going, findings.has_mentions_of(going, labels.prose.words)
  claim every at, exposures in result {
    at < going.size and are_cited_from(exposures, going[at], labels.prose, @source)
  }

  claim every at, student in going {
    cover_dish(result.get(at) else [], student, labels.prose, @source)
  }

  var by_student = exposures_by_student(going, findings, labels, none, @disclaimer is not none)
  spec own = by_student
  is_disclaimed = @disclaimer is not none or labels.disclaimer is not none
  from_notices = if is_disclaimed { @if_disclaimed } else { @as_written }
  prove are_exposures_from_notices(@source, from_notices, going, is_disclaimed)
  citing.add_all(edit by_student, from_notices)
  prove every at, student in going {
    cover_dish(by_student.get(at) else [], student, labels.prose, @source)
  } by {
    both_cover_dish(
      own.get(at) else [],
      from_notices.get(at) else [],
      student,
      labels.prose,
      @source,
      @disclaimer is not none,
      is_disclaimed,
    )
  }

  by_student
}

// Rule 10: whether all that has to be cited is, from the dish and from each notice. A disclaimer in
// any of them applies to them all.
pub spec fn cover_dish(
  exposures: [Exposure],
  student: Student,
  dish: Prose,
  notices: [Notice],
) -> Bool {
  opaque
  is_disclaimed = rules.has_disclaimer(dish.words) or have_disclaimer(notices)
  misses_nothing(exposures, student, dish, none, is_disclaimed)
    and cover(exposures, student, notices, is_disclaimed)
}

spec fn cover(
  exposures: [Exposure],
  student: Student,
  notices: [Notice],
  is_disclaimed: Bool,
) -> Bool {
  every notice in notices {
    misses_nothing(exposures, student, notice.prose, notice.line, is_disclaimed)
  }
}

pub spec fn are_cited_from(
  exposures: [Exposure],
  student: Student,
  dish: Prose,
  notices: [Notice],
) -> Bool {
  opaque
  exposures.size > 0 and every found in exposures {
    found.is_cited_from(student, dish, none)
      or any notice in notices { found.is_cited_from(student, notice.prose, notice.line) }
  }
}

pub spec fn mention(notices: [Notice], allergy: Allergy, going: [Student]) -> Bool {
  any notice in notices { allergy.is_mentioned(going, notice.prose.words) }
}

// Whether it's quoted from one of the notices, or is none since they have no disclaimer.
pub spec fn is_disclaimer_of(notices: [Notice], disclaimer: Disclaimer?) -> Bool {
  found = disclaimer else return not have_disclaimer(notices)
  any notice in notices { found.is_in(notice.prose, notice.line) }
}

spec fn have_disclaimer(notices: [Notice]) -> Bool {
  any notice in notices { rules.has_disclaimer(notice.prose.words) }
}

// Whether each student has all that the notices expose them to, and only phrases from the notices.
spec fn are_exposures_from_notices(
  notices: [Notice],
  by_student: ExposuresByStudent,
  going: [Student],
  is_disclaimed: Bool,
) -> Bool {
  opaque
  (every at, exposures in by_student {
    at < going.size and exposures.size > 0 and every found in exposures {
      any notice in notices { found.is_cited_from(going[at], notice.prose, notice.line) }
    }
  })
    and every at, student in going {
      cover(by_student.get(at) else [], student, notices, is_disclaimed)
    }
}

proof fn one_more_notice(
  notices: [Notice],
  at: Size,
  before: ExposuresByStudent,
  more: ExposuresByStudent,
  after: ExposuresByStudent,
  going: [Student],
  is_disclaimed: Bool,
) {
  require at < notices.size, citing.is_joined(after, before, more)
  require are_exposures_from_notices(notices[..at], before, going, is_disclaimed)
  require citing.are_exposures_from_text(
    notices[at].prose,
    notices[at].line,
    more,
    going,
    is_disclaimed,
  )
  claim are_exposures_from_notices(notices[..at + 1], after, going, is_disclaimed)

  prove every index, student in going {
    every notice in notices[..at + 1] {
      misses_nothing(after.get(index) else [], student, notice.prose, notice.line, is_disclaimed)
    }
  } by {
    citing.joining_misses_nothing(
      before.get(index) else [],
      more.get(index) else [],
      student,
      notice.prose,
      notice.line,
      is_disclaimed,
    )
  }
}

// The code may find a disclaimer where the rules don't ask for one, but never misses one.
proof fn both_cover_dish(
  own: [Exposure],
  from_notices: [Exposure],
  student: Student,
  dish: Prose,
  notices: [Notice],
  by_notice: Bool,
  by_any: Bool,
) {
  require if have_disclaimer(notices) { by_notice and by_any }
  require if rules.has_disclaimer(dish.words) { by_any }
  require misses_nothing(own, student, dish, none, by_notice),
    cover(from_notices, student, notices, by_any)
  claim cover_dish(own + from_notices, student, dish, notices)

  citing.disclaimer_asks_more(own + from_notices, student, dish, none)

  // Each notice stays covered with the dish's phrases in front, whichever reading is asked for.
  prove every notice in notices {
    misses_nothing(own + from_notices, student, notice.prose, notice.line, by_any)
      and misses_nothing(own + from_notices, student, notice.prose, notice.line, false)
  } by {
    // The dish's own phrases hide none of the notice's.
    citing.joining_misses_nothing(own, from_notices, student, notice.prose, notice.line, by_any)

    // What's enough with a disclaimer is enough without one.
    citing.disclaimer_asks_more(own + from_notices, student, notice.prose, notice.line)
  }
}
