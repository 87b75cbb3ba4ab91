// Works out what a menu's notices say to the students, once for all of its dishes.
import ./citing { Disclaimer, ExposuresByStudent, exposures_by_student }
import ./labels { Labels }
import ./menu { Notice }
import ./search { Allergy, Findings, Search }
import ./students { Student }

// Each student's exposures are in the notices' order. A dish's disclaimer takes back the notices'
// free-of phrases for that dish alone, so they're read both ways.
pub data Notices {
  mentioned: Set<Allergy> = Set(),
  disclaimer: Disclaimer? = none,  // the first
  as_written: ExposuresByStudent = Map(),
  if_disclaimed: ExposuresByStudent = Map(),
}

pub fn Notices.new(going: [Student], searcher: Search, notices: [Notice]) -> Notices {
  var all = Notices {}
  for notice in notices {
    findings = searcher.find(notice.prose.words)
    its_labels = Labels(notice.prose, findings.cues)
    as_written =
      exposures_by_student(going, findings, its_labels, notice.line, is_disclaimed: false)
    if_disclaimed =
      exposures_by_student(going, findings, its_labels, notice.line, is_disclaimed: true)
    citing.add_all(edit all.as_written, as_written)
    citing.add_all(edit all.if_disclaimed, if_disclaimed)
    all.mentioned.extend(findings.mentions.keys())
    if all.disclaimer is none {
      all.disclaimer = citing.disclaimer_in(its_labels, notice.line)
    }
  }

  all
}

// Returns those who are exposed to a dish, by its own wording and then by the notices'.
pub fn Notices.exposures_with(
  self,
  going: [Student],
  findings: Findings,
  dish: Labels,
) -> ExposuresByStudent {
  var by_student = exposures_by_student(going, findings, dish, none, @disclaimer is not none)
  is_disclaimed = @disclaimer is not none or dish.disclaimer is not none
  citing.add_all(edit by_student, if is_disclaimed { @if_disclaimed } else { @as_written })
  by_student
}
