// Works out what a menu's notices say to the students, once for all of its dishes.
import ./citing { ExposuresByStudent }
import ./labels { Labels }
import ./menu { Notice }
import ./search { Allergy, Search }
import ./students { Student }

// Each student's exposures are in the notices' order.
pub data Notices { mentioned: Set<Allergy>, exposures: ExposuresByStudent }

pub fn Notices.new(going: [Student], searcher: Search, notices: [Notice]) -> Notices {
  var mentioned = Set<Allergy>(), exposures = ExposuresByStudent()
  for notice in notices {
    findings = searcher.find(notice.prose.words)
    notice_labels = Labels(notice.prose, findings.cues)
    mentioned.extend(findings.mentions.keys())
    citing.add_all(
      edit exposures,
      citing.exposures_by_student(going, findings, notice_labels, notice.line),
    )
  }

  Notices { mentioned, exposures }
}
