// Checks every dish against every student, with one search of each dish.
import ./exposure
import ./labels { Labels }
import ./menu { Dish }
import ./prose { Prose }
import ./search { Search }
import ./students { Student }

// `phrase` is as the caterer wrote it.
pub data Exposure { allergen: Text, phrase: Text }

// `index` is the dish's place among those that were screened.
pub data UnsafeDish { index: Size, exposures: List<Exposure> }

pub data Verdict { student: Student, unsafe_dishes: List<UnsafeDish> = [] }

// Returns a verdict for each student, in order.
pub fn screen(going: [Student], dishes: [Dish]) -> List<Verdict> {
  claim if succeeds {
    result.size == going.size and every at, verdict in result { verdict.student == going[at] }
  }

  // Every flagged dish cites a phrase, and each phrase occurs in that dish's text.
  claim if succeeds {
    every verdict in result {
      every flagged in verdict.unsafe_dishes {
        flagged.index < dishes.size
          and are_cited_from(flagged.exposures, dishes[flagged.index].prose)
      }
    }
  }

  searcher = Search(going)
  var verdicts = going.map(student => Verdict { student })
  for index, dish in dishes {
    for student, exposures in exposures_by_student(going, searcher, dish.prose) {
      verdicts[student].unsafe_dishes.push(UnsafeDish { index, exposures })
    }
  }

  verdicts
}

spec fn are_cited_from(exposures: [Exposure], dish: Prose) -> Bool {
  exposures.size > 0 and every found in exposures { dish.text.contains(found.phrase) }
}

// Leaves out the students who aren't exposed to anything.
fn exposures_by_student(
  going: [Student],
  searcher: Search,
  dish: Prose,
) -> Map<Size, List<Exposure>> {
  claim every _, exposures in result { are_cited_from(exposures, dish) }

  findings = searcher.find(dish.words)
  dish_labels = Labels(dish, findings.cues)
  var by_student = Map<Size, List<Exposure>>()
  for allergy, spans in findings.mentions {
    allergen = going[allergy.student].allergens[allergy.allergen].name
    for span in exposure.exposing_phrases(dish_labels, spans) {
      by_student.get_or_insert(allergy.student, [])
        .push(Exposure { allergen, phrase: dish.quote(span) })
    }
  }

  by_student
}
