// Checks every dish against every student, with one search of each dish.
import ./cues { Cue }
import ./exposure
import ./glossary { Glossary, Hit, Term }
import ./labels { Labels }
import ./menu { Dish }
import ./phrase { Phrase }
import ./plurals
import ./prose { Prose, Span }
import ./students { Student }

// `phrase` is as the caterer wrote it.
pub data Exposure { allergen: Text, phrase: Text }

// `index` is the dish's place among those that were screened.
pub data UnsafeDish { index: Size, exposures: List<Exposure> }

pub data Verdict { student: Student, unsafe_dishes: List<UnsafeDish> = [] }

// One allergen of one student, by their indexes.
data Allergy { student: Size, allergen: Size }

type Meaning = synonym(Allergy) | cue(Cue)

// Returns a verdict for each student, in order.
pub fn screen(going: [Student], dishes: [Dish]) -> List<Verdict> {
  claim if succeeds {
    result.size == going.size and every at, verdict in result { verdict.student == going[at] }
  }

  // Every flagged dish cites a phrase, and each phrase occurs in that dish's text.
  claim if succeeds {
    every verdict in result {
      every flagged in verdict.unsafe_dishes {
        flagged.index < dishes.size
          and are_cited_from(flagged.exposures, dishes[flagged.index].prose)
      }
    }
  }

  terms = Glossary<Meaning>.new(synonym_terms(going) + cue_terms())
  var verdicts = going.map(student => Verdict { student })
  for index, dish in dishes {
    for student, exposures in exposures_by_student(going, terms, dish.prose) {
      verdicts[student].unsafe_dishes.push(UnsafeDish { index, exposures })
    }
  }

  verdicts
}

spec fn are_cited_from(exposures: [Exposure], dish: Prose) -> Bool {
  exposures.size > 0 and every found in exposures { dish.text.contains(found.phrase) }
}

fn synonym_terms(going: [Student]) -> List<Term<Meaning>> {
  var terms = List<Term<Meaning>>()
  for student_index, student in going {
    for allergen_index, allergen in student.allergens {
      meaning = Meaning.synonym(Allergy { student: student_index, allergen: allergen_index })
      for synonym in allergen.synonyms {
        for phrase in plurals.forms_of(synonym) { terms.push(Term { phrase, meaning }) }
      }
    }
  }

  terms
}

fn cue_terms() -> List<Term<Meaning>> {
  Cue.all.flat_map(cue => cue.phrases()
    .map(text => Term { phrase: Phrase(text), meaning: Meaning.cue(cue) }))
}

// Leaves out the students who aren't exposed to anything.
fn exposures_by_student(
  going: [Student],
  terms: Glossary<Meaning>,
  dish: Prose,
) -> Map<Size, List<Exposure>> {
  claim every _, exposures in result { are_cited_from(exposures, dish) }

  var mentions = Map<Allergy, List<Span>>(), cue_hits = List<Hit<Cue>>()
  for hit in terms.find(dish.words) {
    match hit.meaning {
      :synonym(allergy) => mentions.get_or_insert(allergy, []).push(hit.span)
      :cue(cue) => cue_hits.push(Hit { span: hit.span, meaning: cue })
    }
  }

  dish_labels = Labels(dish, cue_hits)
  var by_student = Map<Size, List<Exposure>>()
  for allergy, spans in mentions {
    allergen = going[allergy.student].allergens[allergy.allergen].name
    for span in exposure.exposing_phrases(dish_labels, spans) {
      by_student.get_or_insert(allergy.student, [])
        .push(Exposure { allergen, phrase: dish.quote(span) })
    }
  }

  by_student
}
