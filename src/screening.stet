// Checks every dish against every student, with one search of each dish.
import ./cues { Cue }
import ./exposure
import ./glossary { Glossary, Hit, Term }
import ./labels { Labels }
import ./menu { Dish }
import ./plurals
import ./prose { Prose, Span }
import ./students { Student }

// `phrase` is as the caterer wrote it.
pub data Exposure { allergen: Text, phrase: Text }

// `index` is the dish's place among those that were screened.
pub data UnsafeDish { index: Size, exposures: List<Exposure> }

pub data Verdict { student: Student, unsafe_dishes: List<UnsafeDish> = [] }

// One allergen of one student, by their indexes.
data Allergy { student: Size, allergen: Size }

type Meaning = synonym(Allergy) | cue(Cue)

// Returns a verdict for each student, in order.
pub fn screen(going: [Student], dishes: [Dish]) -> List<Verdict> {
  claim if succeeds {
    result.size == going.size and every at, verdict in result { verdict.student == going[at] }
  }

  // Every flagged dish cites a phrase, and each phrase occurs in that dish's text.
  claim if succeeds {
    every verdict in result {
      every flagged in verdict.unsafe_dishes {
        flagged.index < dishes.size
          and are_cited_from(flagged.exposures, dishes[flagged.index].prose)
      }
    }
  }

  terms = Glossary<Meaning>.new(synonym_terms(going) + cue_terms())
  var verdicts = going.map(student => Verdict { student })
  for index, dish in dishes {
    for student, exposures in exposures_by_student(going, terms, dish.prose) {
      verdicts[student].unsafe_dishes.push(UnsafeDish { index, exposures })
    }
  }

  verdicts
}

spec fn are_cited_from(exposures: [Exposure], dish: Prose) -> Bool {
  exposures.size > 0 and every found in exposures { dish.text.contains(found.phrase) }
}

fn synonym_terms(going: [Student]) -> List<Term<Meaning>> {
  var terms = List<Term<Meaning>>()
  for student_index, student in going {
    for allergen_index, allergen in student.allergens {
      meaning = Meaning.synonym(Allergy { student: student_index, allergen: allergen_index })
      for synonym in allergen.synonyms {
        for phrase in plurals.forms_of(synonym) { terms.push(Term { phrase, meaning }) }
      }
    }
  }

  terms
}

spec fn knows_cues(glossary: Glossary<Meaning>) -> Bool {
  every cue in cues.terms {
    any term in glossary.terms {
      term.phrase == cue.phrase and term.meaning == :cue(cue.meaning)
    }
  }
}

fn cue_terms() -> List<Term<Meaning>> {
  cues.terms.map(term => Term { phrase: term.phrase, meaning: Meaning.cue(term.meaning) })
}

// Leaves out the students who aren't exposed to anything.
fn exposures_by_student(
  going: [Student],
  terms: Glossary<Meaning>,
  dish: Prose,
) -> Map<Size, List<Exposure>> {
  proved require knows_cues(terms)
  claim every _, exposures in result { are_cited_from(exposures, dish) }

  hits = terms.find(dish.words)
  dish_labels = Labels(dish, cue_hits(hits))
  var by_student = Map<Size, List<Exposure>>()
  for allergy, spans in mentions_by_allergy(hits) {
    allergen = going[allergy.student].allergens[allergy.allergen].name
    for span in exposure.exposing_phrases(dish_labels, spans) {
      by_student.get_or_insert(allergy.student, [])
        .push(Exposure { allergen, phrase: dish.quote(span) })
    }
  }

  by_student
}

fn cue_hits(hits: [Hit<Meaning>]) -> List<Hit<Cue>> {
  claim every hit in hits {
    if hit.meaning is :cue(cue) { result.has(Hit { span: hit.span, meaning: cue }) }
  }

  var found = List<Hit<Cue>>()
  for hit in hits {
    if hit.meaning is :cue(cue) { found.push(Hit { span: hit.span, meaning: cue }) }
  }

  found
}

fn mentions_by_allergy(hits: [Hit<Meaning>]) -> Map<Allergy, List<Span>> {
  var mentions = Map<Allergy, List<Span>>()
  for hit in hits {
    if hit.meaning is :synonym(allergy) { mentions.get_or_insert(allergy, []).push(hit.span) }
  }

  mentions
}
