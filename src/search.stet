// Finds every student's synonyms and all the label wording, in one pass over a dish or a notice.
import ./cues { Cue }
import ./glossary { Glossary, Hit, Term }
import ./phrase { Phrase }
import ./prose { Span, Word }
import ./rules
import ./students { Allergen, Student }

// One allergen of one student, by their indexes.
pub data Allergy { student: Size, allergen: Size }

// `mentions` leaves out the allergies that have none.
pub data Findings { mentions: Map<Allergy, List<Span>>, cues: List<Hit<Cue>> }

type Meaning = synonym(Allergy) | cue(Cue)

pub type Search { pub readonly going: ProofOnly<List<Student>>, glossary: Glossary<Meaning> }
  claim every term: Term<Meaning> { @glossary.terms.has(term) == is_wanted(@going, term) }

spec fn is_wanted(going: [Student], term: Term<Meaning>) -> Bool {
  match term.meaning {
    :synonym(allergy) =>
      allergy.among(going) is some(allergen) and is_name_for(term.phrase, allergen)
    :cue(meaning) => cues.terms.has(Term { phrase: term.phrase, meaning })
  }
}

spec fn is_name_for(form: Phrase, allergen: Allergen) -> Bool {
  any synonym in allergen.synonyms { synonym.has_form(form) }
}

pub spec fn Allergy.among(self, going: [Student]) -> Allergen? {
  if @student < going.size { going[@student].allergens.get(@allergen) } else { none }
}

pub fn Search.new(going: [Student]) -> Search {
  claim if succeeds { result.going == going }

  glossary = Glossary<Meaning>.new(synonym_terms(going) + cue_terms())
  Search { going: proof_only(going), glossary }
}

// Whether each allergy has all of its own mentions, and no others.
pub spec fn Findings.has_mentions_of(self, going: [Student], words: [Word]) -> Bool {
  (every _, spans in @mentions { spans.size > 0 }) and every allergy: Allergy {
    every span: Span {
      (@mentions.get(allergy) is some(spans) and spans.has(span))
        == (allergy.among(going) is some(allergen) and rules.is_mention(words, allergen, span))
    }
  }
}

pub spec fn Allergy.is_mentioned(self, going: [Student], words: [Word]) -> Bool {
  @among(going) is some(allergen) and any span: Span { rules.is_mention(words, allergen, span) }
}

pub spec fn Findings.has_every_cue(self, words: [Word]) -> Bool {
  every meaning: Cue {
    every span: Span {
      not meaning.is_at(words, span) or @cues.has(Hit { span, meaning })
    }
  }
}

pub fn Search.find(self, words: [Word]) -> Findings {
  claim result.has_mentions_of(@going, words)
  claim result.has_every_cue(words)
  claim every allergy: Allergy {
    result.mentions.has(allergy) == allergy.is_mentioned(@going, words)
  } by {
    prove if result.mentions.get(allergy) is some(spans) { spans.has(spans[0]) }
  }

  hits = @glossary.find(words)
  prove every span: Span {
    every term: Term<Meaning> {
      if is_wanted(@going, term) and term.phrase.is_at(words, span) {
        hits.has(Hit { span, meaning: term.meaning })
      }
    }
  }

  prove every allergy: Allergy {
    every form: Phrase {
      if allergy.among(@going) is some(allergen) and is_name_for(form, allergen) {
        @glossary.terms.has(Term { phrase: form, meaning: :synonym(allergy) })
      }
    }
  }

  prove every allergy: Allergy {
    every span: Span {
      hits.has(Hit { span, meaning: :synonym(allergy) })
        == (allergy.among(@going) is some(allergen) and rules.is_mention(words, allergen, span))
    }
  }

  prove every cue in cues.terms {
    @glossary.terms.has(Term { phrase: cue.phrase, meaning: :cue(cue.meaning) })
  }

  sort_out(hits)
}

fn sort_out(hits: [Hit<Meaning>]) -> Findings {
  claim every _, spans in result.mentions { spans.size > 0 }
  claim every allergy: Allergy {
    every span: Span {
      (result.mentions.get(allergy) is some(spans) and spans.has(span))
        == hits.has(Hit { span, meaning: :synonym(allergy) })
    }
  }

  claim every hit in hits {
    if hit.meaning is :cue(cue) { result.cues.has(Hit { span: hit.span, meaning: cue }) }
  }

  var mentions = Map<Allergy, List<Span>>(), cue_hits = List<Hit<Cue>>()
  for hit in hits {
    match hit.meaning {
      :synonym(allergy) => mentions.get_or_insert(allergy, []).push(hit.span)
      :cue(cue) => cue_hits.push(Hit { span: hit.span, meaning: cue })
    }
  }

  Findings { mentions, cues: cue_hits }
}

fn synonym_terms(going: [Student]) -> List<Term<Meaning>> {
  claim every term: Term<Meaning> {
    result.has(term) == (term.meaning is :synonym(_) and is_wanted(going, term))
  }

  allergies_of(going)
    .flat_map(allergy => terms_for(allergy, going[allergy.student].allergens[allergy.allergen]))
}

fn allergies_of(going: [Student]) -> List<Allergy> {
  claim every allergy: Allergy { result.has(allergy) == (allergy.among(going) is not none) }

  var allergies = List<Allergy>()
  for student in 0..going.size {
    for allergen in 0..going[student].allergens.size {
      invariant every allergy: Allergy {
        allergies.has(allergy)
          == ((allergy.student < student and allergy.among(going) is not none)
            or (allergy.student == student and allergy.allergen < allergen))
      }

      allergies.push(Allergy { student, allergen })
    }
  }

  allergies
}

fn terms_for(allergy: Allergy, allergen: Allergen) -> List<Term<Meaning>> {
  claim every term: Term<Meaning> {
    result.has(term) == (term.meaning == :synonym(allergy) and is_name_for(term.phrase, allergen))
  }

  names_for(allergen).map(phrase => Term { phrase, meaning: Meaning.synonym(allergy) })
}

fn names_for(allergen: Allergen) -> List<Phrase> {
  claim every form: Phrase { result.has(form) == is_name_for(form, allergen) }

  allergen.synonyms.flat_map(synonym => synonym.forms())
}

fn cue_terms() -> List<Term<Meaning>> {
  claim every term: Term<Meaning> {
    result.has(term)
      == (term.meaning is :cue(meaning) and cues.terms.has(Term { phrase: term.phrase, meaning }))
  }

  cues.terms.map(term => Term { phrase: term.phrase, meaning: Meaning.cue(term.meaning) })
}
