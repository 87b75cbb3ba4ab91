// Checks every dish against every student, with one search of each dish.
import ./exposure
import ./labels { Labels }
import ./menu { Dish }
import ./prose { Prose, Span }
import ./rules
import ./search { Allergy, Findings, Search }
import ./students { Allergen, Student }

// `phrase` is as the caterer wrote it.
pub data Exposure { allergen: Text, phrase: Text }

// `index` is the dish's place among those that were screened.
pub data UnsafeDish { index: Size, exposures: List<Exposure> }

pub data Verdict { student: Student, unsafe_dishes: List<UnsafeDish> = [] }

pub data Screening {
  verdicts: List<Verdict>,       // for each student, in order
  cleared: List<List<Allergy>>,  // for each dish, what it mentions of those a label cleared it for
}

pub fn screen(going: [Student], dishes: [Dish]) -> Screening {
  claim if succeeds {
    result.verdicts.size == going.size
      and every at, verdict in result.verdicts { verdict.student == going[at] }
  }

  // Each mention of a student's allergen is cited in their verdict, unless it's suppressed.
  claim if succeeds {
    every verdict in result.verdicts {
      every index, dish in dishes { reports_dish(verdict, index, dish.prose) }
    }
  }

  // The harm, apart from the rules for labels and plurals: a dish that has a word on a student's
  // list, and never says "free", is never passed for them.
  claim if succeeds {
    every verdict in result.verdicts {
      every index, dish in dishes {
        if plainly_exposes(dish.prose, verdict.student) { verdict.flags(index) }
      }
    }
  }

  // Every flagged dish cites a phrase. Each occurs in that dish's text, and has a synonym in it of
  // the student's allergen that it's listed under.
  claim if succeeds {
    every verdict in result.verdicts {
      every flagged in verdict.unsafe_dishes {
        flagged.index < dishes.size
          and are_cited_from(flagged.exposures, verdict.student, dishes[flagged.index].prose)
      }
    }
  }

  // Whatever the labels say, a dish that mentions a student's allergen is either unsafe for them or
  // listed as cleared with that allergen, and never both. Nothing else is listed as cleared.
  claim if succeeds {
    result.cleared.size == dishes.size and every index, allergies in result.cleared {
      are_cleared(allergies, going, result.verdicts, index, dishes[index].prose)
    }
  }

  searcher = Search(going)
  var verdicts = going.map(student => Verdict { student }), cleared = List<List<Allergy>>()
  for index, dish in dishes {
    invariant every verdict in verdicts {
      every done in 0..index { reports_dish(verdict, done, dishes[done].prose) }
    }

    invariant every verdict in verdicts {
      every flagged in verdict.unsafe_dishes {
        flagged.index < dishes.size
          and are_cited_from(flagged.exposures, verdict.student, dishes[flagged.index].prose)
      }
    }

    invariant every verdict in verdicts {
      every later: Int { later < index or not verdict.flags(later) }
    }

    invariant cleared.size == index and every done, allergies in cleared {
      are_cleared(allergies, going, verdicts, done, dishes[done].prose)
    }

    findings = searcher.find(dish.prose.words)
    prove every allergy: Allergy {
      findings.mentions.has(allergy) == is_mentioned(allergy, going, dish.prose)
    } by {
      prove if findings.mentions.get(allergy) is some(spans) { spans.has(spans[0]) }
    }

    by_student = exposures_by_student(going, findings, dish.prose)
    add_dish(edit verdicts, index, by_student)
    cleared.push(cleared_allergies(findings, by_student))
  }

  Screening { verdicts, cleared }
}

// Returns them in the roster's order, and then in the order of each student's list.
fn cleared_allergies(findings: Findings, by_student: Map<Size, List<Exposure>>) -> List<Allergy> {
  claim every allergy: Allergy {
    result.has(allergy) == (findings.mentions.has(allergy) and not by_student.has(allergy.student))
  }

  findings.mentions.keys()
    .filter(allergy => not by_student.has(allergy.student))
    .sorted_by(allergy => (allergy.student, allergy.allergen))
}

spec fn are_cleared(
  allergies: [Allergy],
  going: [Student],
  verdicts: [Verdict],
  index: Int,
  dish: Prose,
) -> Bool {
  verdicts.size == going.size and every allergy: Allergy {
    allergies.has(allergy)
      == (is_mentioned(allergy, going, dish) and not verdicts[allergy.student].flags(index))
  }
}

spec fn is_mentioned(allergy: Allergy, going: [Student], dish: Prose) -> Bool {
  allergy.among(going) is some(allergen)
    and any span: Span { rules.is_mention(dish.words, allergen, span) }
}

spec fn Verdict.flags(self, index: Int) -> Bool {
  any flagged in @unsafe_dishes { flagged.index == index }
}

fn add_dish(edit verdicts: [Verdict], index: Size, by_student: Map<Size, List<Exposure>>) {
  claim every at, verdict in verdicts {
    was = (old verdicts)[at]
    verdict.student == was.student
      and if by_student.get(at) is some(exposures) {
        verdict.unsafe_dishes == was.unsafe_dishes + [UnsafeDish { index, exposures }]
      } else {
        verdict.unsafe_dishes == was.unsafe_dishes
      }
  }

  claim every at, verdict in verdicts {
    every dish: Int {
      verdict.flags(dish)
        == ((old verdicts)[at].flags(dish) or (dish == index and by_student.has(at)))
    }
  }

  for student, exposures in by_student {
    verdicts[student].unsafe_dishes.push(UnsafeDish { index, exposures })
  }
}

spec fn plainly_exposes(dish: Prose, student: Student) -> Bool {
  (every word in dish.words { word.key != "free" }) and any allergen in student.allergens {
    any synonym in allergen.synonyms {
      any spelling in synonym.spellings {
        any span: Span { spelling.is_at(dish.words, span) }
      }
    }
  }
}

spec fn reports_dish(verdict: Verdict, index: Int, dish: Prose) -> Bool {
  misses_nothing([], verdict.student, dish) or any flagged in verdict.unsafe_dishes {
    flagged.index == index and misses_nothing(flagged.exposures, verdict.student, dish)
  }
}

spec fn misses_nothing(exposures: [Exposure], student: Student, dish: Prose) -> Bool {
  opaque
  every allergen in student.allergens { cites_all(exposures, allergen, dish) }
}

spec fn cites_all(exposures: [Exposure], allergen: Allergen, dish: Prose) -> Bool {
  opaque
  every mention: Span {
    if rules.must_be_cited(dish.words, allergen, mention) {
      any found in exposures {
        found.allergen == allergen.name and found.quotes(dish, mention)
      }
    }
  }
}

// Whether the phrase is whole words of the dish, with the mention among them.
spec fn Exposure.quotes(self, dish: Prose, mention: Span) -> Bool {
  any span: Span { span.covers(mention) and dish.is_quote(span, @phrase) }
}

spec fn are_cited_from(exposures: [Exposure], student: Student, dish: Prose) -> Bool {
  exposures.size > 0 and every found in exposures {
    any allergen in student.allergens { found.shows(allergen, dish) }
  }
}

spec fn Exposure.shows(self, allergen: Allergen, dish: Prose) -> Bool {
  opaque
  @allergen == allergen.name and dish.text.contains(@phrase) and any mention: Span {
    rules.is_mention(dish.words, allergen, mention) and @quotes(dish, mention)
  }
}

// Leaves out the students who aren't exposed to anything.
fn exposures_by_student(
  going: [Student],
  findings: Findings,
  dish: Prose,
) -> Map<Size, List<Exposure>> {
  proved require findings.has_mentions_of(going, dish.words), findings.has_every_cue(dish.words)
  claim every at, exposures in result {
    at < going.size and are_cited_from(exposures, going[at], dish)
  }

  claim every at, student in going { misses_nothing(result.get(at) else [], student, dish) }

  dish_labels = Labels(dish, findings.cues)
  var by_student = Map<Size, List<Exposure>>()
  prove every allergy: Allergy {
    if allergy.among(going) is some(allergen) and not findings.mentions.has(allergy) {
      cites_all([], allergen, dish)
    }
  }

  for allergy, spans in findings.mentions {
    invariant every at, exposures in by_student {
      at < going.size and are_cited_from(exposures, going[at], dish)
    }

    invariant every done: Allergy {
      if done.among(going) is some(allergen) and not _rest.has(done) {
        cites_all(by_student.get(done.student) else [], allergen, dish)
      }
    }

    found = exposures_to(going[allergy.student].allergens[allergy.allergen], dish_labels, spans)
    proof citing_more_misses_nothing(by_student.get(allergy.student) else [], found, dish)
    if not found.is_empty() { by_student.get_or_insert(allergy.student, []).append(found) }
  }

  prove every at, student in going {
    every index, allergen in student.allergens {
      Allergy { student: at, allergen: index }.among(going) == allergen
        and cites_all(by_student.get(at) else [], allergen, dish)
    }
  }

  by_student
}

fn exposures_to(allergen: Allergen, labels: Labels, mentions: [Span]) -> List<Exposure> {
  proved require every span: Span {
    mentions.has(span) == rules.is_mention(labels.dish.words, allergen, span)
  }

  claim cites_all(result, allergen, labels.dish)
  claim every found in result { found.shows(allergen, labels.dish) }

  exposure.exposing_phrases(labels, mentions)
    .map(span => Exposure { allergen: allergen.name, phrase: labels.dish.quote(span) })
}

proof fn citing_more_misses_nothing(some_found: [Exposure], more: [Exposure], dish: Prose) {
  claim every allergen: Allergen {
    if cites_all(some_found, allergen, dish) or cites_all(more, allergen, dish) {
      cites_all(some_found + more, allergen, dish)
    }
  }
}

// `screen` needs this for its claim about the harm.
proof fn plain_exposure_is_cited(dish: Prose, student: Student) {
  about plainly_exposes
  claim if plainly_exposes(dish, student) { not misses_nothing([], student, dish) }
}
