// Checks every dish against every student, with one search of each dish.
import ./citing { Exposure, are_cited_from, exposures_by_student, misses_nothing }
import ./menu { Dish }
import ./prose { Prose, Span }
import ./rules
import ./search { Allergy, Findings, Search }
import ./students { Student }

// `index` is the dish's place among those that were screened.
pub data UnsafeDish { index: Size, exposures: List<Exposure> }

pub data Verdict { student: Student, unsafe_dishes: List<UnsafeDish> = [] }

pub data Screening {
  verdicts: List<Verdict>,       // for each student, in order
  cleared: List<List<Allergy>>,  // for each dish, what it mentions of those a label cleared it for
}

pub fn screen(going: [Student], dishes: [Dish]) -> Screening {
  claim if succeeds {
    result.verdicts.size == going.size
      and every at, verdict in result.verdicts { verdict.student == going[at] }
  }

  // Each mention of a student's allergen is cited in their verdict, unless it's suppressed.
  claim if succeeds {
    every verdict in result.verdicts {
      every index, dish in dishes { reports_dish(verdict, index, dish.prose) }
    }
  }

  // The harm, apart from the rules for labels and plurals: a dish that has a word on a student's
  // list, and never says "free", is never passed for them.
  claim if succeeds {
    every verdict in result.verdicts {
      every index, dish in dishes {
        if plainly_exposes(dish.prose, verdict.student) { verdict.flags(index) }
      }
    }
  }

  // Every flagged dish cites a phrase. Each occurs in that dish's text, and has a synonym in it of
  // the student's allergen that it's listed under.
  claim if succeeds {
    every verdict in result.verdicts {
      every flagged in verdict.unsafe_dishes {
        flagged.index < dishes.size
          and are_cited_from(flagged.exposures, verdict.student, dishes[flagged.index].prose)
      }
    }
  }

  // Whatever the labels say, a dish that mentions a student's allergen is either unsafe for them or
  // listed as cleared with that allergen, and never both. Nothing else is listed as cleared.
  claim if succeeds {
    result.cleared.size == dishes.size and every index, allergies in result.cleared {
      are_cleared(allergies, going, result.verdicts, index, dishes[index].prose)
    }
  }

  searcher = Search(going)
  var verdicts = going.map(student => Verdict { student }), cleared = List<List<Allergy>>()
  for index, dish in dishes {
    invariant every verdict in verdicts {
      every done in 0..index { reports_dish(verdict, done, dishes[done].prose) }
    }

    invariant every verdict in verdicts {
      every flagged in verdict.unsafe_dishes {
        flagged.index < dishes.size
          and are_cited_from(flagged.exposures, verdict.student, dishes[flagged.index].prose)
      }
    }

    invariant every verdict in verdicts {
      every later: Int { later < index or not verdict.flags(later) }
    }

    invariant cleared.size == index and every done, allergies in cleared {
      are_cleared(allergies, going, verdicts, done, dishes[done].prose)
    }

    findings = searcher.find(dish.prose.words)
    prove every allergy: Allergy {
      findings.mentions.has(allergy) == is_mentioned(allergy, going, dish.prose)
    } by {
      prove if findings.mentions.get(allergy) is some(spans) { spans.has(spans[0]) }
    }

    by_student = exposures_by_student(going, findings, dish.prose)
    add_dish(edit verdicts, index, by_student)
    cleared.push(cleared_allergies(findings, by_student))
  }

  Screening { verdicts, cleared }
}

// Returns them in the roster's order, and then in the order of each student's list.
fn cleared_allergies(findings: Findings, by_student: Map<Size, List<Exposure>>) -> List<Allergy> {
  claim every allergy: Allergy {
    result.has(allergy) == (findings.mentions.has(allergy) and not by_student.has(allergy.student))
  }

  findings.mentions.keys()
    .filter(allergy => not by_student.has(allergy.student))
    .sorted_by(allergy => (allergy.student, allergy.allergen))
}

spec fn are_cleared(
  allergies: [Allergy],
  going: [Student],
  verdicts: [Verdict],
  index: Int,
  dish: Prose,
) -> Bool {
  verdicts.size == going.size and every allergy: Allergy {
    allergies.has(allergy)
      == (is_mentioned(allergy, going, dish) and not verdicts[allergy.student].flags(index))
  }
}

spec fn is_mentioned(allergy: Allergy, going: [Student], dish: Prose) -> Bool {
  allergy.among(going) is some(allergen)
    and any span: Span { rules.is_mention(dish.words, allergen, span) }
}

spec fn Verdict.flags(self, index: Int) -> Bool {
  any flagged in @unsafe_dishes { flagged.index == index }
}

fn add_dish(edit verdicts: [Verdict], index: Size, by_student: Map<Size, List<Exposure>>) {
  claim every at, verdict in verdicts {
    was = (old verdicts)[at]
    verdict.student == was.student
      and if by_student.get(at) is some(exposures) {
        verdict.unsafe_dishes == was.unsafe_dishes + [UnsafeDish { index, exposures }]
      } else {
        verdict.unsafe_dishes == was.unsafe_dishes
      }
  }

  claim every at, verdict in verdicts {
    every dish: Int {
      verdict.flags(dish)
        == ((old verdicts)[at].flags(dish) or (dish == index and by_student.has(at)))
    }
  }

  for student, exposures in by_student {
    verdicts[student].unsafe_dishes.push(UnsafeDish { index, exposures })
  }
}

spec fn plainly_exposes(dish: Prose, student: Student) -> Bool {
  (every word in dish.words { word.key != "free" }) and any allergen in student.allergens {
    any synonym in allergen.synonyms {
      any spelling in synonym.spellings {
        any span: Span { spelling.is_at(dish.words, span) }
      }
    }
  }
}

spec fn reports_dish(verdict: Verdict, index: Int, dish: Prose) -> Bool {
  misses_nothing([], verdict.student, dish) or any flagged in verdict.unsafe_dishes {
    flagged.index == index and misses_nothing(flagged.exposures, verdict.student, dish)
  }
}

// `screen` needs this for its claim about the harm.
proof fn plain_exposure_is_cited(dish: Prose, student: Student) {
  about plainly_exposes
  claim if plainly_exposes(dish, student) { not misses_nothing([], student, dish) }
}
