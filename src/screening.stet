// Checks every dish against every student, with one search of each dish and each notice.
import ./citing { Disclaimer, ExposuresByStudent }
import ./exposure { Exposure }
import ./labels { Labels }
import ./menu { Menu, Place }
import ./notices { Notices }
import ./prose { Prose, Span }
import ./search { Allergy, Findings, Search }
import ./students { Student }

// `index` is the dish's place among those that were screened.
pub data UnsafeDish { index: Size, exposures: List<Exposure> }

pub data Verdict { student: Student, unsafe_dishes: List<UnsafeDish> = [] }

pub data ScreenedDish {
  place: Place,
  cleared: List<Allergy>,   // what it mentions of those a label cleared it for
  disclaimer: Disclaimer?,  // its own, or else the first in its menu's notices
}

pub data Screening {
  verdicts: List<Verdict>,     // for each student, in order
  dishes: List<ScreenedDish>,  // for each dish, in the menus' order
}

pub fn screen(going: [Student], menus: [Menu]) -> Screening {
  claim if succeeds {
    result.verdicts.size == going.size
      and every at, verdict in result.verdicts { verdict.student == going[at] }
  }

  // Every dish on every menu is screened.
  claim if succeeds {
    every place: Place {
      place.is_in(menus) == any dish in result.dishes { dish.place == place }
    }
  }

  // Each mention of a student's allergen, by a dish or by a notice on its menu, is cited under that
  // dish in their verdict, unless it's suppressed.
  claim if succeeds {
    every verdict in result.verdicts {
      every index, dish in result.dishes { reports_dish(verdict, index, dish.place, menus) }
    }
  }

  // The harm, apart from the rules for labels and plurals: a dish that has a word on a student's
  // list, and never says "free", is never passed for them.
  claim if succeeds {
    every verdict in result.verdicts {
      every index, dish in result.dishes {
        if plainly_exposes(dish.place.dish_in(menus).prose, verdict.student) {
          verdict.flags(index)
        }
      }
    }
  }

  // Nor is any dish on a menu that has such a notice.
  claim if succeeds {
    every verdict in result.verdicts {
      every index, dish in result.dishes {
        every notice in menus[dish.place.menu].notices {
          if plainly_exposes(notice.prose, verdict.student) { verdict.flags(index) }
        }
      }
    }
  }

  // Every flagged dish cites a phrase. Each occurs in that dish's text, or in the notice on its own
  // menu whose line it gives, and has a synonym in it of the allergen that it's listed under.
  claim if succeeds {
    every verdict in result.verdicts {
      every flagged in verdict.unsafe_dishes {
        result.dishes.get(flagged.index) is some(dish)
          and are_cited_at(flagged.exposures, verdict.student, dish.place, menus)
      }
    }
  }

  // A disclaimer is quoted from one of those texts too.
  claim if succeeds {
    every dish in result.dishes { dish.quotes_own_disclaimer(menus) }
  }

  // Whatever the labels say, a dish that mentions a student's allergen, or whose menu's notice
  // does, is either unsafe for them or listed as cleared with that allergen, and never both.
  // Nothing else is listed as cleared.
  claim if succeeds {
    every index, dish in result.dishes {
      are_cleared(dish.cleared, going, result.verdicts, index, dish.place, menus)
    }
  }

  searcher = Search(going)
  notices_by_menu = menus.map(one => Notices(going, searcher, one.notices))
  places = menu.places_in(menus)
  var verdicts = going.map(student => Verdict { student }), dishes = List<ScreenedDish>()
  for index, place in places {
    invariant dishes.size == index and every done, dish in dishes {
      dish.place == places[done] and dish.quotes_own_disclaimer(menus)
    }

    invariant every verdict in verdicts {
      every done in 0..index { reports_dish(verdict, done, places[done], menus) }
    }

    invariant every verdict in verdicts {
      every flagged in verdict.unsafe_dishes {
        flagged.index < places.size
          and are_cited_at(flagged.exposures, verdict.student, places[flagged.index], menus)
      }
    }

    invariant every verdict in verdicts {
      every later: Int { later < index or not verdict.flags(later) }
    }

    invariant every done, dish in dishes {
      are_cleared(dish.cleared, going, verdicts, done, places[done], menus)
    }

    dish = place.dish_in(menus)
    findings = searcher.find(dish.prose.words)
    on_menu = notices_by_menu[place.menu]
    dish_labels = Labels(dish.prose, findings.cues)
    by_student = on_menu.exposures_with(going, findings, dish_labels)
    add_dish(edit verdicts, index, by_student)
    dishes.push(ScreenedDish {
      place,
      cleared: cleared_allergies(findings, on_menu, by_student),
      disclaimer: citing.disclaimer_in(dish_labels, none) else on_menu.disclaimer,
    })
  }

  prove every verdict in verdicts {
    every index, dish in dishes {
      (if plainly_exposes(dish.place.dish_in(menus).prose, verdict.student) {
        verdict.flags(index)
      })
        and every notice in menus[dish.place.menu].notices {
          if plainly_exposes(notice.prose, verdict.student) { verdict.flags(index) }
        }
    }
  } by {
    plain_exposure_is_flagged(verdict, index, dish.place, menus)
  }

  Screening { verdicts, dishes }
}

// Returns them in the roster's order, and then in the order of each student's list.
fn cleared_allergies(
  findings: Findings,
  on_menu: Notices,
  by_student: ExposuresByStudent,
) -> List<Allergy> {
  claim every allergy: Allergy {
    result.has(allergy)
      == ((findings.mentions.has(allergy) or on_menu.mentioned.has(allergy))
        and not by_student.has(allergy.student))
  }

  only_in_notices = on_menu.mentioned.keys().filter(allergy => not findings.mentions.has(allergy))
  prove every allergy in only_in_notices { on_menu.mentioned.has(allergy) }
  (findings.mentions.keys() + only_in_notices)
    .filter(allergy => not by_student.has(allergy.student))
    .sorted_by(allergy => (allergy.student, allergy.allergen))
}

spec fn are_cleared(
  allergies: [Allergy],
  going: [Student],
  verdicts: [Verdict],
  index: Int,
  place: Place,
  menus: [Menu],
) -> Bool {
  verdicts.size == going.size and every allergy: Allergy {
    allergies.has(allergy)
      == (is_mentioned_at(allergy, going, place, menus)
        and not verdicts[allergy.student].flags(index))
  }
}

spec fn is_mentioned_at(allergy: Allergy, going: [Student], place: Place, menus: [Menu]) -> Bool {
  place.is_in(menus)
    and (allergy.is_mentioned(going, place.dish_in(menus).prose.words)
      or notices.mention(menus[place.menu].notices, allergy, going))
}

spec fn are_cited_at(exposures: [Exposure], student: Student, place: Place, menus: [Menu]) -> Bool {
  place.is_in(menus)
    and notices.are_cited_from(
      exposures,
      student,
      place.dish_in(menus).prose,
      menus[place.menu].notices,
    )
}

spec fn ScreenedDish.quotes_own_disclaimer(self, menus: [Menu]) -> Bool {
  found = @disclaimer else return true
  @place.is_in(menus)
    and (found.is_in(@place.dish_in(menus).prose, none)
      or notices.is_disclaimer_of(menus[@place.menu].notices, found))
}

spec fn Verdict.flags(self, index: Int) -> Bool {
  any flagged in @unsafe_dishes { flagged.index == index }
}

fn add_dish(edit verdicts: [Verdict], index: Size, by_student: ExposuresByStudent) {
  claim every at, verdict in verdicts {
    was = (old verdicts)[at]
    verdict.student == was.student
      and if by_student.get(at) is some(exposures) {
        verdict.unsafe_dishes == was.unsafe_dishes + [UnsafeDish { index, exposures }]
      } else {
        verdict.unsafe_dishes == was.unsafe_dishes
      }
  }

  claim every at, verdict in verdicts {
    every dish: Int {
      verdict.flags(dish)
        == ((old verdicts)[at].flags(dish) or (dish == index and by_student.has(at)))
    }
  }

  for student, exposures in by_student {
    verdicts[student].unsafe_dishes.push(UnsafeDish { index, exposures })
  }
}

spec fn plainly_exposes(text: Prose, student: Student) -> Bool {
  (every word in text.words { word.key != "free" }) and any allergen in student.allergens {
    any synonym in allergen.synonyms {
      any spelling in synonym.spellings {
        any span: Span { spelling.is_at(text.words, span) }
      }
    }
  }
}

spec fn reports_dish(verdict: Verdict, index: Int, place: Place, menus: [Menu]) -> Bool {
  if not place.is_in(menus) { return false }
  (dish, on_menu) = (place.dish_in(menus).prose, menus[place.menu].notices)
  notices.cover_dish([], verdict.student, dish, on_menu) or any flagged in verdict.unsafe_dishes {
    flagged.index == index and notices.cover_dish(flagged.exposures, verdict.student, dish, on_menu)
  }
}

// `screen` needs this for its claims about the harm.
proof fn plain_exposure_is_flagged(verdict: Verdict, index: Int, place: Place, menus: [Menu]) {
  require place.is_in(menus), reports_dish(verdict, index, place, menus)
  claim if plainly_exposes(place.dish_in(menus).prose, verdict.student) { verdict.flags(index) }
  claim every notice in menus[place.menu].notices {
    if plainly_exposes(notice.prose, verdict.student) { verdict.flags(index) }
  }
}

proof fn plain_exposure_is_cited(text: Prose, student: Student) {
  about plainly_exposes
  claim if plainly_exposes(text, student) {
    every notice_line: Size? {
      not citing.misses_nothing([], student, text, notice_line, false)
        and not citing.misses_nothing([], student, text, notice_line, true)
    }
  }
}
