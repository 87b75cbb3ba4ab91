// Finds the places in the students' lists where the families may do less than the nurse expects.
import ./families { Families, Family }
import ./rules
import ./students { Allergen, Student }
import ./synonym { Synonym }

// A student's name, and the names on their list that the nurse should look at.
pub data Warning { student: Text, names: List<Text> }

// Both follow the roster, and leave out the students who have nothing to look at.
pub data FamilyWarnings {
  in_no_family: List<Warning> = [],       // the allergens for which no family is found
  taken_as_synonyms: List<Warning> = [],  // the later synonyms that may be separate allergens
}

// `listed` has the students' own lists, before the families have added to them.
pub fn FamilyWarnings.new(known: Families, listed: [Student]) -> FamilyWarnings {
  FamilyWarnings {
    in_no_family: in_no_family(known, listed),
    taken_as_synonyms: taken_as_synonyms(known, listed),
  }
}

spec fn warns_of(warnings: [Warning], student: Student, name: Text) -> Bool {
  any warning in warnings { warning.student == student.name and warning.names.has(name) }
}

fn in_no_family(known: Families, listed: [Student]) -> List<Warning> {
  claim every student in listed {
    every allergen in student.allergens {
      if rules.is_in_no_family(known.all, allergen) { warns_of(result, student, allergen.name) }
    }
  }

  claim every warning in result {
    any student in listed {
      student.name == warning.student and every name in warning.names {
        any allergen in student.allergens {
          allergen.name == name and rules.is_in_no_family(known.all, allergen)
        }
      }
    }
  }

  listed
    .map(student => Warning {
      student: student.name,
      names: student.allergens
        .filter(allergen => not has_family(known, allergen))
        .map(allergen => allergen.name),
    })
    .filter(warning => not warning.names.is_empty())
}

fn has_family(known: Families, allergen: Allergen) -> Bool {
  claim result == not rules.is_in_no_family(known.all, allergen)

  named = known.with_any_name(allergen.synonyms)
  holding = known.holding(allergen.synonyms[0])
  prove if named.first() is some(at) { rules.is_brought_whole(known.all, allergen, at) } by {
    families.leads_to_itself(known.all, named[0])
  }

  prove if holding.first() is some(at) { rules.is_wider(known.all, allergen, at) }

  not (named.is_empty() and holding.is_empty())
}

fn taken_as_synonyms(known: Families, listed: [Student]) -> List<Warning> {
  // The harm: no synonym loses a name in silence by sharing a line with another allergen.
  claim every student in listed {
    every allergen in student.allergens {
      every later in allergen.synonyms[1..] {
        if rules.loses_a_name(known.all, allergen, later) { warns_of(result, student, later.text) }
      }
    }
  }

  listed
    .map(student => Warning { student: student.name, names: names_losing_a_family(known, student) })
    .filter(warning => not warning.names.is_empty())
}

// Returns the names of the synonyms that `synonyms_losing_a_family` finds on each of their lines.
fn names_losing_a_family(known: Families, student: Student) -> List<Text> {
  claim every allergen in student.allergens {
    every later in allergen.synonyms[1..] {
      if rules.loses_a_name(known.all, allergen, later) { result.has(later.text) }
    }
  }

  losing = student.allergens.flat_map(allergen => synonyms_losing_a_family(known, allergen))
  prove every allergen in student.allergens {
    every later in allergen.synonyms[1..] {
      if rules.loses_a_name(known.all, allergen, later) { losing.has(later) }
    }
  } by {
    lost_name_is_of_wider_family(known.all, allergen, later)
  }

  losing.map(later => later.text)
}

// Returns the later synonyms that have a wider family which their line doesn't bring in, apart from
// those that the line's first synonym brings in.
fn synonyms_losing_a_family(known: Families, allergen: Allergen) -> List<Synonym> {
  claim every later: Synonym {
    result.has(later)
      == (allergen.synonyms[1..].has(later) and rules.may_be_separate(known.all, allergen, later))
  }

  if allergen.synonyms.size == 1 { return [] }
  lost = lost_families_and_below(known, allergen)
  losing = allergen.synonyms[1..].filter(later => is_held_by(known, lost, later))
  not_brought_in(known, losing, allergen.synonyms[0])
}

// Returns the families that are wider than a later synonym but aren't brought in by its line, and
// all that's below them. One search serves the whole line, which may be as long as the families are
// deep.
fn lost_families_and_below(known: Families, allergen: Allergen) -> Set<Size> {
  claim every later in allergen.synonyms[1..] {
    (any at, family in known.all { result.has(at) and rules.holds(family, later) })
      == rules.lacks_wider_family(known.all, allergen, later)
  }

  brought = known.brought_by(allergen.synonyms)
  wanted = known.wider_than(allergen.synonyms[1..])
  lost = wanted.keys().filter(at => not brought.has(at))
  prove every at: Size { lost.has(at) == (wanted.has(at) and not brought.has(at)) }
  prove every at: Size {
    lost.has(at)
      == (wanted.has(at)
        and not rules.is_brought_whole(known.all, allergen, at)
        and not rules.is_wider(known.all, allergen, at))
  }

  known.below(lost)
}

// Returns those of the names that `first` wouldn't bring in on a line of its own.
fn not_brought_in(known: Families, names: [Synonym], first: Synonym) -> List<Synonym> {
  claim every name: Synonym {
    result.has(name) == (names.has(name) and not rules.brings_in(known.all, first, name))
  }

  brought = known.brought_by([first])
  prove every at: Size {
    brought.wider.has(at)
      == (at < known.all.size and rules.is_wider(known.all, rules.alone(first), at))
  }

  prove every at: Size {
    brought.whole.has(at)
      == (at < known.all.size and rules.is_brought_whole(known.all, rules.alone(first), at))
  }

  names.filter(name => {
    is_brought_in = is_held_by(known, brought.whole, name) or is_name_of(known, brought.wider, name)
    prove is_brought_in == rules.brings_in(known.all, first, name)
    not is_brought_in
  })
}

// Whether one of these families has it as a name or a member.
fn is_held_by(known: Families, these: Set<Size>, name: Synonym) -> Bool {
  claim result == any at, family in known.all { these.has(at) and rules.holds(family, name) }

  known.holding(name).any(at => these.has(at))
}

fn is_name_of(known: Families, these: Set<Size>, name: Synonym) -> Bool {
  claim result
    == any at, family in known.all { these.has(at) and rules.has_same(family.names, name) }

  known.with_name(name).any(at => these.has(at))
}

// A later synonym brings in the families that it names, so only its wider ones can be lacking.
proof fn lost_name_is_of_wider_family(all: [Family], own: Allergen, later: Synonym) {
  require own.synonyms.has(later)
  claim if rules.loses_a_name(all, own, later) { rules.may_be_separate(all, own, later) }
}
