// Holds the nurse's families of allergens, and adds what they bring in to the students' lists.
part proofs/families

import graph
import ./name_index { NameIndex }
import ./rules { Depth }
import ./students { Allergen, Student }
import ./synonym { Synonym }

pub data Family { names: List<Synonym>, members: List<Synonym> }

// A family is known by its place in `all`, which is in the file's order.
pub type Families {
  pub readonly all: List<Family>,
  by_name: NameIndex,
  by_member: NameIndex,
  narrower: List<List<Size>>,  // for each family, those that one of its members names
  wider: List<List<Size>>,     // for each family, those that have one of its names as a member
}
  claim @by_name.groups == @all.map(family => family.names)
  claim @by_member.groups == @all.map(family => family.members)
  claim @narrower.size == @all.size and every outer, inner_ones in @narrower {
    every inner: Size { inner_ones.has(inner) == rules.includes(@all, outer, inner) }
  }
  claim @wider.size == @all.size and every inner, outer_ones in @wider {
    every outer: Size { outer_ones.has(outer) == rules.includes(@all, outer, inner) }
  }

pub fn Families.new(take all: List<Family>) -> Families {
  by_name = NameIndex(all.map(family => family.names))
  by_member = NameIndex(all.map(family => family.members))
  narrower = all.map(family => by_name.find_any(family.members))
  wider = all.map(family => by_member.find_any(family.names))
  Families { all, by_name, by_member, narrower, wider }
}

// Returns the students with all that their synonyms bring in, at the end of each line.
pub fn Families.extend_lists(self, listed: [Student]) -> List<Student> {
  claim rules.are_extended(@all, listed, result)

  listed.map(student => Student {
    name: student.name,
    allergens: student.allergens.map(allergen => @extended(allergen)),
  })
}

// Returns the students who have an allergen for which no family is found, with just those
// allergens.
pub fn Families.in_no_family(self, listed: [Student]) -> List<Student> {
  claim every own in listed {
    every allergen in own.allergens {
      if rules.is_in_no_family(@all, allergen) {
        any student in result { student.name == own.name and student.allergens.has(allergen) }
      }
    }
  }

  claim every student in result {
    every allergen in student.allergens { rules.is_in_no_family(@all, allergen) }
  }

  listed
    .map(student => Student {
      name: student.name,
      allergens: student.allergens.filter(allergen => not @has_family_for(allergen)),
    })
    .filter(student => not student.allergens.is_empty())
}

fn Families.has_family_for(self, allergen: Allergen) -> Bool {
  claim result == not rules.is_in_no_family(@all, allergen)

  (named, holding) = (@named_by(allergen), @holding(allergen.synonyms[0]))
  prove if named.first() is some(at) { rules.is_brought_whole(@all, allergen, at) } by {
    leads_to_itself(@all, named[0])
  }

  prove if holding.first() is some(at) { rules.is_wider(@all, allergen, at) }

  not (named.is_empty() and holding.is_empty())
}

// Returns the students who have a later synonym that may be a separate allergen, with just those
// synonyms, each on a line of its own.
pub fn Families.taken_as_synonyms(self, listed: [Student]) -> List<Student> {
  // The harm: no synonym loses a name in silence by sharing a line with another allergen.
  claim every own in listed {
    every allergen in own.allergens {
      every later in allergen.synonyms[1..] {
        if rules.loses_a_name(@all, allergen, later) {
          any student in result {
            student.name == own.name and student.allergens.has(rules.alone(later))
          }
        }
      }
    }
  }

  listed
    .map(student => Student { name: student.name, allergens: @separate_lines(student) })
    .filter(student => not student.allergens.is_empty())
}

fn Families.separate_lines(self, student: Student) -> List<Allergen> {
  claim every allergen in student.allergens {
    every later in allergen.synonyms[1..] {
      if rules.loses_a_name(@all, allergen, later) { result.has(rules.alone(later)) }
    }
  }

  separate = student.allergens.flat_map(allergen => @separate_ones(allergen))
  prove every allergen in student.allergens {
    every later in allergen.synonyms[1..] {
      if rules.loses_a_name(@all, allergen, later) { separate.has(later) }
    }
  } by {
    lost_name_is_of_wider_family(@all, allergen, later)
  }

  separate.map(later => on_own_line(later))
}

fn Families.separate_ones(self, allergen: Allergen) -> List<Synonym> {
  claim every later: Synonym {
    result.has(later)
      == (allergen.synonyms[1..].has(later) and rules.may_be_separate(@all, allergen, later))
  }

  if allergen.synonyms.size == 1 { return [] }
  under_lacking = @under_lacking(allergen)
  lacking = allergen.synonyms[1..].filter(later => @is_in(later, under_lacking, Set()))
  @not_brought_in(lacking, allergen.synonyms[0])
}

// Returns those of the names that `first` wouldn't bring in on a line of its own.
fn Families.not_brought_in(self, names: [Synonym], first: Synonym) -> List<Synonym> {
  claim every name: Synonym {
    result.has(name) == (names.has(name) and not rules.brings_in(@all, first, name))
  }

  (whole, named) = (@brought_whole(on_own_line(first)), @wider_than([first]))
  prove every at: Size {
    named.has(at) == (at < @all.size and rules.is_wider(@all, rules.alone(first), at))
  }

  prove every at: Size {
    whole.has(at) == (at < @all.size and rules.is_brought_whole(@all, rules.alone(first), at))
  }

  names.filter(name => {
    is_brought_in = @is_in(name, whole, named)
    prove is_brought_in == rules.brings_in(@all, first, name)
    not is_brought_in
  })
}

// Returns the families that are wider than a later synonym but aren't brought in by its line, and
// all that's below them. One search serves the whole line, which may be as long as the families are
// deep.
fn Families.under_lacking(self, allergen: Allergen) -> Set<Size> {
  claim every later in allergen.synonyms[1..] {
    (any at, family in @all { result.has(at) and rules.holds(family, later) })
      == rules.lacks_wider_family(@all, allergen, later)
  }

  (whole, named) = (@brought_whole(allergen), @wider_than(allergen.synonyms[..1]))
  wider = @wider_than(allergen.synonyms[1..])
  lacking = wider.keys().filter(at => not whole.has(at) and not named.has(at))
  prove every at: Size {
    lacking.has(at)
      == (wider.has(at)
        and not rules.is_brought_whole(@all, allergen, at)
        and not rules.is_wider(@all, allergen, at))
  }

  @below(lacking)
}

// Whether it's a name in either set of families, or a member of one that's `whole`.
fn Families.is_in(self, name: Synonym, whole: Set<Size>, named: Set<Size>) -> Bool {
  claim result == any at, family in @all {
    (whole.has(at) and rules.holds(family, name))
      or (named.has(at) and rules.has_same(family.names, name))
  }

  @holding(name).any(at => whole.has(at)) or @by_name.find(name).any(at => named.has(at))
}

fn on_own_line(name: Synonym) -> Allergen { Allergen { name: name.text, synonyms: [name] } }

fn Families.extended(self, allergen: Allergen) -> Allergen {
  claim rules.is_extended(@all, allergen, result)

  // The harm, apart from the rules for sameness and depth: nothing that the nurse typed for a
  // student is lost, and nor is any member of a family whose very name she typed.
  claim every own in allergen.synonyms {
    result.synonyms.has(own) and every family in @all {
      if family.names.has(own) {
        every member in family.members { result.synonyms.has(member) }
      }
    }
  }

  prove every own in allergen.synonyms {
    every at, family in @all {
      if family.names.has(own) { rules.is_brought_whole(@all, allergen, at) }
    }
  } by {
    matches_itself(own)
    leads_to_itself(@all, at)
  }

  Allergen { name: allergen.name, synonyms: allergen.synonyms + @brought_in(allergen) }
}

// Returns them in the file's order.
fn Families.brought_in(self, allergen: Allergen) -> List<Synonym> {
  claim every name: Synonym {
    result.has(name) == rules.is_brought_in(@all, allergen, name)
  }

  // A later synonym, such as mayonnaise for egg, may be in the families of other allergens too.
  contents(@all, @brought_whole(allergen), @wider_than(allergen.synonyms[..1]))
}

fn Families.brought_whole(self, allergen: Allergen) -> Set<Size> {
  claim every at: Size {
    result.has(at) == (at < @all.size and rules.is_brought_whole(@all, allergen, at))
  }

  @below(@named_by(allergen))
}

fn Families.wider_than(self, names: [Synonym]) -> Set<Size> {
  claim every at: Size {
    result.has(at)
      == (at < @all.size and any name in names { rules.would_bring_in(@all, at, name) })
  }

  holding = names.flat_map(name => @holding(name))
  prove every at: Size {
    holding.has(at) == (at < @all.size and any name in names { rules.holds(@all[at], name) })
  }

  @above(holding)
}

// Returns the names of both sets of families, and the members of those that are `whole`.
fn contents(all: [Family], whole: Set<Size>, named: Set<Size>) -> List<Synonym> {
  claim every name: Synonym {
    result.has(name) == any at: Size {
      at < all.size
        and (((whole.has(at) or named.has(at)) and all[at].names.has(name))
          or (whole.has(at) and all[at].members.has(name)))
    }
  }

  in_order = whole.union(named).keys().sorted()
  prove every at: Size { in_order.has(at) == (whole.has(at) or named.has(at)) }
  in_order.flat_map(at => {
    family = all[at]
    if whole.has(at) { family.names + family.members } else { copy family.names }
  })
}

pub fn Families.first_with_name(self, name: Synonym) -> Size? { @by_name.find(name).min() }

fn Families.named_by(self, allergen: Allergen) -> List<Size> {
  claim every at: Size {
    result.has(at) == (at < @all.size and rules.overlap(@all[at].names, allergen.synonyms))
  }

  @by_name.find_any(allergen.synonyms)
}

// Returns the families that have it as a name or a member.
fn Families.holding(self, name: Synonym) -> List<Size> {
  claim every at: Size {
    result.has(at) == (at < @all.size and rules.holds(@all[at], name))
  }

  @by_name.find(name) + @by_member.find(name)
}

// Returns these families, and all that they bring in.
fn Families.below(self, starts: [Size]) -> Set<Size> {
  proved require every start in starts { start < @all.size }
  claim every at: Size {
    result.has(at) == (at < @all.size and any start in starts { rules.leads_to(@all, start, at) })
  }

  found = reach(starts, @narrower)
  prove every outer in found.keys() {
    every inner: Size {
      if rules.includes(@all, outer, inner) {
        @narrower[outer].has(inner) and found.keys().has(inner)
      }
    }
  }

  proof finds_just_those_below(@all, starts, found.keys())
  found
}

// Returns these families, and all that bring one of them in.
fn Families.above(self, ends: [Size]) -> Set<Size> {
  proved require every end in ends { end < @all.size }
  claim every at: Size {
    result.has(at) == (at < @all.size and any end in ends { rules.leads_to(@all, at, end) })
  }

  found = reach(ends, @wider)
  prove every inner in found.keys() {
    every outer: Size {
      if rules.includes(@all, outer, inner) { @wider[inner].has(outer) and found.keys().has(outer) }
    }
  }

  proof finds_just_those_above(@all, ends, found.keys())
  found
}

fn reach(starts: [Size], links: [List<Size>]) -> Set<Size> {
  proved require every start in starts { start < links.size }
  proved require every targets in links {
    every target in targets { target < links.size }
  }

  claim every start in starts { result.has(start) }
  claim every from in result {
    from < links.size and every to in links[from] { result.has(to) }
  }

  claim every at, to in result.keys() {
    starts.has(to) or any earlier in 0..at { links[result.keys()[earlier]].has(to) }
  }

  graph.reachable(starts, at => links[at])
}
