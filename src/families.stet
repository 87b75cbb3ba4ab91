// The nurse's families of allergens, and the searches for those that a name leads to.
part proofs/families

import graph
import ./name_index { NameIndex }
import ./rules { Depth }
import ./synonym { Synonym }

pub data Family { names: List<Synonym>, members: List<Synonym> }

// A family is known by its place in `all`, which is in the file's order.
pub type Families {
  pub readonly all: List<Family>,
  by_name: NameIndex,
  by_member: NameIndex,
  narrower: List<List<Size>>,  // for each family, those that one of its members names
  wider: List<List<Size>>,     // for each family, those that have one of its names as a member
}
  claim @by_name.groups == @all.map(family => family.names)
  claim @by_member.groups == @all.map(family => family.members)
  claim @narrower.size == @all.size and every outer, inner_ones in @narrower {
    every inner: Size { inner_ones.has(inner) == rules.includes(@all, outer, inner) }
  }
  claim @wider.size == @all.size and every inner, outer_ones in @wider {
    every outer: Size { outer_ones.has(outer) == rules.includes(@all, outer, inner) }
  }

pub fn Families.new(take all: List<Family>) -> Families {
  by_name = NameIndex(all.map(family => family.names))
  by_member = NameIndex(all.map(family => family.members))
  narrower = all.map(family => by_name.find_any(family.members))
  wider = all.map(family => by_member.find_any(family.names))
  Families { all, by_name, by_member, narrower, wider }
}

// The families that one line of a student's list brings in. A family may be in both sets.
pub data Brought {
  whole: Set<Size>,  // these give their names and their members
  wider: Set<Size>,  // these give just their names
}

pub fn Brought.has(self, at: Size) -> Bool { @whole.has(at) or @wider.has(at) }

pub fn Families.brought_by(self, line: [Synonym]) -> Brought {
  require line.size > 0
  claim every at: Size {
    result.whole.has(at) == (at < @all.size and rules.is_named_or_below(@all, line, at))
  }

  claim every at: Size {
    result.wider.has(at) == (at < @all.size and rules.would_bring_in(@all, at, line[0]))
  }

  // A later synonym, such as mayonnaise for egg, may be in the families of other allergens too.
  Brought { whole: @below(@with_any_name(line)), wider: @wider_than(line[..1]) }
}

// Returns the families that would bring in one of these names.
pub fn Families.wider_than(self, names: [Synonym]) -> Set<Size> {
  claim every at: Size {
    result.has(at)
      == (at < @all.size and any name in names { rules.would_bring_in(@all, at, name) })
  }

  holding = names.flat_map(name => @holding(name))
  prove every at: Size {
    holding.has(at) == (at < @all.size and any name in names { rules.holds(@all[at], name) })
  }

  @above(holding)
}

pub fn Families.with_name(self, name: Synonym) -> List<Size> {
  claim every at: Size {
    result.has(at) == (at < @all.size and rules.has_same(@all[at].names, name))
  }

  @by_name.find(name)
}

pub fn Families.with_any_name(self, names: [Synonym]) -> List<Size> {
  claim every at: Size {
    result.has(at) == (at < @all.size and rules.overlap(@all[at].names, names))
  }

  @by_name.find_any(names)
}

// Returns the families that have it as a name or a member.
pub fn Families.holding(self, name: Synonym) -> List<Size> {
  claim every at: Size {
    result.has(at) == (at < @all.size and rules.holds(@all[at], name))
  }

  @by_name.find(name) + @by_member.find(name)
}

// Returns these families, and all that they bring in.
pub fn Families.below(self, starts: [Size]) -> Set<Size> {
  proved require every start in starts { start < @all.size }
  claim every at: Size {
    result.has(at) == (at < @all.size and any start in starts { rules.leads_to(@all, start, at) })
  }

  found = reach(starts, @narrower)
  prove every outer in found.keys() {
    every inner: Size {
      if rules.includes(@all, outer, inner) {
        @narrower[outer].has(inner) and found.keys().has(inner)
      }
    }
  }

  proof finds_just_those_below(@all, starts, found.keys())
  found
}

// Returns these families, and all that bring one of them in.
fn Families.above(self, ends: [Size]) -> Set<Size> {
  proved require every end in ends { end < @all.size }
  claim every at: Size {
    result.has(at) == (at < @all.size and any end in ends { rules.leads_to(@all, at, end) })
  }

  found = reach(ends, @wider)
  prove every inner in found.keys() {
    every outer: Size {
      if rules.includes(@all, outer, inner) { @wider[inner].has(outer) and found.keys().has(outer) }
    }
  }

  proof finds_just_those_above(@all, ends, found.keys())
  found
}

fn reach(starts: [Size], links: [List<Size>]) -> Set<Size> {
  proved require every start in starts { start < links.size }
  proved require every targets in links {
    every target in targets { target < links.size }
  }

  claim every start in starts { result.has(start) }
  claim every from in result {
    from < links.size and every to in links[from] { result.has(to) }
  }

  claim every at, to in result.keys() {
    starts.has(to) or any earlier in 0..at { links[result.keys()[earlier]].has(to) }
  }

  graph.reachable(starts, at => links[at])
}
