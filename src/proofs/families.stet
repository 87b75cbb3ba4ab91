// Shows that a search of the families finds just those that the rules lead to. The first two lemmas
// require what `reach` claims of its result.
part of families

proof fn finds_just_those_below(all: [Family], starts: [Size], found: [Size]) {
  require every start in starts { start < all.size and found.has(start) }
  require is_closed_below(all, found)
  require goes_down(all, starts, found)
  claim every at: Size {
    found.has(at) == (at < all.size and any start in starts { rules.leads_to(all, start, at) })
  }

  each_is_below(all, starts, found, found.size)
  prove every start in starts {
    every at: Size {
      every depth: Depth {
        if rules.leads_within(all, start, at, depth.steps) { found.has(at) }
      }
    }
  } by {
    none_missed_below(all, found, start, at, depth.steps)
  }
}

proof fn finds_just_those_above(all: [Family], ends: [Size], found: [Size]) {
  require every end in ends { end < all.size and found.has(end) }
  require is_closed_above(all, found)
  require goes_up(all, ends, found)
  claim every at: Size {
    found.has(at) == (at < all.size and any end in ends { rules.leads_to(all, at, end) })
  }

  each_is_above(all, ends, found, found.size)
  prove every end in ends {
    every at: Size {
      every depth: Depth {
        if rules.leads_within(all, at, end, depth.steps) { found.has(at) }
      }
    }
  } by {
    none_missed_above(all, found, at, end, depth.steps)
  }
}

spec fn is_closed_below(all: [Family], found: [Int]) -> Bool {
  opaque
  every outer in found {
    every inner in 0..all.size {
      if rules.includes(all, outer, inner) { found.has(inner) }
    }
  }
}

spec fn is_closed_above(all: [Family], found: [Int]) -> Bool {
  opaque
  every inner in found {
    every outer in 0..all.size {
      if rules.includes(all, outer, inner) { found.has(outer) }
    }
  }
}

spec fn goes_down(all: [Family], starts: [Size], found: [Size]) -> Bool {
  every at, inner in found {
    starts.has(inner) or any earlier in 0..at { rules.includes(all, found[earlier], inner) }
  }
}

spec fn goes_up(all: [Family], ends: [Size], found: [Size]) -> Bool {
  every at, outer in found {
    ends.has(outer) or any earlier in 0..at { rules.includes(all, outer, found[earlier]) }
  }
}

proof fn each_is_below(all: [Family], starts: [Size], found: [Size], count: Int) {
  require 0 <= count <= found.size, goes_down(all, starts, found)
  claim every at in 0..count {
    any start in starts { rules.leads_to(all, start, found[at]) }
  }

  decreases count

  if count > 0 {
    each_is_below(all, starts, found, count - 1)
    leads_one_further(all, found[count - 1])
  }
}

proof fn each_is_above(all: [Family], ends: [Size], found: [Size], count: Int) {
  require 0 <= count <= found.size, goes_up(all, ends, found)
  claim every at in 0..count {
    any end in ends { rules.leads_to(all, found[at], end) }
  }

  decreases count

  if count > 0 {
    each_is_above(all, ends, found, count - 1)
    leads_from_one_earlier(all, found[count - 1])
  }
}

proof fn none_missed_below(all: [Family], found: [Int], from: Int, to: Int, steps: Int) {
  require is_closed_below(all, found)
  claim if found.has(from) and rules.leads_within(all, from, to, steps) { found.has(to) }
  decreases steps

  if steps > 0 {
    prove every last in 0..all.size {
      if found.has(from) and rules.leads_within(all, from, last, steps - 1) { found.has(last) }
    } by {
      none_missed_below(all, found, from, last, steps - 1)
    }
  }
}

proof fn none_missed_above(all: [Family], found: [Int], from: Int, to: Int, steps: Int) {
  require is_closed_above(all, found)
  claim if found.has(to) and rules.leads_within(all, from, to, steps) { found.has(from) }
  decreases steps

  if steps > 0 {
    prove every last in 0..all.size {
      if found.has(last) and rules.leads_within(all, from, last, steps - 1) { found.has(from) }
    } by {
      none_missed_above(all, found, from, last, steps - 1)
    }
  }
}

pub proof fn leads_to_itself(all: [Family], at: Int) { claim rules.leads_to(all, at, at) }

proof fn leads_one_further(all: [Family], to: Int) {
  claim every from: Size {
    every last: Size {
      if rules.leads_to(all, from, last) and rules.includes(all, last, to) {
        rules.leads_to(all, from, to)
      }
    }
  }

  prove every from: Size {
    every last: Size {
      every depth: Depth {
        if rules.leads_within(all, from, last, depth.steps) and rules.includes(all, last, to) {
          rules.leads_to(all, from, to)
        }
      }
    }
  } by {
    leads_at_some_depth(all, from, to, max(depth.steps, 0) + 1)
  }
}

proof fn leads_from_one_earlier(all: [Family], from: Int) {
  claim every next: Size {
    every to: Size {
      if rules.includes(all, from, next) and rules.leads_to(all, next, to) {
        rules.leads_to(all, from, to)
      }
    }
  }

  prove every next: Size {
    every to: Size {
      every depth: Depth {
        if rules.includes(all, from, next) and rules.leads_within(all, next, to, depth.steps) {
          rules.leads_to(all, from, to)
        }
      }
    }
  } by {
    takes_one_more_step(all, from, next, to, depth.steps)
  }
}

proof fn takes_one_more_step(all: [Family], from: Int, next: Int, to: Int, steps: Int) {
  require rules.includes(all, from, next)
  claim if rules.leads_within(all, next, to, steps) {
    rules.leads_within(all, from, to, max(steps, 0) + 1)
  }

  decreases steps

  if steps > 0 {
    prove every last in 0..all.size {
      if rules.leads_within(all, next, last, steps - 1) {
        rules.leads_within(all, from, last, steps)
      }
    } by {
      takes_one_more_step(all, from, next, last, steps - 1)
    }
  }
}

proof fn leads_at_some_depth(all: [Family], from: Int, to: Int, steps: Int) {
  claim if rules.leads_within(all, from, to, steps) { rules.leads_to(all, from, to) }
}
