// Finds which of many groups of names have one that's the same as a given name. Two names are the
// same if either, as a synonym, would match the whole of the other. That doesn't chain, so no one
// key could stand for a name, and each direction is looked up by itself.
import ./phrase { Phrase, PhraseKey }
import ./rules
import ./synonym { Synonym }

spec fn is_of_form(key: PhraseKey, name: Synonym) -> Bool {
  any form: Phrase { name.has_form(form) and key.is_of(form.keys) }
}

type Positions = Map<PhraseKey, Set<Size>>

spec fn is_filed(positions: Positions, key: PhraseKey, at: Size) -> Bool {
  positions.get(key) is some(found) and found.has(at)
}

pub type NameIndex {
  pub readonly groups: ProofOnly<List<List<Synonym>>>,
  as_written: Positions,
  by_form: Positions,
}
  claim every key: PhraseKey {
    every at: Size {
      is_filed(@as_written, key, at)
        == (at < @groups.size and any name in @groups[at] { key.is_of(name.spellings[0].keys) })
    }
  }
  claim every key: PhraseKey {
    every at: Size {
      is_filed(@by_form, key, at)
        == (at < @groups.size and any name in @groups[at] { is_of_form(key, name) })
    }
  }

pub fn NameIndex.new(groups: [List<Synonym>]) -> NameIndex {
  claim result.groups == groups

  NameIndex {
    groups: proof_only(groups),
    as_written: positions_by_key(groups.map(names => names.map(name => written_key(name)))),
    by_form: positions_by_key(groups.map(names => names.flat_map(name => form_keys(name)))),
  }
}

// Returns the groups' positions, in any order and perhaps more than once.
pub fn NameIndex.find(self, name: Synonym) -> List<Size> {
  claim every at: Size {
    result.has(at) == (at < @groups.size and rules.has_same(@groups[at], name))
  }

  @matching(name) + @matched_by(name)
}

fn NameIndex.matching(self, name: Synonym) -> List<Size> {
  claim every at: Size {
    result.has(at)
      == (at < @groups.size and any own in @groups[at] { rules.matches_whole(own, name) })
  }

  positions_of(@by_form, written_key(name))
}

fn NameIndex.matched_by(self, name: Synonym) -> List<Size> {
  claim every at: Size {
    result.has(at)
      == (at < @groups.size and any own in @groups[at] { rules.matches_whole(name, own) })
  }

  keys = form_keys(name)
  prove every own: Synonym {
    rules.matches_whole(name, own) == any key in keys { key.is_of(own.spellings[0].keys) }
  }

  found = keys.flat_map(key => positions_of(@as_written, key))
  prove every at: Size {
    found.has(at) == any key in keys { is_filed(@as_written, key, at) }
  }

  found
}

pub fn NameIndex.find_any(self, names: [Synonym]) -> List<Size> {
  claim every at: Size {
    result.has(at) == (at < @groups.size and rules.overlap(@groups[at], names))
  }

  names.flat_map(name => @find(name))
}

fn written_key(name: Synonym) -> PhraseKey { PhraseKey(name.spellings[0].keys) }

fn form_keys(name: Synonym) -> List<PhraseKey> {
  claim every key: PhraseKey { result.has(key) == is_of_form(key, name) }
  claim every form: Phrase {
    if name.has_form(form) {
      any key in result { key.is_of(form.keys) }
    }
  }

  name.forms().map(form => PhraseKey(form.keys))
}

fn positions_by_key(groups: [List<PhraseKey>]) -> Positions {
  claim every key: PhraseKey {
    every at: Size {
      is_filed(result, key, at) == (at < groups.size and groups[at].has(key))
    }
  }

  var positions = Positions()
  for at, keys in groups {
    for done, added in keys {
      invariant every key: PhraseKey {
        every group: Size {
          is_filed(positions, key, group)
            == ((group < at and groups[group].has(key)) or (group == at and keys[..done].has(key)))
        }
      }

      positions.get_or_insert(added, Set()).add(at)
    }
  }

  positions
}

fn positions_of(positions: Positions, key: PhraseKey) -> List<Size> {
  claim every at: Size { result.has(at) == is_filed(positions, key, at) }

  if positions.get(key) is some(found) { found.keys() } else { [] }
}
