// Finds which of many groups of names have one that's the same as a given name. Two names are the
// same if either, as a synonym, would match the whole of the other. That doesn't chain, so no one
// key could stand for a name, and each direction is looked up by itself.
import ./phrase { Phrase, spell }
import ./synonym { Synonym }

// Two phrases match the same words if they have the same key.
data Key { spelling: List<u8>, last_word: Text }

pub type NameIndex { as_written: Map<Key, Set<Size>>, by_form: Map<Key, Set<Size>> }

pub fn NameIndex.new(groups: [List<Synonym>]) -> NameIndex {
  NameIndex {
    as_written: positions_by_key(groups.map(names => names.map(name => written_key(name)))),
    by_form: positions_by_key(groups.map(names => names.flat_map(name => form_keys(name)))),
  }
}

// Returns the groups' positions, in any order and perhaps more than once.
pub fn NameIndex.find(self, name: Synonym) -> List<Size> {
  positions_of(@by_form, written_key(name))
    + form_keys(name).flat_map(key => positions_of(@as_written, key))
}

pub fn NameIndex.find_any(self, names: [Synonym]) -> List<Size> {
  names.flat_map(name => @find(name))
}

fn key_of(words: Phrase) -> Key {
  Key { spelling: spell(words.keys).bytes, last_word: words.last_key() }
}

fn written_key(name: Synonym) -> Key { key_of(name.spellings[0]) }

fn form_keys(name: Synonym) -> List<Key> { name.forms().map(form => key_of(form)) }

fn positions_by_key(groups: [List<Key>]) -> Map<Key, Set<Size>> {
  var positions = Map<Key, Set<Size>>()
  for at, keys in groups {
    for key in keys { positions.get_or_insert(key, Set()).add(at) }
  }

  positions
}

fn positions_of(positions: Map<Key, Set<Size>>, key: Key) -> List<Size> {
  if positions.get(key) is some(found) { found.keys() } else { [] }
}
