// A run of words to look for, such as a synonym.
import ./prose { Span, Word }

// `keys` are the words in the form that they're compared in.
pub data Phrase { keys: List<Text> } where keys.size > 0

// The text has to have a word in it.
pub fn Phrase.new(text: Str) -> Phrase { Phrase { keys: prose.keys_in(text) } }

pub fn Phrase.last_key(self) -> Str { @keys[@keys.size - 1] }

// Whether the span is these whole words, with no comma, colon or end of a sentence between them.
// In any word but the last, a final s may be written apart, as an apostrophe sets it.
pub spec fn Phrase.is_at(self, words: [Word], span: Span) -> Bool {
  span.last < words.size
    and spelled(words.map(word => word.key)[span.first..span.last + 1]) == spelled(@keys)
    and words[span.last].key == @last_key()
    and (every at in span.first + 1..span.last + 1 { words[at].gap_before is not :comma | :stop })
}

// Words with a space on both sides of each, as in " soy milk ".
pub spec fn spelled(keys: [Text]) -> [u8] {
  [' '] + keys.flat_map(key => spelled_word(key) + [' '])
}

// Sets apart each s at the end, so that "goats" is "goat s", as the two words of "goat's" are.
spec fn spelled_word(key: [u8]) -> [u8] {
  last = key.size - 1
  if last > 0 and key[last] == 's' { spelled_word(key[..last]) + " s" } else { key }
}

// Two phrases match the same words just when they have the same key. The spelling isn't enough,
// since "peanuts" is spelled as "peanut's" is. That's wanted within a phrase, but at its end it
// would make a free-of phrase out of "the peanut's free today". So the last word is kept whole too.
pub data PhraseKey { spelling: List<u8>, last_word: Text }

pub fn PhraseKey.new(keys: [Text]) -> PhraseKey {
  require keys.size > 0
  claim result.is_of(keys)

  PhraseKey { spelling: spell(keys).bytes, last_word: keys[keys.size - 1] }
}

pub spec fn PhraseKey.is_of(self, keys: [Text]) -> Bool {
  opaque
  keys.size > 0 and @spelling == spelled(keys) and @last_word == keys[keys.size - 1]
}

// `spaces` has the offset of the space before each word, and then of the one after the last.
pub data Spelling { bytes: List<u8>, spaces: List<Size> }

pub fn spell(keys: [Text]) -> Spelling {
  claim result.bytes == spelled(keys)
  claim result.spaces.size == keys.size + 1
  claim every at, space in result.spaces { space == spelled(keys[..at]).size - 1 }
  claim result.spaces.is_sorted()

  var bytes: List<u8> = [' '], spaces: List<Size> = [0]
  bytes.reserve(keys.sum(key => key.size + 2))
  spaces.reserve(keys.size)
  for key in keys {
    spell_word(edit bytes, key)
    spaces.push(bytes.size)
    bytes.push(' ')
  }

  Spelling { bytes, spaces }
}

fn spell_word(edit bytes: List<u8>, key: [u8]) {
  claim bytes == old bytes + spelled_word(key)

  var stem = key.size
  while stem > 1 and key[stem - 1] == 's' { stem -= 1 }
  bytes.extend(key[..stem])
  for at in stem..key.size {
    invariant bytes == old bytes + spelled_word(key[..at])

    bytes.extend(" s")
  }
}
