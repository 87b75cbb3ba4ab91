// A run of words to look for, such as a synonym.
import ./prose { Prose, Span, Word }

// `keys` are the words in the form that they're compared in.
pub data Phrase { keys: List<Text> } where keys.size > 0

// The text has to have a word in it.
pub fn Phrase.new(text: Str) -> Phrase { Phrase { keys: Prose(text).words.map(word => word.key) } }

pub fn Phrase.last_key(self) -> Str { @keys[@keys.size - 1] }

// Whether the span is these whole words, with no comma, colon or end of a sentence between them.
// In any word but the last, a final s may be written apart, as an apostrophe sets it.
pub spec fn Phrase.is_at(self, words: [Word], span: Span) -> Bool {
  span.last < words.size
    and spelled(words.map(word => word.key)[span.first..span.last + 1]) == spelled(@keys)
    and words[span.last].key == @last_key()
    and (every at in span.first + 1..span.last + 1 { words[at].gap_before is not :comma | :stop })
}

// Words with a space on both sides of each, as in " soy milk ".
pub spec fn spelled(keys: [Text]) -> [u8] {
  [' '] + keys.flat_map(key => spelled_word(key) + [' '])
}

// Sets apart each s at the end, so that "goats" is "goat s", as the two words of "goat's" are.
pub spec fn spelled_word(key: [u8]) -> [u8] {
  last = key.size - 1
  if last > 0 and key[last] == 's' { spelled_word(key[..last]) + " s" } else { key }
}
