// A run of words to look for, such as a synonym.
import ./prose { Prose, Span, Word }

// `keys` are the words in the form that they're compared in.
pub data Phrase { keys: List<Text> } where keys.size > 0

// The text has to have a word in it.
pub fn Phrase.new(text: Str) -> Phrase { Phrase { keys: Prose(text).words.map(word => word.key) } }

// Whether the span is these whole words, with no comma, colon or end of a sentence between them.
pub spec fn Phrase.is_at(self, words: [Word], span: Span) -> Bool {
  span.last < words.size
    and span.last + 1 - span.first == @keys.size
    and (every at in span.first..span.last + 1 { words[at].key == @keys[at - span.first] })
    and (every at in span.first + 1..span.last + 1 { words[at].gap_before is not :comma | :stop })
}
