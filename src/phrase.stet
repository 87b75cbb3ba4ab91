// A run of words to look for, such as a synonym.
import ./prose { Prose }

// `keys` are the words in the form that they're compared in.
pub data Phrase { keys: List<Text> } where keys.size > 0

// The text has to have a word in it.
pub fn Phrase.new(text: Str) -> Phrase { Phrase { keys: Prose(text).words.map(word => word.key) } }
