// Finds any number of phrases in a text in one pass, as whole words and in any case.
import extra/multi_search
import ./phrase { Phrase }
import ./prose { Span, Word }

// A phrase, and what it means to the caller. One phrase may be given many meanings.
pub data Term<T> { phrase: Phrase, meaning: T }

pub data Hit<T> { span: Span, meaning: T }

pub type TooManyTerms {}

// `needles` is in the order of the searcher's indexes.
pub type Glossary<T: Copy> { searcher: multi_search.Searcher, needles: List<Needle<T>> }

type Needle<T> { word_count: Size, meanings: List<T> }

pub fn Glossary.new(terms: [Term<T>]) -> Glossary<T> {
  var by_text = Map<Text, Needle<T>>()
  for term in terms {
    keys = term.phrase.keys
    needle = Needle<T> { word_count: keys.size, meanings: [] }
    by_text.get_or_insert(" {keys.join(" ")} ", needle).meanings.push(term.meaning)
  }

  texts = by_text.keys()
  searcher = multi_search.compile(texts.map(text => text.bytes), :overlapping, ignore_case: false)
    else fail TooManyTerms {}
  Glossary { searcher, needles: by_text.values() }
}

// Returns every meaning of every occurrence, even those that overlap, in order of last word.
pub fn Glossary.find(self, words: [Word]) -> List<Hit<T>> {
  spelling = spell(words)
  var hits = List<Hit<T>>()
  @searcher.each_end(spelling.text, (end, index) => {
    needle = @needles[index]
    last = spelling.word_ends.partition_point(word_end => word_end < end)
    span = Span { first: last + 1 - needle.word_count, last }
    for meaning in needle.meanings { hits.push(Hit { span, meaning }) }
  })

  hits
}

// `word_ends` has the offset after the space that follows each word.
type Spelling { text: Text, word_ends: List<Size> }

// Writes words with a space on both sides of each, as in " soy | milk chocolate ", so that a needle
// can only match whole words. The bar keeps a phrase from matching across a comma or a full stop.
fn spell(words: [Word]) -> Spelling {
  var text = " ", word_ends = List<Size>()
  for at, word in words {
    if at > 0 and word.gap_before is :comma | :stop { text.add("| ") }
    text.add("{word.key} ")
    word_ends.push(text.size)
  }

  Spelling { text, word_ends }
}
