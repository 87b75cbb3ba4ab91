// Finds any number of phrases in a text in one pass, as whole words and in any case.
import extra/multi_search { Searcher }
import ./phrase { Phrase, PhraseKey, spell, spelled }
import ./prose { Span, Word }

// A phrase, and what it means to the caller. One phrase may be given many meanings.
pub data Term<T> { phrase: Phrase, meaning: T }

pub data Hit<T> { span: Span, meaning: T }

pub type TooManyTerms {}

// The searcher finds where phrases may be, and `meanings` settles which are there.
pub type Glossary<T: Copy + Equal> {
  pub readonly terms: ProofOnly<List<Term<T>>>,
  meanings: Map<PhraseKey, List<T>>,
  searcher: Searcher,
}
  claim every term in @terms {
    any key, meanings in @meanings { key.is_of(term.phrase.keys) and meanings.has(term.meaning) }
  }
  claim every key, meanings in @meanings {
    every meaning in meanings {
      any term in @terms { key.is_of(term.phrase.keys) and term.meaning == meaning }
    }
  }
  claim every key, _ in @meanings { never_misses(@searcher, key.spelling) }

// Whether no search passes over the needle, or stops where it starts but short of its end.
spec fn never_misses(searcher: Searcher, needle: [u8]) -> Bool {
  every text: List<u8> {
    every from in 0..=text.size {
      every at in from..=text.size {
        if appears_at(text, needle, at) {
          searcher.find(text, from) is some(found)
            and (found.start < at or (found.start == at and at + needle.size <= found.end))
        }
      }
    }
  }
}

pub fn Glossary.new(terms: [Term<T>]) -> Glossary<T> {
  claim if succeeds { result.terms == terms }

  var meanings = Map<PhraseKey, List<T>>()
  for term in terms {
    meanings.get_or_insert(PhraseKey(term.phrase.keys), []).push(term.meaning)
  }

  searcher = compile(meanings.keys()) else fail TooManyTerms {}
  Glossary { terms: proof_only(terms), meanings, searcher }
}

// The kind `overlapping` would be simpler to use, but it isn't proved to find every match.
fn compile(keys: [PhraseKey]) -> Searcher? {
  claim if result is some(searcher) {
    every key in keys { never_misses(searcher, key.spelling) }
  }

  multi_search.compile(keys.map(key => key.spelling[..]), :longest, ignore_case: false)
}

// Returns every meaning of every occurrence, even those that overlap, in order of first word.
pub fn Glossary.find(self, words: [Word]) -> List<Hit<T>> {
  claim every term in @terms {
    every span: Span {
      if term.phrase.is_at(words, span) { result.has(Hit { span, meaning: term.meaning }) }
    }
  }

  claim every hit in result {
    any term in @terms {
      term.meaning == hit.meaning and term.phrase.is_at(words, hit.span)
    }
  }

  keys = words.map(word => word.key)
  var hits = List<Hit<T>>()
  candidates = @candidates(keys)
  prove every term in @terms {
    every span: Span {
      if term.phrase.is_at(words, span) {
        spelled(keys[span.first..span.last + 1]) == spelled(term.phrase.keys)
          and candidates.has(span)
      }
    }
  }

  for at, span in candidates {
    invariant every done in candidates[..at] {
      every term in @terms {
        if term.phrase.is_at(words, done) { hits.has(Hit { span: done, meaning: term.meaning }) }
      }
    }

    if is_punctuated(words, span) { continue }
    meanings = @meanings.get(PhraseKey(keys[span.first..span.last + 1])) else continue
    spec before = hits
    for count, meaning in meanings {
      invariant every hit in before { hits.has(hit) }
      invariant every added in meanings[..count] { hits.has(Hit { span, meaning: added }) }

      hits.push(Hit { span, meaning })
    }
  }

  hits
}

fn is_punctuated(words: [Word], span: Span) -> Bool {
  words[span.first + 1..span.last + 1].any(word => word.gap_before is :comma | :stop)
}

spec fn Glossary.has_spelling(self, spelling: [u8]) -> Bool {
  any key, _ in @meanings { key.spelling == spelling }
}

// Returns the start of each longest match, up to each of its words.
fn Glossary.candidates(self, keys: [Text]) -> List<Span> {
  claim every span: Span {
    if span.last < keys.size and @has_spelling(spelled(keys[span.first..span.last + 1])) {
      result.has(span)
    }
  }

  spelling = spell(keys)
  var spans = List<Span>(), next = @searcher.find(spelling.bytes, 0)
  spec var from = 0
  for first in 0..keys.size {
    invariant 0 <= from <= spelling.spaces[first] and next == @searcher.find(spelling.bytes, from)
    invariant every span: Span {
      if span.first < first
          and span.last < keys.size
          and @has_spelling(spelled(keys[span.first..span.last + 1])) {
        spans.has(span)
      }
    }

    start = spelling.spaces[first]
    if next is some(passed) and passed.start < start {
      next = @searcher.find(spelling.bytes, start)
      spec from = start
    }

    // A phrase that starts at this word is spelled here, so the match is here and is no shorter.
    prove every last in first..keys.size {
      if @has_spelling(spelled(keys[first..last + 1])) {
        next is some(longest) and longest.start == start and spelling.spaces[last + 1] < longest.end
      }
    } by {
      spelled_part(keys, first, last + 1)
    }

    spec before = spans
    if next is some(longest) and longest.start == start {
      for last in first..keys.size {
        invariant every span in before { spans.has(span) }
        invariant every done in first..last { spans.has(Span { first, last: done }) }

        if spelling.spaces[last + 1] >= longest.end { break }
        spans.push(Span { first, last })
      }
    }

    prove every last in first..keys.size {
      if @has_spelling(spelled(keys[first..last + 1])) { spans.has(Span { first, last }) }
    }
  }

  spans
}

proof fn spelled_part(keys: [Text], from: Int, to: Int) {
  require 0 <= from <= to <= keys.size
  claim appears_at(spelled(keys), spelled(keys[from..to]), spelled(keys[..from]).size - 1)
  claim spelled(keys[..to]).size == spelled(keys[..from]).size - 1 + spelled(keys[from..to]).size
}
