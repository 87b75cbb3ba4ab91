// Splits loose prose into words, so that everything else can match whole words in any case and
// still quote the text as it was written.
import text_search
import unicode

// What separates a word from the one before it.
pub type Gap =
  | space
  | joiner  // a hyphen or an apostrophe, as in "peanut-free" or "cow's"
  | line_break
  | symbol  // anything else that isn't below, such as a dash, a bracket or a slash
  | comma   // or a colon
  | stop    // the end of a sentence, or the start of the text

// `key` is the word in the form that it's compared in. `start` and `end` are byte offsets.
pub data Word { key: Text, start: Size, end: Size, gap_before: Gap }

// One or more consecutive words, by their indexes.
pub data Span { first: Size, last: Size } where first <= last

pub fn Span.of_word(index: Size) -> Span { Span { first: index, last: index } }

pub fn Span.covers(self, other: Span) -> Bool { @first <= other.first and other.last <= @last }

// Returns both spans, and the words between them.
pub fn Span.joined(self, other: Span) -> Span {
  Span { first: min(@first, other.first), last: max(@last, other.last) }
}

pub type Prose { pub readonly text: Text, pub readonly words: List<Word> }
  claim every word in @words { is_whole_word(@text, word) }
  claim every later in 0..@words.size {
    every earlier in 0..later { @words[earlier].end <= @words[later].start }
  }
  claim every at in 1..@words.size { has_its_gap(@text, @words[at - 1].end, @words[at]) }
  // No letter or digit is left out of the words.
  claim every at in 0..@text.size {
    if char_is(@text, at, starts_word) {
      any word in @words { word.start <= at < word.end }
    }
  }

// Whether the word is a run of letters and digits that goes no further, and has that run's key.
spec fn is_whole_word(text: Str, word: Word) -> Bool {
  word.start < word.end <= text.size
    and char_is(text, word.start, starts_word)
    and (every at in word.start..word.end { not char_is(text, at, ends_word) })
    and (word.end == text.size or char_is(text, word.end, ends_word))
    and text.slice(word.start, word.end) is some(written)
    and word.key == key_of(written)
}

spec fn has_its_gap(text: Str, previous_end: Int, word: Word) -> Bool {
  opaque
  text.slice(previous_end, word.start) is some(between) and word.gap_before == gap_of(between)
}

spec fn char_is(text: Str, at: Int, is_wanted: fn(Char) -> Bool) -> Bool {
  text.bytes.decode_char(at) is some((c, _)) and is_wanted(c)
}

pub fn Prose.new(text: Str) -> Prose {
  claim result.text == text

  var words = List<Word>(), at: Size = 0
  loop {
    invariant every word in words { word.end <= at and is_whole_word(text, word) }
    invariant words.size == 0 or words[words.size - 1].end == at
    invariant every i in 1..words.size { has_its_gap(text, words[i - 1].end, words[i]) }
    invariant every later in 0..words.size {
      every earlier in 0..later { words[earlier].end <= words[later].start }
    }

    start = find_char(text, at, starts_word)
    if start == text.size { return Prose { text, words } }
    end = find_char(text, start, ends_word)
    gap_before = if words.is_empty() { Gap.stop } else { gap_of(text[at..start]) }
    word = Word { key: key_of(text[start..end]), start, end, gap_before }
    prove is_whole_word(text, word)
    prove words.size == 0 or has_its_gap(text, at, word)
    words.push(word)
    at = end
  }
}

// Whether `quoted` is the text from the start of the span's first word to the end of its last.
pub spec fn Prose.is_quote(self, span: Span, quoted: [u8]) -> Bool {
  span.last < @words.size
    and @words[span.first].start < @words[span.last].end
    and quoted == @text.bytes[@words[span.first].start..@words[span.last].end]
}

// Returns these words exactly as they were written, with whatever is between them.
pub fn Prose.quote(self, span: Span) -> Str {
  claim @text.contains(result)
  claim @is_quote(span, result)

  start = @words[span.first].start
  quoted = @text[start..@words[span.last].end]
  prove appears_at(@text, quoted, start)
  quoted
}

// Returns what's between the word at `index` and the next word, or the end of the text.
pub fn Prose.text_after(self, index: Size) -> Str {
  @text[@words[index].end..(@words.get(index + 1)?.start else @text.size)]
}

// No text has more words than bytes.
pub fn keys_in(text: Str) -> List<Text> { first_keys(text, text.size) }

// Returns the keys of at most `count` words, without reading the rest of the text.
pub fn first_keys(text: Str, count: Size) -> List<Text> {
  var keys = List<Text>(), end: Size = 0
  while keys.size < count {
    start = find_char(text, end, starts_word)
    if start == text.size { break }
    end = find_char(text, start, ends_word)
    keys.push(key_of(text[start..end]))
  }

  keys
}

// Whether the text ends with a letter and then a hyphen, soft or not, but not with a dash like
// "--".
pub fn ends_in_broken_word(text: Str) -> Bool {
  (start, tail) = unicode.split_suffix_where(
    text,
    c => is_hyphen(c) or is_mark(c) or unicode.is_default_ignorable(c),
  )
  hyphens = tail.char_list().count(is_hyphen)
  is_broken = hyphens == 1 or (hyphens == 0 and tail.contains("\u{ad}"))
  is_broken and start.chars.last() is some(c) and unicode.is_letter(c)
}

pub fn without_apostrophes(text: Str) -> Text {
  text.replace("'", "").replace("\u{2019}", "").replace("\u{2bc}", "")
}

// Returns the offset of the first wanted character at or after `from`, or else the text's size.
fn find_char(text: Str, from: Size, is_wanted: fn(Char) -> Bool) -> Size {
  require from <= text.size
  claim from <= result <= text.size
  claim result == text.size or char_is(text, result, is_wanted)
  claim every at in from..result { not char_is(text, at, is_wanted) }

  for at in from..text.size {
    if text.bytes.decode_char(at) is some((c, _)) and is_wanted(c) { return at }
  }

  text.size
}

// Modifier letters are left out, since they serve as apostrophes and footnote marks.
fn starts_word(c: Char) -> Bool {
  if c < '\u{80}' { return c is 'a'..='z' | 'A'..='Z' | '0'..='9' }
  unicode.is_digit(c)
    or (unicode.is_letter(c)
      and unicode.category(c) is not :modifier_letter
      and not is_invisible(c))
}

fn ends_word(c: Char) -> Bool {
  if c < '\u{80}' { return not starts_word(c) }
  not (starts_word(c) or is_mark(c) or is_invisible(c))
}

// A soft hyphen, for example, mustn't hide a word. A zero-width space does separate two.
fn is_invisible(c: Char) -> Bool { c != '\u{200b}' and unicode.is_default_ignorable(c) }

fn is_hyphen(c: Char) -> Bool { c is '-' | '\u{2010}' | '\u{2011}' }

fn is_mark(c: Char) -> Bool { unicode.category(c) is :nonspacing_mark | :spacing_mark }

fn is_accent(c: Char) -> Bool { c is '\u{300}'..='\u{36f}' }

// Drops case, accents, ligatures and invisible characters.
fn key_of(word: Str) -> Text {
  if word.is_ascii() { return word.lower_ascii() }
  var key = ""
  for c in unicode.fold_full(unicode.nfkd(word)).chars {
    if not (is_accent(c) or is_invisible(c)) { key.push_char(c) }
  }

  // This has the letters that Unicode doesn't take apart, such as œ, ø and ı.
  text_search.fold(key)
}

fn gap_of(between: Str) -> Gap {
  // Punctuation is never taken for a space or a hyphen, and nothing else is taken for a stop.
  claim if result is :space | :joiner {
    every byte in between.bytes { byte is not '.' | ';' | '!' | '?' | ',' | ':' | '\n' | '\t' }
  }

  claim if result is :stop {
    any byte in between.bytes { byte is '.' | ';' | '!' | '?' }
  }

  claim if result is :comma {
    any byte in between.bytes { byte is ',' | ':' | '.' }
  }

  match between {
    "-" | "\u{2010}" | "\u{2011}" | "'" | "\u{2019}" | "\u{2bc}" => :joiner
    "." => :comma  // With no space after it, as in "99.9", it may not end the sentence.
    _ if between.bytes.any(b => b is '.' | ';' | '!' | '?') => :stop
    _ if between.has(',') or between.has(':') => :comma
    _ if between.has('\n') => :line_break
    // A tab is a symbol, because it separates the cells of a pasted table.
    _ if unicode.trim(between).is_empty() and not between.has('\t') => :space
    else => :symbol
  }
}
