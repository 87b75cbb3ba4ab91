// Reads the label phrases around a mention of an allergen.
import ./cues { Cue }
import ./glossary { Hit }
import ./prose { Prose, Span, Word }

// A dish's words and cues, indexed so that reading a mention doesn't rescan its sentence.
pub type Labels {
  pub readonly dish: read Prose,
  sentence_starts: List<Size>,  // for each word, the index of its sentence's first word
  clause_starts: List<Size>,
  warnings: List<Span>,
  doubts_before: List<Span>,
  doubts_after: List<Span>,
  disclaimer: Span?,
}
  claim every i in 0..@warnings.size {
    every j in i..@warnings.size { @warnings[i].last <= @warnings[j].last }
  }
  claim are_run_starts(@dish.words, @sentence_starts)
    and are_run_starts(@dish.words, @clause_starts)

// Whether the word plainly goes on with the clause of the word before it.
spec fn runs_on(word: Word) -> Bool {
  word.gap_before is :space | :joiner and word.key != "but" and word.key != "is"
}

spec fn are_run_starts(words: [Word], starts: [Size]) -> Bool {
  starts.size == words.size
    and every at, start in starts { start <= at and (start == 0 or not runs_on(words[start])) }
}

// Whether a may-contain phrase runs on to the mention with no punctuation between them.
pub spec fn Labels.follows_warning(self, mention: Span) -> Bool {
  any warning in @warnings {
    warning.last < mention.first < @dish.words.size
      and every at in warning.last + 1..mention.first + 1 { runs_on(@dish.words[at]) }
  }
}

pub fn Labels.new(dish: Prose, hits: [Hit<Cue>]) -> Labels {
  claim every hit in hits {
    if hit.meaning is :warning { result.warnings.has(hit.span) }
  }

  Labels {
    dish,
    sentence_starts: run_starts(dish.words, word => word.gap_before is :stop),
    clause_starts: run_starts(dish.words, starts_clause),
    warnings: spans_of(hits, :warning),
    doubts_before: spans_of(hits, :doubt_before),
    doubts_after: spans_of(hits, :doubt_after),
    disclaimer: spans_of(hits, :disclaimer).first(),
  }
}

// Returns the nearest start of a may-contain phrase that's earlier in the mention's sentence.
pub fn Labels.warning_before(self, mention: Span) -> Span? {
  claim if @follows_warning(mention) {
    result is some(warning) and not @is_past_clause_of(warning, mention)
  }

  @cue_before(@warnings, mention)
}

// Whether a new clause starts after the warning's first item, and no later than the mention.
pub fn Labels.is_past_clause_of(self, warning: Span, mention: Span) -> Bool {
  @clause_starts[mention.first] > warning.last + 1
}

// Returns the words that negate or weaken a free-of phrase, if there are any.
pub fn Labels.doubt_about(self, label: Span) -> Span? {
  @qualifier_before(label)
    else @answer_no_after(label)
    else @cue_before(@doubts_before, label)
    else @cue_after(@doubts_after, label)
    else @open_question(label)
    else @disclaimer
}

// Finds the first word of "non nut-free", "no nut-free kitchen" or "99% lactose-free". These are
// too common to count from further away.
fn Labels.qualifier_before(self, label: Span) -> Span? {
  word = try @dish.words.get(label.first - 1)
  is_partial = @dish.is_followed_by(label.first - 1, "%") and word.key != "100"
  if is_partial or word.key is "no" | "non" { Span.of_word(label.first - 1) } else { none }
}

// Finds the answer in "Nut-free? No.", but not the start of "Nut-free. No dairy."
fn Labels.answer_no_after(self, label: Span) -> Span? {
  word = try @dish.words.get(label.last + 1)
  stands_alone = @dish.words.get(label.last + 2)?.gap_before != :space
  if word.key is "no" | "n" | "false" and stands_alone {
    Span.of_word(label.last + 1)
  } else {
    none
  }
}

// "Nut-free?" promises nothing, unless the answer is yes.
fn Labels.open_question(self, label: Span) -> Span? {
  if @dish.words.get(label.last + 1) is some(answer) and answer.key == "yes" { return none }
  if @dish.is_followed_by(label.last, "?") { label } else { none }
}

fn Labels.cue_before(self, spans: [Span], phrase: Span) -> Span? {
  cue = try spans.get(spans.partition_point(span => span.last < phrase.first) - 1)
  if cue.last >= @sentence_starts[phrase.first] { cue } else { none }
}

fn Labels.cue_after(self, spans: [Span], phrase: Span) -> Span? {
  cue = try spans.get(spans.partition_point(span => span.last <= phrase.last))
  if @sentence_starts[cue.last] <= phrase.last { cue } else { none }
}

// Returns the spans in order of their last words.
fn spans_of(hits: [Hit<Cue>], cue: Cue) -> List<Span> {
  hits.filter(hit => hit.meaning == cue).map(hit => hit.span).sorted_by(span => span.last)
}

fn starts_clause(word: Word) -> Bool {
  word.gap_before is not :space | :joiner or word.key is "but" | "is"
}

// Splits the words into runs, and returns the index at which each word's run starts.
fn run_starts(words: [Word], starts_run: fn(Word) -> Bool) -> List<Size> {
  var starts = List<Size>(), start: Size = 0
  for at, word in words {
    if starts_run(word) { start = at }
    starts.push(start)
  }

  starts
}
