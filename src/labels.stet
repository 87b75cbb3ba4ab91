// Reads the label phrases around a mention of an allergen.
import ./cues { Cue }
import ./glossary { Hit }
import ./prose { Prose, Span, Word }
import ./rules

// The words and cues of one dish or notice, indexed so that reading a mention doesn't rescan its
// sentence.
pub type Labels {
  pub readonly prose: read Prose,
  sentence_starts: List<Size>,  // for each word, the index of its sentence's first word
  clause_starts: List<Size>,
  warnings: List<Span>,
  doubts_before: List<Span>,
  doubts_after: List<Span>,
  pub readonly disclaimer: Span?,
}
  claim lists_every(@prose.words, :warning, @warnings)
  claim lists_every(@prose.words, :doubt_before, @doubts_before)
  claim lists_every(@prose.words, :doubt_after, @doubts_after)
  claim every span: Span {
    not rules.is_disclaimer(@prose.words, span) or @disclaimer is not none
  }
  claim @sentence_starts.size == @prose.words.size and @clause_starts.size == @prose.words.size
  claim every at, start in @sentence_starts {
    start <= at and (start == 0 or @prose.words[start].gap_before is :stop)
  }
  claim every at, start in @clause_starts {
    start <= at and (start == 0 or not rules.runs_on(@prose.words[start]))
  }

// Whether the spans have every occurrence of the cue, in order of their last words.
spec fn lists_every(words: [Word], cue: Cue, spans: [Span]) -> Bool {
  (every span: Span { not cue.is_at(words, span) or spans.has(span) }) and are_in_order(spans)
}

spec fn are_in_order(spans: [Span]) -> Bool {
  every i in 0..spans.size {
    every j in i..spans.size { spans[i].last <= spans[j].last }
  }
}

pub fn Labels.new(prose: Prose, hits: [Hit<Cue>]) -> Labels {
  proved require every meaning: Cue {
    every span: Span {
      not meaning.is_at(prose.words, span) or hits.has(Hit { span, meaning })
    }
  }

  claim result.prose == prose

  Labels {
    prose,
    sentence_starts: run_starts(prose.words, word => word.gap_before is :stop),
    clause_starts: run_starts(prose.words, starts_clause),
    warnings: spans_of(hits, :warning),
    doubts_before: spans_of(hits, :doubt_before),
    doubts_after: spans_of(hits, :doubt_after),
    disclaimer: first_disclaimer(prose, hits),
  }
}

// Returns the nearest start of a may-contain phrase that's earlier in the mention's sentence.
pub fn Labels.warning_before(self, mention: Span) -> Span? {
  claim every warning: Span {
    if Cue.warning.is_at(@prose.words, warning)
        and rules.is_earlier_in_sentence(@prose.words, warning.last, mention.first) {
      result is some(nearest) and warning.last <= nearest.last
    }
  }

  @cue_before(@warnings, mention)
}

// Whether a new clause starts after the warning's first item, and no later than the mention.
pub fn Labels.is_past_clause_of(self, warning: Span, mention: Span) -> Bool {
  claim if result {
    any at in warning.last + 2..mention.first + 1 { not rules.runs_on(@prose.words[at]) }
  }

  @clause_starts[mention.first] > warning.last + 1
}

// Returns the words that negate or weaken a free-of phrase, if there are any.
pub fn Labels.doubt_about(self, label: Span) -> Span? {
  claim if rules.is_taken_back(@prose.words, label.first, label.last) { result is not none }

  @qualifier_before(label)
    else @answer_no_after(label)
    else @cue_before(@doubts_before, label)
    else @cue_after(@doubts_after, label)
    else @open_question(label)
    else @disclaimer
}

// Finds the first word of "non nut-free", "no nut-free kitchen" or "99% lactose-free". These are
// too common to count from further away.
fn Labels.qualifier_before(self, label: Span) -> Span? {
  word = try @prose.words.get(label.first - 1)
  is_partial = @prose.text_after(label.first - 1).has('%') and word.key != "100"
  if is_partial or word.key is "no" | "non" { Span.of_word(label.first - 1) } else { none }
}

// Finds the answer in "Nut-free? No." or "Nut-free: not yet", but not the start of "Nut-free. No
// dairy."
fn Labels.answer_no_after(self, label: Span) -> Span? {
  word = try @prose.words.get(label.last + 1)
  stands_alone = @prose.words.get(label.last + 2)?.gap_before != :space
  is_answer = if @prose.text_after(label.last).has(':') {
    word.key is "no" | "n" | "false" | "not"
  } else {
    word.key is "no" | "n" | "false" and stands_alone
  }

  if is_answer { Span.of_word(label.last + 1) } else { none }
}

// "Nut-free?" promises nothing, unless the answer is yes.
fn Labels.open_question(self, label: Span) -> Span? {
  if @prose.words.get(label.last + 1) is some(answer) and answer.key == "yes" { return none }
  if @prose.text_after(label.last).has('?') { label } else { none }
}

fn Labels.cue_before(self, spans: [Span], phrase: Span) -> Span? {
  cue = try spans.get(spans.partition_point(span => span.last < phrase.first) - 1)
  if cue.last >= @sentence_starts[phrase.first] { cue } else { none }
}

fn Labels.cue_after(self, spans: [Span], phrase: Span) -> Span? {
  cue = try spans.get(spans.partition_point(span => span.last <= phrase.last))
  if @sentence_starts[cue.last] <= phrase.last { cue } else { none }
}

// Returns the spans in order of their last words.
fn spans_of(hits: [Hit<Cue>], cue: Cue) -> List<Span> {
  claim every hit in hits { hit.meaning != cue or result.has(hit.span) }
  claim are_in_order(result)

  hits.filter(hit => hit.meaning == cue).map(hit => hit.span).sorted_by(span => span.last)
}

fn first_disclaimer(prose: Prose, hits: [Hit<Cue>]) -> Span? {
  claim every hit in hits {
    if hit.meaning is :disclaimer
        or (hit.meaning is :traces and rules.ends_sentence(prose.words, hit.span)) {
      result is not none
    }
  }

  spans_of(hits, :disclaimer).first()
    else spans_of(hits, :traces).first_where(traces => not says_of_what(prose, traces))
}

// As in "traces of milk" or "traces: milk", but not "traces of them".
fn says_of_what(prose: Prose, traces: Span) -> Bool {
  next = prose.words.get(traces.last + 1) else return false
  if next.gap_before is :stop { return false }
  if next.key != "of" { return prose.text_after(traces.last).has(':') }
  prose.words.get(traces.last + 2) is some(name)
    and name.key is not "it" | "them" | "this" | "these" | "those"
}

fn starts_clause(word: Word) -> Bool {
  word.gap_before is not :space | :joiner or word.key is "but" | "is"
}

// Splits the words into runs, and returns the index at which each word's run starts.
fn run_starts(words: [Word], starts_run: fn(Word) -> Bool) -> List<Size> {
  var starts = List<Size>(), start: Size = 0
  for at, word in words {
    if starts_run(word) { start = at }
    starts.push(start)
  }

  starts
}
