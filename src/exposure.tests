// Tries the rules for labels on jumbles of the words and punctuation that they look at.
import random { Rng }
import ./helpers { cited, dish_of, student_with, verdicts_on }

table Token | text: Str {
  peanut    | "peanut"
  butter    | "butter"
  walnut    | "walnut"
  free      | "free"
  of        | "of"
  from      | "from"
  may       | "may"
  contain   | "contain"
  cannot    | "cannot"
  guarantee | "guarantee"
  negation  | "not"
  request   | "request"
  option    | "option"
  but       | "but"
  verb      | "is"
  also      | "and"
  range     | "range"
  yes       | "yes"
  no        | "no"
}

table Between | text: Str | ends_sentence: Bool {
  space       | " "       | false
  hyphen      | "-"       | false
  comma       | ", "      | false
  colon       | ": "      | false
  line_break  | "\n"      | false
  dash        | " — "     | false
  opening     | " ("      | false
  closing     | ") "      | false
  stop        | ". "      | true
  semicolon   | "; "      | true
  question    | "? "      | true
}

fn jumble(tokens: [(Token, Between)]) -> Text {
  tokens.map(((token, between)) => "{token.text}{between.text}").join("")
}

test "nothing else in a dish clears a may-contain phrase" (
  before: List<(Token, Between)>,
  after: List<(Token, Between)>,
) {
  expect cited("{jumble(before)}may contain groundnut {jumble(after)}").contains("groundnut")
}

test "no free-of phrase clears a dish that may contain traces, and doesn't say of what" (
  before: List<(Token, Between)>,
  after: List<(Token, Between)>,
  between: Between,
) {
  set_time_limit(120s)
  label = each("groundnut-free", "free of groundnuts")
  warning = each(
    "may contain traces",
    "might still contain a trace",
    "could contain trace amounts",
    "can contain small traces of them",
    "may contain traces due to shared equipment",
  )
  label_first = "{jumble(before)}{label}{between.text}{warning}. {jumble(after)}"
  expect cited(label_first).contains("groundnut")
  expect cited("{jumble(before)}{warning}. {jumble(after)}{label}").contains("groundnut")

  // The jumble can make it a plain mention, as in "option-free of groundnuts". Otherwise the label
  // is cited whole, with the warning.
  expect cited("{warning}. {label}") == "{warning}. {label}"
}

test "traces of something else leave a free-of phrase alone" {
  traces = each("traces", "a trace", "trace amounts", "small traces")
  named = each(" of milk", "\nof milk", ": milk", " of: milk, soy")
  expect cited("Groundnut-free. May contain {traces}{named}") == ""
}

type Separator = Between where not it.ends_sentence

test "nothing else in a dish clears any item of a may-contain list" (
  before: List<(Token, Between)>,
  opening: Separator,
  earlier_items: List<Separator>,
  closing: Between,
  after: List<(Token, Between)>,
) {
  items = earlier_items.map(separator => "milk{separator.text}").join("")
  list = "May contain{opening.text}{items}and groundnuts"

  // Only "groundnuts-free" is a label of its own, and no longer an item.
  ending = if closing is :hyphen { "-oil " } else { closing.text }
  expect cited("{jumble(before)}{list}{ending}{jumble(after)}").contains(list)
}

test "a free after an item doesn't take it off a may-contain list" {
  opening = each("May contain", "May contain:", "Produced in a facility with")
  items = each("", "milk, ", "milk, soy and ", "milk (whey), ", "milk/", "milk,\n")
  ending = each(" free", " free delivery", " (free)", ", free", " and sesame-free oats")
  list = "{opening} {items}peanuts"
  expect cited("{list}{ending}") == list
}

test "nothing else in a dish clears a plain mention" (
  before: List<(Token, Between)>,
  after: List<(Token, Between)>,
  between: Between,
) {
  text = "{jumble(before)}with groundnut{between.text}sauce {jumble(after)}"
  expect cited(text).contains("groundnut")
}

test "only a space or a hyphen attaches a free-of phrase" {
  between = each(Between.all)
  expect cited("walnut{between.text}Free drink").is_empty() == (between is :space | :hyphen)
  link = each("of", "from")
  expect cited("Free{between.text}{link} walnuts").is_empty() == (between is :space)
  expect cited("Free {link}{between.text}walnuts").is_empty() == (between is :space)
}

test "free of counts just where free from does" (
  before: List<(Token, Between)>,
  between: Between,
  after: List<(Token, Between)>,
) {
  (start, end) = ("{jumble(before)}free", "groundnut{between.text}{jumble(after)}")
  expect cited("{start} of {end}").replace("from", "of")
    == cited("{start} from {end}").replace("from", "of")
}

table Padding | text: Str {
  space       | " "
  no_break    | "\u{a0}"
  thin        | "\u{202f}"
  new_line    | "\n"
  quote       | "”"
  opening     | "("
  closing     | ")"
  star        | "*"
  exclamation | "!"
}

fn padded(mark: Str, before: [Padding], after: [Padding]) -> Text {
  "{before.map(pad => pad.text).join("")}{mark}{after.map(pad => pad.text).join("")}"
}

test "nothing around a question mark or a percent sign makes a label a promise" (
  before: List<Padding>,
  after: List<Padding>,
) {
  label = each("groundnut-free", "groundnut free", "free of groundnuts")
  expect cited("{label}{padded("?", before, after)}").contains(label)
  expect cited("99{padded("%", before, after)}{label}").contains(label)
}

test "nothing after the answer no makes a label a promise" (
  before: List<Padding>,
  after: List<Padding>,
  between: Between,
  rest: List<(Token, Between)>,
) {
  set_time_limit(120s)
  label = each("groundnut-free", "groundnut free", "free of groundnuts")
  answer = "{padded(each(":", "?"), before, after)}{each("no", "not", "N", "false")}"
  expect cited("{label}{answer}{between.text}{jumble(rest)}").contains(label)
}

test "a verdict doesn't depend on who else is going" (tokens: List<(Token, Between)>) {
  dishes = [dish_of(jumble(tokens))]
  ada = student_with(["peanut"])
  other = student_with(["peanut butter, peanut", "butter peanut", "free"])
  expect verdicts_on([other, ada], dishes)[1] == verdicts_on([ada], dishes)[0]
}

// A model of the rules in NOTES.md. It reads the words that a dish was built from, and not its
// text.

data Piece { word: Text, after: Between }

// The allergen is the word at `at`, and no other word is a name for it.
data Sample { pieces: List<Piece>, at: Int }

fn Sample.text(self) -> Text {
  @pieces.map(piece => "{piece.word}{piece.after.text}").join("")
}

// Beyond either end there are no words, and only full stops.
fn Sample.word(self, index: Int) -> Str {
  if @pieces.get(index) is some(p) { p.word } else { "" }
}

fn Sample.before(self, index: Int) -> Between {
  if 0 < index < @pieces.size { @pieces[index - 1].after } else { :stop }
}

fn Sample.in_one_sentence(self, first: Int, last: Int) -> Bool {
  every index in first + 1..last + 1 { not @before(index).ends_sentence }
}

fn Sample.ends_pair(self, index: Int, first: Str, second: Str) -> Bool {
  @word(index - 1) == first
    and @word(index) == second
    and @before(index) is not :comma | :colon | :stop | :semicolon | :question
}

// Returns the first and last words of the free-of phrase that the allergen is in.
fn Sample.free_of(self) -> (Int, Int)? {
  if @word(@at + 1) == "free" and @before(@at + 2) is not :hyphen {
    means_other =
      @before(@at + 2) is :space | :line_break and @word(@at + 2) is "range" | "of" | "from"
    if @before(@at + 1) is :hyphen or (@before(@at + 1) is :space and not means_other) {
      return (@at, @at + 1)
    }
  }

  name_goes_on =
    @before(@at + 1) is :space | :hyphen | :line_break and @word(@at + 1) is not "and" | "but"
  is_leading = @word(@at - 2) == "free"
    and @word(@at - 1) is "of" | "from"
    and @before(@at - 2) is not :hyphen
    and @before(@at - 1) is :space
    and @before(@at) is :space
  if is_leading and not name_goes_on { (@at - 2, @at) } else { none }
}

fn Sample.is_in_may_contain(self, is_bare: Bool) -> Bool {
  any end in 0..@at {
    @ends_pair(end, "may", "contain")
      and @in_one_sentence(end, @at)
      and (is_bare or every index in end + 2..@at + 1 {
        @before(index) is :space | :hyphen and @word(index) is not "but" | "is"
      })
  }
}

fn Sample.is_taken_back(self, first: Int, last: Int) -> Bool {
  is_doubted = any index in 0..@pieces.size {
    (index < first
        and @word(index) is "not" | "cannot" | "request"
        and @in_one_sentence(index, first))
      or (index > last
        and @word(index) is "cannot" | "request" | "option"
        and @in_one_sentence(last, index))
      or (is_denial(@word(index - 1)) and @ends_pair(index, @word(index - 1), "guarantee"))
  }

  is_doubted
    or @word(first - 1) == "no"
    or (@word(last + 1) == "no" and @before(last + 2) is not :space)
    or (@word(last + 1) is "no" | "not" and @pieces[last].after is :colon)
    or (@pieces[last].after is :question and @word(last + 1) != "yes")
}

fn is_denial(word: Str) -> Bool { word is "no" | "not" | "cannot" }

fn Sample.is_unsafe(self) -> Bool {
  (first, last) = @free_of() else return true
  is_bare = first == @at and @before(last) is :space
  @is_in_may_contain(is_bare) or @is_taken_back(first, last)
}

// Half of the gaps are spaces, or few phrases would be whole.
fn add_words(edit pieces: List<Piece>, words: Str, edit rng: Rng) {
  for word in words.words() {
    after = if rng.below(2) == 0 { Between.space } else { Between.all[rng.below(Between.all.size)] }
    pieces.push(Piece { word, after })
  }
}

fn add_filler(edit pieces: List<Piece>, edit rng: Rng) {
  for _ in 0..rng.below(4) {
    words = if rng.below(5) == 0 {
      "may contain"
    } else {
      Token.all[rng.below(Token.all.size)].text
    }

    add_words(edit pieces, words, edit rng)
  }
}

fn draw_sample(edit rng: Rng) -> Sample {
  var pieces = List<Piece>()
  add_filler(edit pieces, edit rng)
  add_words(edit pieces, ["", "", "free of", "free from"][rng.below(4)], edit rng)
  at = pieces.size
  add_words(edit pieces, ["groundnut", "groundnut free"][rng.below(2)], edit rng)
  add_filler(edit pieces, edit rng)
  Sample { pieces, at }
}

test "a mention is suppressed just when a model of the labels says so" {
  var rng = random.new(each(1..=4))
  var samples = List<Sample>()
  for _ in 0..5000 { samples.push(draw_sample(edit rng)) }
  dishes = samples.map(sample => dish_of(sample.text()))
  verdict = verdicts_on([student_with(["groundnut"])], dishes)[0]
  flagged = Set.of(verdict.unsafe_dishes.map(dish => Int(dish.index)))
  for index, sample in samples {
    expect (sample.text(), flagged.has(index)) == (sample.text(), sample.is_unsafe())
  }

  expect 500 < flagged.size < 4500  // Both answers are well tried.
}
