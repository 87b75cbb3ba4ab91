// The wording that changes how an allergen is read. A warning or a doubt reaches only its sentence.
// A disclaimer reaches all of a dish's texts, which are its own and the notices on its menu.
import ./glossary { Term }
import ./phrase { Phrase }
import ./prose { Span, Word }

pub type Cue =
  // How a may-contain phrase begins. One that's missing here hides nothing, because the allergen
  // that it names is still a mention.
  | warning
  | doubt_before  // takes back a later free-of phrase, as in "not peanut-free"
  | doubt_after   // takes back an earlier one, as in "peanut-free on request"
  | disclaimer    // takes back any at all, as in "Peanut-free. We can't guarantee this."
  | traces        // "may contain traces", which is a disclaimer unless it says of what

pub const terms: List<Term<Cue>> =
  Cue.all.flat_map(cue => cue.phrases().map(text => Term { phrase: Phrase(text), meaning: cue }))

// Whether the span is some of this cue's wording.
pub spec fn Cue.is_at(self, words: [Word], span: Span) -> Bool {
  any term in terms { term.meaning == self and term.phrase.is_at(words, span) }
}

fn Cue.phrases(self) -> List<Text> {
  match self {
    :warning => may_contain() + shared_facility()
    :doubt_before => negations() + phrases_in(hedges) + phrases_in(conditions)
    :doubt_after => phrases_in(afterthoughts) + phrases_in(conditions)
    :disclaimer => disclaimers()
    :traces => combinations([may_contain(), ["traces", "a trace", "trace amounts", "small traces"]])
  }
}

fn negations() -> List<Text> {
  denials() + phrases_in("neither, nor, unable, unsuitable, no longer, far from")
}

// The words that deny a verb. Each contraction is listed with and without its apostrophe.
fn denials() -> List<Text> {
  contractions = phrases_in(contraction_stems).flat_map(stem => ["{stem}n't", "{stem}nt"])
  phrases_in("not, never, cannot") + contractions
}

const contraction_stems = """
  is, are, ai, was, were, do, does, did, has, have, had, ca, could, wo, would, sha, should, might,
  must, need
  """

const hedges = """
  almost, nearly, mostly, virtually, practically, usually, normally, hardly, rarely, may be,
  might be, can be, could be, should be, can make
  """

const conditions = "if, unless, except, ask, request, requested, available, optional, optionally"

const afterthoughts = """
  cannot, can't, cant, apart from, option, options, version, versions, alternative, alternatives
  """

fn phrases_in(list: Str) -> List<Text> { list.split(',').map(phrase => "{phrase.trim()}") }

fn disclaimers() -> List<Text> {
  combinations([
    denials() + ["no", "unable to", "not able to"],
    ["guarantee", "guarantees", "guaranteed", "be guaranteed", "promise"],
  ])
}

fn may_contain() -> List<Text> {
  combinations([["may", "might", "can", "could"], ["contain", "also contain", "still contain"]])
}

fn shared_facility() -> List<Text> {
  combinations([
    ["produced", "made", "manufactured", "processed", "prepared", "baked", "packed", "packaged"],
    [
      "in a facility",
      "in a factory",
      "in a plant",
      "in a kitchen",
      "in a bakery",
      "in the same facility",
      "on equipment",
      "on shared equipment",
    ],
    ["with", "as"] + combinations([
      ["that", "that also", "which", "which also"],
      ["handles", "processes", "uses"],
    ]),
  ])
}

// Returns every phrase that takes one choice from each part.
fn combinations(parts: [List<Text>]) -> List<Text> {
  var phrases = copy parts[0]
  for part in parts[1..] {
    phrases = phrases.flat_map(start => part.map(choice => "{start} {choice}"))
  }

  phrases
}
