// The claims hold for whatever wording is listed, so only these notice a word that's lost from it.
import ./helpers { cited, dish_of, student_with, verdicts_on }

// Puts each wording between `start` and `end`, and returns those that aren't cited whole.
fn not_cited(start: Str, wordings: [Str], end: Str) -> List<Text> {
  texts = wordings.map(wording => "{start}{wording}{end}")
  flagged = verdicts_on([student_with(["nut"])], texts.map(text => dish_of(text)))[0].unsafe_dishes
  texts.filter(text => not flagged.any(dish => dish.exposures[0].phrase == text))
}

test "each negation and hedge takes back a later free-of phrase" {
  wordings = [
    "not", "never", "neither", "nor", "unable", "no longer", "far from", "cannot", "can't", "cant",
    "isn't", "isnt", "aren't", "wasn't", "weren't", "don't", "doesn't", "won't", "couldn't",
    "almost", "nearly", "mostly", "virtually", "practically", "usually", "normally", "hardly",
    "rarely", "may be", "might be", "can be", "could be", "should be", "can make",
  ]
  expect not_cited("", wordings, " quite nut-free") == []
}

test "each condition takes back a free-of phrase on either side" {
  wordings = [
    "if", "unless", "except", "ask", "request", "requested", "available", "optional", "optionally",
  ]
  expect not_cited("", wordings, " it's nut-free") == []
  expect not_cited("nut-free cake ", wordings, "") == []
}

test "each afterthought takes back an earlier free-of phrase" {
  wordings = [
    "cannot", "can't", "apart from", "option", "options", "version", "versions", "alternative",
    "alternatives",
  ]
  expect not_cited("nut-free cake ", wordings, "") == []
}

test "each disclaimer takes back a free-of phrase in another sentence" {
  denials = ["no", "not", "cannot", "can't", "don't", "isn't", "unable to", "not able to"]
  promise = each("guarantee", "guarantees", "guaranteed", "be guaranteed", "promise")
  expect not_cited("nut-free. Sorry, ", denials, " {promise}") == []
}

test "each qualifier and each answer no takes back a free-of phrase" {
  expect not_cited("", ["no ", "non-", "99% ", "99 % "], "nut-free") == []
  expect not_cited("nut-free: ", ["no", "N", "false"], "") == []
}

test "each may-contain wording is cited" {
  verb = each("contain", "also contain", "still contain")
  expect not_cited("", ["may", "might", "can", "could"], " {verb} nuts") == []
}

test "each shared-facility wording is cited" {
  verbs = [
    "produced", "made", "manufactured", "processed", "prepared", "baked", "packed", "packaged",
  ]
  expect not_cited("", verbs, " in a facility with nuts") == []
  places = [
    "in a factory",
    "in a plant",
    "in a kitchen",
    "in a bakery",
    "in the same facility",
    "on equipment",
    "on shared equipment",
  ]
  expect not_cited("made ", places, " with nuts") == []
  links = ["as", "that handles", "that also processes", "which uses", "which also handles"]
  expect not_cited("made in a facility ", links, " nuts") == []
}

test "everyday denials take back a free-of phrase" {
  expect not_cited("", ["hasn't been certified", "Unsuitable for"], " nut-free") == []
  expect not_cited("nut-free. We ", ["cant", "won't", "never"], " guarantee") == []
}

test "a contraction takes back whatever its long form does, however it's typed" {
  (long, short) = each(
    ("is not", "isn't"),
    ("are not", "aren't"),
    ("am not", "ain't"),
    ("was not", "wasn't"),
    ("were not", "weren't"),
    ("do not", "don't"),
    ("does not", "doesn't"),
    ("did not", "didn't"),
    ("has not", "hasn't"),
    ("have not", "haven't"),
    ("had not", "hadn't"),
    ("cannot", "can't"),
    ("could not", "couldn't"),
    ("will not", "won't"),
    ("would not", "wouldn't"),
    ("shall not", "shan't"),
    ("should not", "shouldn't"),
    ("might not", "mightn't"),
    ("must not", "mustn't"),
    ("need not", "needn't"),
  )
  typed = ["'", "’", "´", ""].map(apostrophe => short.replace("'", apostrophe))
  (start, end) = each(
    ("It ", " be nut-free"),
    ("Nut-free. We ", " guarantee it"),
    ("It ", " be guaranteed. Nut-free"),
    ("Nut-free, but we ", " be sure"),
  )
  is_flagged = not cited("{start}{long}{end}").is_empty()
  expect typed.filter(word => is_flagged and cited("{start}{word}{end}").is_empty()) == []
}
