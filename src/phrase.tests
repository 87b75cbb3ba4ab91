// Tries the rules for apostrophes and plurals, from a list as it's read to the phrase that's cited.
import server/scenarios { CommandResult }
import ./helpers { cited_for, read_student }
import ./main { Trip }

table Sample | listed: Str {
  goat       | "goat"
  goats      | "goats"
  possessive | "goat's"
  curly      | "cow’s"
  swiss      | "Swiss"
  james      | "James's"
  zaatar     | "za'atar"
  both       | "o’hara's"
}

type Samples = List<Sample> where it.size <= 4

// The rule in NOTES.md: no apostrophes, and then perhaps one before the s that ends an earlier
// word.
fn spellings(earlier: [Str], last: Str) -> List<Text> {
  var texts: List<Text> = [last.replace("'", "").replace("’", "")]
  for word in reverse earlier {
    bare = word.replace("'", "").replace("’", "")
    var ways: List<Text> = [bare]
    if bare.strip_suffix("s") is some(stem) { ways.append(["{stem}'s", "{stem}’s"]) }
    texts = ways.flat_map(way => texts.map(rest => "{way} {rest}"))
  }

  texts
}

test "a synonym matches every spelling of its apostrophes, and their plurals" (
  earlier: Samples,
  last: Sample,
) {
  words = earlier.map(word => word.listed)
  synonym = (words + [last.listed]).join(" ")
  texts = [synonym] + spellings(words, last.listed).flat_map(text => [text, "{text}s"])
  expect cited_for(read_student(synonym), texts) == texts
}

table Noun | singular: Str | plural: Str {
  heart    | "heart"       | "Hearts"
  peach    | "peach"       | "peaches"
  anchovy  | "Anchovy"     | "anchovies"
  glass    | "glass"       | "glasses"
  zaatar   | "za'atar"     | "za'atars"
  letter   | "M"           | "Ms"
  initials | "PB"          | "PBs"
  ex       | "x"           | "xes"
  why      | "y"           | "ies"
}

data Counted { noun: Noun, is_plural: Bool }
type CountedWords = List<Counted> where 1 <= it.size <= 5

// Writes the words, with those at the `changed` places in their other number.
fn written(words: [Counted], changed: [Int]) -> Text {
  List
    .filled_by(words.size, at => {
      word = words[at]
      if word.is_plural == changed.has(at) { word.noun.singular } else { word.noun.plural }
    })
    .join(" ")
}

test "a synonym is found with any one word in its other number, whatever its last word does" (
  words: CountedWords,
) {
  var texts = List<Text>()
  for at in 0..words.size {
    texts.append([written(words, [at]), written(words, [at, words.size - 1])])
  }

  texts += texts.map(text => text.replace("'", ""))
  expect cited_for(read_student(written(words, [])), texts) == texts
}

test "the rule for apostrophes applies to an earlier word's other number" {
  texts: List<Text> = ["goat cheese", "goats cheese", "goat's cheese", "goats' cheeses"]
  expect cited_for(read_student(each("goat cheese", "goats cheese", "goat’s cheese")), texts)
    == texts
}

test "an apostrophe doesn't make one word match another" {
  (synonym, text) = each(
    ("shell", "she'll"),
    ("shell fish", "she'll fish"),
    ("goats cheese", "scapegoat's cheese"),
    ("goats cheese", "goat's, cheese"),
    ("s cheese", "goats cheese"),
    ("za'atar", "zaatari"),
    ("mac-and-cheese", "macandcheese"),
  )
  expect cited_for(read_student(synonym), [text]) == [""]
}

test "an 's after a synonym isn't part of it, and so doesn't join it to a free" {
  expect cited_for(read_student(each("peanut", "peanuts")), ["the peanut's free today"])
    == ["peanut"]
}

test "every kind of apostrophe is left out" {
  expect cited_for(read_student("za{each("'", "’", "\u{2bc}")}atar"), ["zaatar"]) == ["zaatar"]
}

// There are 2^60 ways to write this one.
test "a synonym may have any number of words that end in s" {
  text = "{"goat's nuts ".repeat(30)}pie"
  expect cited_for(read_student("{"goats nut's ".repeat(30)}pie"), [text]) == [text]
}

test "a synonym matches with or without its apostrophes" with scenarios {
  expected = """
    Ada (goat's cheese): 3 unsafe dishes
      Tart (lunch, line 1)
        goat's cheese: "goats cheese"
      Salad (lunch, line 2)
        goat's cheese: "Goat’s Cheese"
      Notes of summer (lunch, line 3)
        goat's cheese: "goats' cheeses"

    Ben (goats cheese, sesame, yellow no 5): 3 unsafe dishes
      Tart (lunch, line 1)
        goats cheese: "goats cheese"
      Salad (lunch, line 2)
        goats cheese: "Goat’s Cheese"
        sesame: "zaatar"
      Notes of summer (lunch, line 3)
        goats cheese: "goats' cheeses"

    Checked 3 dishes for 2 students: 2 at risk.

    """
  lunch = """
    Tart: goats cheese and leek.
    Salad: Goat’s Cheese, zaatar.
    Notes of summer: two -
      Ingredients: goats' cheeses.
    """
  trip = Trip {
    roster: "Ada\nBen\n",
    synonyms: "Ada: goat's cheese\nBen:\n  goats cheese\n  sesame, za'atar\n  yellow no 5\n",
    lunch,
  }

  expect trip.check() == CommandResult { exit_code: 1, stdout: expected }
}

test "a synonym matches in its plural or singular, whichever word changes" with scenarios {
  expected = """
    Ada (heart of palm): 1 unsafe dish
      Salad (lunch, line 1)
        heart of palm: "hearts of palm"

    Ben (goat cheese): 2 unsafe dishes
      Salad (lunch, line 1)
        goat cheese: "goat's cheese"
      Tart (lunch, line 2)
        goat cheese: "goat cheese"

    Cy (fruits de mer, goat's cheese): 3 unsafe dishes
      Salad (lunch, line 1)
        goat's cheese: "goat's cheese"
      Tart (lunch, line 2)
        goat's cheese: "goat cheese"
      Rice (lunch, line 3)
        fruits de mer: "fruit de mer"

    Dev (peanut): 1 unsafe dish
      Cookie (lunch, line 4)
        peanut: "M&M"

    Cleared only by a free-of phrase, so read these yourself:
      Pie (lunch, line 5)
        "Pie: palm-oil pastry. Free from hearts of palm."
        for Ada (heart of palm)

    Checked 5 dishes for 4 students: 4 at risk.

    """
  lunch = """
    Salad: hearts of palm and goat's cheese.
    Tart: with goat cheese.
    Rice: with fruit de mer.
    Cookie: an M&M cookie.
    Pie: palm-oil pastry. Free from hearts of palm.
    """
  sweets = each("M&Ms", "M&M's")
  trip = Trip {
    roster: "Ada\nBen\nCy\nDev\n",
    synonyms: "Ada: heart of palm\nBen: goat cheese\nCy:\n  fruits de mer\n  goat's cheese\nDev: peanut, {sweets}\n",
    lunch,
  }

  expect trip.check() == CommandResult { exit_code: 1, stdout: expected }
}

test "a synonym whose earlier word has changed is found, and can be cleared" with scenarios {
  expected = """
    Ada (lady's finger): 1 unsafe dish
      Stew (lunch, line 1)
        lady's finger: "lady fingers"

    Ben (almond): 1 unsafe dish
      Tart (lunch, line 3)
        almond: "almonds"

    Cleared only by a free-of phrase, so read these yourself:
      Bar (lunch, line 2)
        "Bar: with almonds milk-free."
        for Ben (almond)

    Checked 3 dishes for 2 students: 2 at risk.

    """
  lunch = """
    Stew: with lady fingers.
    Bar: with almonds milk-free.
    Tart: with almonds, milk-free.
    """
  trip = Trip {
    roster: "Ada\nBen\n",
    synonyms: "Ada: lady's finger\nBen: almond, almond milk\n",
    lunch,
  }

  expect trip.check() == CommandResult { exit_code: 1, stdout: expected }
}

test "a possessive's plural in -ies is only found from the plain singular" {
  expect cited_for(read_student("lady's finger"), ["ladies' fingers"]) == [""]
  texts: List<Text> = ["lady's finger", "ladies' fingers"]
  expect cited_for(read_student("lady finger"), texts) == texts
}
