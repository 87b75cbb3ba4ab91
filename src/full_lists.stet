// Writes what each student is checked for, in the layout of the synonym lists.
import unicode
import ./phrase { Phrase }
import ./students { Student }
import ./synonym { Synonym }

// Unlike the report, this replaces no character, since it has to read back as the same lists.
pub fn text_of(going: [Student]) -> Text {
  var text = ""
  for student in going {
    text.add(
      if student.allergens.is_empty() { "{student.name}: none\n" } else { "{student.name}:\n" }
    )
    for allergen in student.allergens {
      text.add("  {without_repeats(allergen.synonyms).map(kept => kept.text).join(", ")}\n")
    }
  }

  text
}

// The spellings are compared too, since case folding can change where a word ends, as for "ŉ".
fn without_repeats(synonyms: [Synonym]) -> List<Synonym> {
  // What's kept is searched for just as the whole line would be, and goes by the same name.
  claim every kept in result { synonyms.has(kept) }
  claim every synonym in synonyms {
    any kept in result { kept.spellings == synonym.spellings }
  }

  claim result.first() == synonyms.first()

  var kept = List<Synonym>(), seen = Set<(Text, List<Phrase>)>()
  for synonym in synonyms {
    if seen.add((unicode.name_key(synonym.text), copy synonym.spellings)) { kept.push(synonym) }
  }

  kept
}
