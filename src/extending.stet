// Adds what the families bring in to the students' lists.
import ./families { Brought, Families, Family }
import ./rules
import ./students { Allergen, Student }
import ./synonym { Synonym }

// Returns the students with all that their synonyms bring in, at the end of each line.
pub fn extend_lists(known: Families, listed: [Student]) -> List<Student> {
  claim rules.are_extended(known.all, listed, result)

  listed.map(student => Student {
    name: student.name,
    allergens: student.allergens.map(allergen => extended(known, allergen)),
  })
}

fn extended(known: Families, allergen: Allergen) -> Allergen {
  claim rules.is_extended(known.all, allergen, result)

  // The harm, apart from the rules for sameness and depth: nothing that the nurse typed for a
  // student is lost, and nor is any member of a family whose very name she typed.
  claim every own in allergen.synonyms {
    result.synonyms.has(own) and every family in known.all {
      if family.names.has(own) {
        every member in family.members { result.synonyms.has(member) }
      }
    }
  }

  prove every own in allergen.synonyms {
    every at, family in known.all {
      if family.names.has(own) { rules.is_brought_whole(known.all, allergen, at) }
    }
  } by {
    matches_itself(own)
    families.leads_to_itself(known.all, at)
  }

  Allergen { name: allergen.name, synonyms: allergen.synonyms + brought_in(known, allergen) }
}

fn brought_in(known: Families, allergen: Allergen) -> List<Synonym> {
  claim every name: Synonym {
    result.has(name) == rules.is_brought_in(known.all, allergen, name)
  }

  contents(known.all, known.brought_by(allergen.synonyms))
}

// Returns the names and members that these families give, in the file's order.
fn contents(all: [Family], brought: Brought) -> List<Synonym> {
  claim every name: Synonym {
    result.has(name) == any at: Size {
      at < all.size
        and (((brought.whole.has(at) or brought.wider.has(at)) and all[at].names.has(name))
          or (brought.whole.has(at) and all[at].members.has(name)))
    }
  }

  in_order = brought.whole.union(brought.wider).keys().sorted()
  prove every at: Size {
    in_order.has(at) == (brought.whole.has(at) or brought.wider.has(at))
  }

  in_order.flat_map(at => {
    family = all[at]
    if brought.whole.has(at) { family.names + family.members } else { copy family.names }
  })
}

proof fn matches_itself(name: Synonym) { claim rules.matches_whole(name, name) }
