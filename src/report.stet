// Writes the verdicts for the nurse.
import printf
import ./citing { Citation }
import ./family_warnings { FamilyWarnings, Warning }
import ./menu { Dish, Menu }
import ./screening { ScreenedDish, Screening, Verdict }

// `not_going` has the students with a synonym list who aren't on the roster.
pub fn write<E>(
  screened: Screening,
  menus: [Menu],
  warnings: FamilyWarnings,
  not_going: [Text],
  print: fn(Str) fails E,
) {
  verdicts = screened.verdicts
  var report = ""
  for verdict in verdicts {
    add_verdict(edit report, verdict, screened.dishes, menus)
    add_line(edit report, "")

    // One notice can make every dish unsafe for every student, so the verdicts aren't held whole.
    print(report)
    report.clear()
  }

  if screened.dishes.any(dish => not dish.cleared.is_empty()) {
    add_line(edit report, "Cleared only by a free-of phrase, so read these yourself:")
    for dish in screened.dishes {
      if dish.cleared.is_empty() { continue }
      add_cleared_dish(edit report, dish, menus, verdicts)

      // Every dish may name every student, so this list isn't held whole.
      print(report)
      report.clear()
    }

    add_line(edit report, "")
  }

  add_warnings(edit report, "In no family, so searched for only as listed:", warnings.in_no_family)
  add_warnings(
    edit report,
    "Taken as synonyms, so give any separate allergen its own line:",
    warnings.taken_as_synonyms,
  )

  if not not_going.is_empty() {
    add_line(edit report, "Not on the roster, so not checked: {not_going.join("; ")}")
  }

  dish_count = screened.dishes.size.with_noun("dish", "dishes")
  student_count = verdicts.size.with_noun("student")
  at_risk = verdicts.count(verdict => not verdict.unsafe_dishes.is_empty())
  add_line(
    edit report,
    "Checked {dish_count} for {student_count}: {at_risk.with_commas()} at risk.",
  )
  print(report)
}

fn add_verdict(edit report: Text, verdict: Verdict, dishes: [ScreenedDish], menus: [Menu]) {
  add_line(edit report, heading(verdict))
  for unsafe_dish in verdict.unsafe_dishes {
    dish = dishes[unsafe_dish.index]
    add_dish_name(edit report, dish.place.dish_in(menus))
    for citation in citing.citations(unsafe_dish.exposures, dish.disclaimer) {
      add_citation(edit report, citation)
    }
  }
}

fn add_citation(edit report: Text, citation: Citation) {
  source = if citation.notice_line is some(line) { " (all dishes, line {line})" } else { "" }
  add_line(edit report, "    {citation.allergen}: \"{citation.phrase}\"{source}")
}

fn add_cleared_dish(edit report: Text, screened: ScreenedDish, menus: [Menu], verdicts: [Verdict]) {
  dish = screened.place.dish_in(menus)
  add_dish_name(edit report, dish)
  add_line(edit report, "    \"{dish.prose.text}\"")
  for notice in menus[screened.place.menu].notices {
    add_line(edit report, "    \"{notice.prose.text}\"")
  }

  for own in screened.cleared.chunks_by(allergy => allergy.student) {
    student = verdicts[own[0].student].student
    allergens = own.map(allergy => student.allergens[allergy.allergen].name).join(", ")
    add_line(edit report, "    for {student.name} ({allergens})")
  }
}

fn add_warnings(edit report: Text, title: Str, warnings: [Warning]) {
  if warnings.is_empty() { return }
  add_line(edit report, title)
  for warning in warnings {
    add_line(edit report, "  {warning.student} ({warning.names.join(", ")})")
  }

  add_line(edit report, "")
}

fn add_dish_name(edit report: Text, dish: Dish) {
  add_line(edit report, "  {dish.name} ({dish.menu_name}, line {dish.line})")
}

// Names the allergens, so that the nurse can see what a student was checked for.
fn heading(verdict: Verdict) -> Text {
  student = verdict.student
  if student.allergens.is_empty() { return "{student.name}: no allergies" }
  count = verdict.unsafe_dishes.size
  outcome = if count == 0 {
    "nothing found"
  } else {
    count.with_noun("unsafe dish", "unsafe dishes")
  }

  allergens = student.allergens.map(allergen => allergen.name).join(", ")
  "{student.name} ({allergens}): {outcome}"
}

// Keeps a caterer's text on its own line, and from controlling the terminal.
fn add_line(edit report: Text, line: Str) {
  report.add(printf.replace_control_chars(line.replace("\n", " ").replace("\t", " ")))
  report.add("\n")
}
