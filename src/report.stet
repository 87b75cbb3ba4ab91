// Writes the verdicts for the nurse.
import printf
import ./menu { Dish }
import ./screening { Verdict }

// `not_going` has the students with a synonym list who aren't on the roster.
pub fn write(verdicts: [Verdict], dishes: [Dish], not_going: [Text]) -> Text {
  var report = ""
  for verdict in verdicts {
    add_verdict(edit report, verdict, dishes)
    add_line(edit report, "")
  }

  if not not_going.is_empty() {
    add_line(edit report, "Not on the roster, so not checked: {not_going.join("; ")}")
  }

  dish_count = dishes.size.with_noun("dish", "dishes")
  student_count = verdicts.size.with_noun("student")
  at_risk = verdicts.count(verdict => not verdict.unsafe_dishes.is_empty())
  add_line(
    edit report,
    "Checked {dish_count} for {student_count}: {at_risk.with_commas()} at risk.",
  )
  report
}

fn add_verdict(edit report: Text, verdict: Verdict, dishes: [Dish]) {
  add_line(edit report, heading(verdict))
  for unsafe_dish in verdict.unsafe_dishes {
    dish = dishes[unsafe_dish.index]
    add_line(edit report, "  {dish.name} ({dish.menu_name}, line {dish.line})")
    for exposure in unsafe_dish.exposures {
      add_line(edit report, "    {exposure.allergen}: \"{exposure.phrase}\"")
    }
  }
}

// Names the allergens, so that the nurse can see what a student was checked for.
fn heading(verdict: Verdict) -> Text {
  student = verdict.student
  if student.allergens.is_empty() { return "{student.name}: no allergies" }
  allergens = student.allergens.map(allergen => allergen.name).join(", ")
  count = verdict.unsafe_dishes.size
  outcome = if count == 0 {
    "nothing found"
  } else {
    count.with_noun("unsafe dish", "unsafe dishes")
  }

  "{student.name} ({allergens}): {outcome}"
}

// Keeps a caterer's text on its own line, and from controlling the terminal.
fn add_line(edit report: Text, line: Str) {
  report.add(printf.replace_control_chars(line.replace("\n", " ").replace("\t", " ")))
  report.add("\n")
}
