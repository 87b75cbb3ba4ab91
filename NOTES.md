# Notes

## Rules that must always hold
1. A dish that mentions one of a student's synonyms is in the report for that student. It's unsafe
   for them, unless each of its mentions is in a free-of phrase. Then it's listed as cleared by a
   label. It's never both.
2. A may-contain phrase always counts as exposure to the allergen that it names.
3. A free-of phrase suppresses only the allergen that it names, and only at its own position.
4. A synonym matches in any case, and only as whole words. It also matches in its regular plural or
   singular, whichever one of its words changes, and however short that word is.
5. Every unsafe dish cites a phrase that really occurs in its text, or in the notice on its menu
   whose line is given.
6. No student on the roster is skipped, and nobody is cleared because their list is missing.
7. A refused line gives exit code 2, a message with its file and line number, and no report.
8. A student is checked for their own synonyms, for all that the families bring in for them, and for
   nothing else, whoever else is going. What's brought in counts as a synonym in the rules above.
9. What `--lists` prints, used as the synonym lists with no families, gives every student the same
   unsafe and cleared dishes, and the same phrases.
10. A dish is judged by its own wording and by every notice on its own menu, above it or below, and
    by nothing else. What such a notice mentions counts as mentioned by the dish in the rules above.
11. If a line's first synonym doesn't bring in a later one, and the later one would be searched for
    under further names on a line of its own, the report names it.

## Other rules
These are the ones that neither SPEC.md nor README.md gives.

### Words and sentences
- Ligatures and soft hyphens don't affect a match, even a soft hyphen that stands for a real one.
  Digits are part of a word, but footnote marks aren't.
- A synonym of several words matches across hyphens, brackets and line breaks. Of two that nest, the
  longer is cited.
- A synonym, in any of its plurals and singulars, also matches with all its apostrophes left out.
  Each of its words before the last that then ends in s also matches with an apostrophe before that
  s, or with anything else there that a synonym matches across. Straight and curly apostrophes are
  alike.
- A sentence ends at a semicolon, a question or exclamation mark, or a full stop that isn't directly
  between two words.

### Labels
- A may-contain phrase is cited from its start to the allergen. A bare "peanut free" in a later
  clause of its sentence is part of it, and not a free-of phrase.
- A bare "peanut free" otherwise counts even if another word follows, unless that word changes its
  meaning, as in "egg free range" or "milk free with every meal". So "peanut free cookie",
  "eggs free–range" with a dash, and "May contain milk; peanuts free delivery" are cleared by a
  label.
- After "free of" or "free from", a tab ends the name as punctuation does, but a joining hyphen or
  apostrophe doesn't. "Free From almond cake" is unsafe, but "Free From egg and cress sandwich" and
  "made gluten free from almonds" are cleared by a label.
- "Free of peanuts and walnuts" suppresses only peanuts, and "peanut- and walnut-free" only walnuts.
  "Egg-free mayonnaise" is unsafe if `mayonnaise` is on the list.
- "No peanuts" and "without peanuts" aren't free-of phrases, and are unsafe.
- "99% nut-free" is taken back, and so is "Nut-free?" with no yes. So is a label that's answered by
  a "no" on its own, or by a colon and then "no" or "not". These aren't: "99 percent nut-free",
  "Nut-free; on request", "Not for e.g. nut-free diets", and "99% tree nut-free" if only `nut` is
  listed.
- "May contain traces" is a disclaimer, unless "of" or a colon goes on to say of what.

### Notices
- A notice is read as a dish is, name and all. No sentence or phrase runs from a dish or a notice
  into another, so only a disclaimer reaches between them. A dish's disclaimer takes back a notice's
  free-of phrases for that dish alone.
- Under an unsafe dish, the phrases from notices follow the dish's own, notice by notice. A cleared
  dish's text is followed by that of each of its menu's notices, in order.
- A free-of phrase that only another text's disclaimer takes back is cited by itself. The disclaimer
  is cited too, once for each such allergen, after the other phrases of its own text. It's the
  dish's if that has one, and otherwise that of the first notice that has one.

### Families
- Sameness of names doesn't chain: `za'atar` is both `zaatar` and `za atar`, which aren't each
  other. So a synonym or a member may be the name of two families, and then it brings in both.
- Members bring in their families to any depth, and circles are allowed. A name that's brought in
  brings in nothing more by being on the line.
- For "In no family", a later synonym that's only a member finds no family.
- For "Taken as synonyms", the student's other lines make no difference. A synonym is named as it
  was written, and twice if it's typed twice.

### What's printed
- After the students, the report has these parts in order, each only if it isn't empty: the dishes
  that a label cleared, "In no family", "Taken as synonyms", and those who have a list but aren't on
  the roster. The two about families need `--families`. None of the four counts towards "at risk" or
  the exit code.
- In each part about those who are going, students follow the roster, dishes the menus, and
  allergens and synonyms the student's list.
- In the report, a line break or a tab prints as a space, and a control character as U+FFFD.
- `--lists` follows the roster too. A line has the student's own synonyms, and then what was brought
  in, in the families file's order. One that repeats an earlier one on the line, ignoring case, is
  left out.
- `--lists` prints tabs and direction marks as written, since it has to read back. For the same
  reason it keeps the rare repeat whose other case would match other words, such as "ŉ" beside "ʼn".

### What's refused
- Only one mistake is reported. The files are read in this order: roster, lists, families, menus. A
  student with no list comes last.
- Any file is refused for an ASCII control code below the space other than a tab, and for a page
  break or a Unicode line separator that isn't at a line's end. In all but the roster, so is a line
  that's neither indented nor "Name: …".
- An empty roster, a blank list and a student who is listed twice are refused. Students' names are
  compared without regard to case.
- For a colon out of place, the message says that a new student or family begins on an unindented
  line.
- A synonym is refused if it's run together with another or with a linking word, as in "soy/soya",
  "egg&milk", "and walnut" or "walnut etc". "Half-and-half" and "M&M's" are one name each.
  `goats' cheese` is refused too, since `goats cheese` matches it.
- A synonym is a remark if its first word is "no", or if it has the word allergy, allergies,
  allergic, intolerance, intolerant, TBC, TBA, TBD, unknown or pending, in any case. The message
  quotes it, and says to list only foods.
- The families file is refused if it has no families, or for a family with no name or no members, or
  with "none" as either. That's so even if nobody uses the family. A family may repeat a name of its
  own.
- `--families` is refused if it's given twice, so that no file of families is passed over.
- A menu with no dishes is refused, even if it has notices.
- A dish is refused as a note if its whole name is Allergen, Allergens, Allergy advice, Ingredients,
  Contains, May contain, Note, Notes, Please note or Warning. The message says to indent the line
  under each dish that it's about, or to use "All dishes:" if it's about the whole menu.
- For a stray "All dishes" or "All our dishes", which may be the start of a dish's name, the message
  says to begin an unindented line with "All dishes:" if it's about the whole menu, and otherwise to
  reword it.
- In the name of a note or a notice, and in those two openings, only the words count, in any case.
  So "*NOTE*" is refused, and "*ALL DISHES*" names a notice.
- A soft hyphen at the end of a menu's line breaks a word as a plain one does, even on the last
  line. A dash, such as " -" or "--", may end a line.
