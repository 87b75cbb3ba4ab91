# Notes

## Rules that must always hold
1. A dish that mentions one of a student's synonyms is in the report for that student. It's unsafe
   for them, unless each of its mentions is in a free-of phrase. Then it's listed as cleared by a
   label. It's never both.
2. A may-contain phrase always counts as exposure to the allergen that it names.
3. A free-of phrase suppresses only the allergen that it names, and only at its own position.
4. A synonym matches in any case, and only as whole words. It also matches in its regular plural or
   singular, whichever one of its words changes, and however short that word is.
5. Every unsafe dish cites a phrase that really occurs in its text, or in the notice on its menu
   whose line is given.
6. No student on the roster is skipped, and nobody is cleared because their list is missing.
7. A refused line gives exit code 2, a message with its file and line number, and no report.
8. A student is checked for their own synonyms, for all that the families bring in for them, and for
   nothing else, whoever else is going. What's brought in counts as a synonym in the rules above.
9. What `--lists` prints, used as the synonym lists with no families, gives every student the same
   unsafe and cleared dishes, and the same phrases.
10. A dish is judged by its own wording and by every notice on its own menu, above it or below, and
    by nothing else. What such a notice mentions counts as mentioned by the dish in the rules above.
11. If a line's first synonym doesn't bring in a later one, and the later one would be searched for
    under further names on a line of its own, the report names it.

## Other rules
- A dish's name is checked along with its description. Its phrases apply to no other dish.
- Accents, ligatures and soft hyphens don't affect a match. Digits are part of a word, but footnote
  marks aren't. So `milk` doesn't match "milk1".
- A synonym's last word matches in its regular plural or singular, and so does any one of its
  earlier words, whatever the last does. The rule for apostrophes applies to those forms too. A
  word's length makes no difference, except that a lone "s" has no singular.
- A synonym of several words matches across hyphens, brackets and line breaks, but not across a
  comma, a colon or the end of a sentence. Of two that nest, the longer is cited.
- A synonym also matches with all its apostrophes left out. Each of its words before the last that
  then ends in s also matches with an apostrophe before that s, or with anything else there that a
  synonym matches across. Straight and curly apostrophes are alike.
- No other change of spacing or punctuation matches. A synonym that isn't refused is searched for as
  written, food or not.
- A sentence ends at a semicolon, a question or exclamation mark, or a full stop that isn't directly
  between two words.
- A may-contain phrase reaches to the end of its sentence, and is cited from its start to the
  allergen. A free-of phrase in a later clause is separate, as in "may contain sesame, peanut-free",
  unless it's the bare "peanut free".
- A free-of phrase has to be on one line. "Egg free range" and "milk free with every meal" aren't
  free-of phrases.
- A bare "peanut free" otherwise counts even if another word follows. So "peanut free cookie" isn't
  unsafe, and is listed as cleared by a label. So are "contains peanuts free delivery", "eggs
  free–range" with a dash, and "May contain milk; peanuts free delivery".
- "Free of" and "free from" count only if the allergen is followed by the end of the dish, by "and",
  "or" or "but", or by a tab or any punctuation but a joining hyphen or apostrophe. So "free of egg
  yolk" and "Free From almond cake" are unsafe. "Free From egg and cress sandwich" and "made gluten
  free from almonds" are cleared by a label.
- "Free of peanuts and walnuts" suppresses only peanuts, and "peanut- and walnut-free" only walnuts.
- "No peanuts" and "without peanuts" aren't free-of phrases, and are flagged.
- "Peanut-free" doesn't clear the dish's own "arachis oil", which is at another position. Likewise,
  "egg-free mayonnaise" is flagged if `mayonnaise` is on the list.
- A negation or a hedge takes back the free-of phrases later in its sentence, a condition those
  anywhere in its sentence, and a disclaimer such as "cannot guarantee" those anywhere in the dish or
  its menu's notices. src/cues.stet has the wording. "99% nut-free" and "Nut-free?", with no yes,
  are flagged too. So is a label that's answered by a "no" on its own, or by a colon and then "no"
  or "not".
- Other wording takes nothing back, so these are cleared by a label: "Nut-free: ✗", "99 percent
  nut-free", "Nut-free; on request", "Not for e.g. nut-free diets", and "99% tree nut-free" if only
  `nut` is listed.
- "May contain traces" is a disclaimer, unless "of" or a colon goes on to say of what.
- The report follows the roster, and then the menus. It calls an allergen by the first name on its
  line. A line break or a tab in a phrase prints as a space, and a control character as U+FFFD.
- The dishes that a label cleared come after the last student, in the menus' order, and each one's
  text is printed as a phrase is. Its students follow the roster, and their allergens their list.
  With no such dish there's no heading. They don't count towards "at risk".
- Students' names are compared without regard to case. Those with a list who aren't on the roster
  are named at the end of the report, in case one is a misspelling.
- These are refused, with no report: an empty roster or menu, a student who is listed twice, a blank
  list, a line that's neither indented nor "Name: …", and an ASCII control code below the space
  other than a tab. So is a page break or a Unicode line separator, unless it's at a line's end.
- In the synonym lists and the families, the only colon allowed is an unindented line's first. For
  any other, the message says that a new student or family begins on an unindented line.
- A synonym is refused if it's run together with another or with a linking word, as in "soy/soya",
  "egg&milk", "and walnut" or "walnut etc". "Half-and-half" and "M&M's" are one name each.
  `goats' cheese` is refused too, since `goats cheese` matches it.
- A synonym is refused if its first word is "no", or if it has the word allergy, allergies,
  allergic, intolerance, intolerant, TBC, TBA, TBD, unknown or pending, in any case. The message
  quotes it, and says to list only foods.
- A dish is refused if its whole name is Allergen, Allergens, Allergy advice, Ingredients, Contains,
  May contain, Note, Notes, Please note or Warning. Only the name's words count, in any case, so
  "*NOTE*" is refused too. The message says to indent the line under each dish that it's about,
  or to use "All dishes:" if it's about the whole menu.
- An unindented line named "All dishes" is a notice. Only the name's words count, in any case. It
  may go on over indented lines and stand anywhere in its menu, and a menu may have several.
- Any menu line, indented or not, whose first words are "All dishes" or "All our dishes" is refused,
  unless it's a notice's first line or is indented under one. That includes a dish so named. Only
  the words count, in any case. The message says to begin an unindented line with "All dishes:" if
  it's about the whole menu, and otherwise to reword it.
- A notice isn't a dish, and isn't counted as one. A menu with only notices has no dishes, and is
  refused.
- A notice is read as a dish is, name and all. No sentence or phrase runs from a dish or a notice
  into another, so only a disclaimer reaches between them. A dish's disclaimer takes back a notice's
  free-of phrases for that dish alone.
- Under an unsafe dish, the phrases from notices follow the dish's own, notice by notice, and each
  gives its notice's first line. A cleared dish's text is followed by that of each of its menu's
  notices, in order.
- A free-of phrase that only another text's disclaimer takes back is cited by itself. The disclaimer
  is cited too, once for each such allergen, after the other phrases of its own text. It's the
  dish's if that has one, and otherwise that of the first notice that has one.
- Any other unindented "Name: …" is a dish of its own. Dishes that are indented under a heading such
  as "Mains:" are one dish, with the heading's name.
- A menu line is refused if it ends with a letter and then a hyphen, soft or not, even if it's the
  last line. The message says to join the word up. A dash, such as " -" or "--", may end a line.
- Names, members and synonyms are the same if either, as a synonym, would match the whole of the
  other. That doesn't chain: `za'atar` is both `zaatar` and `za atar`, which aren't each other. So a
  synonym or a member may be the name of two families, and then it brings in both.
- Any synonym that's a family's name brings in all its names and members. A member that's a family's
  name brings in that family too, to any depth. Circles are allowed.
- The first synonym on a line also brings in the names, and nothing more, of each family that would
  bring it in. Later synonyms don't.
- What's brought in counts as if it were typed at the end of the line, but brings in nothing more.
- With `--families`, the allergens for which no family was found are reported, after the cleared
  dishes and before those who aren't on the roster. A later synonym that's only a member finds no
  family. Students follow the roster, and allergens their list. The count and exit code ignore them.
- With `--families`, a later synonym is reported as "Taken as synonyms" just when its line's first
  brings in no name that's the same as it, and on a line of its own it would bring in a name that
  its full line lacks. The student's other lines make no difference, and one that's typed twice is
  named twice. This part comes after "In no family" and before those who aren't on the roster.
  Students follow the roster, and synonyms their list, as written. The count and exit code ignore
  it.
- `--lists` prints just the lists of those on the roster, in its order, and exits with 0. A line has
  the student's own synonyms, and then what was brought in, in the families file's order. One that
  repeats an earlier one on the line, ignoring case, is left out. A menu with `--lists` is refused.
- The families file is refused for bad layout, for a name or member that's "none" or would be
  refused as a synonym, for a family with no name or no members, for a name that an earlier family
  has, or for having no families, even if nobody uses the family. A family may repeat a name of its
  own.
- `--lists` prints tabs and direction marks as written, since it has to read back. For the same
  reason it keeps the rare repeat whose other case would match other words, such as "ŉ" beside "ʼn".
- `--families` is refused if it's given twice, so that no file of families is passed over.
