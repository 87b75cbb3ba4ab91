# allergen-check

Checks a field trip's menus against the allergies of the students who are going. For each student,
it prints every unsafe dish and the exact phrase that made it unsafe. Then it prints the dishes that
only a free-of phrase cleared, for the nurse to read.

Build it with `stet build`, and run it with a roster, the synonym lists and one or more menus:

    tmp/main example/roster.txt example/synonyms.txt example/lunch.txt

```
Ada Okafor (peanut): 1 unsafe dish
  Chicken skewers (example/lunch.txt, line 1)
    peanut: "Arachis Oil"

Ben Carter: no allergies

Chloe Tan (tree nut, sesame): 2 unsafe dishes
  Brownie (example/lunch.txt, line 2)
    tree nut: "walnuts"
    sesame: "Produced in a facility with sesame"
  Flapjack (example/lunch.txt, line 4)
    tree nut: "May contain tree nuts"

Dev Patel (egg): nothing found

Cleared only by a free-of phrase, so read these yourself:
  Brownie (example/lunch.txt, line 2)
    "Brownie: a peanut-free favourite, topped with walnuts. Produced in a facility with sesame."
    for Ada Okafor (peanut)
  Flapjack (example/lunch.txt, line 4)
    "Flapjack: oats and syrup. Egg-free. May contain tree nuts."
    for Dev Patel (egg)
  Roast eggplant (example/lunch.txt, line 5)
    "Roast eggplant: with nutmeg. Free of sesame."
    for Chloe Tan (sesame)

Checked 4 dishes for 4 students: 2 at risk.
```

It exits with 0 if nothing was found, 1 if a dish is unsafe, 2 if the files couldn't be checked, and
3 if the report couldn't be written. A dish that a label cleared doesn't change the exit code.

## The files
All are plain UTF-8 text. The **roster** has one name on each line.

The **synonym lists** have a line for each allergen, under the student's name. Everyone on the
roster needs a list, even if it's `none`. Put only commas between synonyms, with no "and" or "etc".
List only foods: a remark such as `peanut allergy`, `no peanuts` or `TBC` is refused.
Each student begins on an unindented line, and any colon but the one after their name is refused.

    Ben Carter: none
    Chloe Tan:
      tree nut, nut, walnut, almond, hazelnut
      sesame, tahini

A **menu** gives each dish's name, a colon and its description, which may go on over indented lines.

    Brownie: a peanut-free favourite, topped with walnuts.
      Produced in a facility with sesame.

Indent a line such as "Allergens: …" or "Note: …" under each dish that it's about, or it's refused.
A line that ends with a letter and a hyphen, such as "pea-", is refused too, so join the word up.

## Notices
Write what a caterer says of a whole menu once, on an unindented line named "All dishes", as
example/tea.txt does:

    All dishes: prepared in a kitchen that handles peanuts.
    Scone: with jam. Egg-free.
    Fruit salad: melon and grapes.

A notice counts for every dish on its own menu, above it or below, as the dish's own wording does.
It may go on over indented lines, and a menu may have several. It isn't counted as a dish.
Outside a notice, a line that begins with "All dishes" or "All our dishes" is refused, indented or
not. So write "All dishes may contain peanuts" as "All dishes: may contain peanuts".

    tmp/main example/roster.txt example/synonyms.txt example/tea.txt

```
Ada Okafor (peanut): 2 unsafe dishes
  Scone (example/tea.txt, line 2)
    peanut: "prepared in a kitchen that handles peanuts" (all dishes, line 1)
  Fruit salad (example/tea.txt, line 3)
    peanut: "prepared in a kitchen that handles peanuts" (all dishes, line 1)
…
Cleared only by a free-of phrase, so read these yourself:
  Scone (example/tea.txt, line 2)
    "Scone: with jam. Egg-free."
    "All dishes: prepared in a kitchen that handles peanuts."
    for Dev Patel (egg)

Checked 2 dishes for 4 students: 1 at risk.
```

"All dishes: nut-free" has the dishes listed as cleared by a label, but clears no dish's own "nuts".
A disclaimer in a dish or a notice takes back the free-of phrases in both, and is cited with them:

```
  Flapjack (lunch.txt, line 2)
    nut: "Nut-free"
    nut: "cannot guarantee" (all dishes, line 1)
```

## Families
To write each allergen's names once for all the students, put them in a file such as
example/families.txt, and give it with `--families FILE`. **The families are the nurse's own.** The
checker comes with none, and doesn't know whether hers are right or complete. These only show how
the file is laid out:

    nut: peanut, tree nut
    peanut, groundnut:
      arachis oil, satay
    tree nut: walnut, almond
    almond: marzipan

A family's *names* are before its colon. Its *members* are after it, and on its indented lines. They
are written, and refused, as synonyms are, and no two families can share a name. Each family begins
on an unindented line, even if it's a member of another, so any further colon is refused. Two names
are the same if either would match the whole of the other, so `Tree-Nuts` is `tree nut`, and `nut`
isn't.
- Any synonym that's a family's name brings in all its names and members. A member that's a family's
  name brings in that family too. So `tree nut` finds "marzipan", and `groundnut` finds "satay".
- The **first** synonym on a line also brings in the names, and nothing more, of the wider families.
  So `walnut` finds "tree nuts" and "nuts", but not "almond" or "peanut".
- What's brought in counts as if it were typed at the end of that line.

An allergen for which no family is found may be a slip, such as `diary`, so the report names it:

    tmp/main --families example/families.txt example/roster.txt example/synonyms.txt example/lunch.txt

```
…
In no family, so searched for only as listed:
  Chloe Tan (sesame)
  Dev Patel (egg)

Checked 4 dishes for 4 students: 2 at risk.
```

Two allergens on one line are taken for one. `Ada: egg, walnut` doesn't find "may contain tree
nuts", since `walnut` isn't first. So the report names a later synonym if the line's first doesn't
bring it in, and if on a line of its own it would bring in a name that its line lacks:

```
Taken as synonyms, so give any separate allergen its own line:
  Ada (walnut)
```

For parents to confirm, `--lists` prints what each student on the roster is checked for, with or
without families, and exits with 0. It checks no menu, and refuses one. What it prints can be used
as the synonym lists, with no families, and gives the same unsafe and cleared dishes.

    tmp/main --lists --families example/families.txt example/roster.txt example/synonyms.txt

```
Ada Okafor:
  peanut, groundnut, arachis oil, peanut butter, nut, satay
Ben Carter: none
Chloe Tan:
  tree nut, nut, walnut, almond, hazelnut, peanut, groundnut, arachis oil, satay, marzipan
  sesame, tahini
Dev Patel:
  egg, mayonnaise
```

Chloe is checked for peanuts because `nut` is typed on her line, and names the whole family. Without
it she would still be checked for "nuts", as a wider family of `tree nut`.

## How a dish is read
- A synonym matches in any case, as whole words, and in its regular plural or singular. Its last
  word may change, and so may any one other, so `heart of palm` matches "hearts of palm".
- It also matches without its apostrophes, so `za'atar` matches "zaatar". `goat cheese`,
  `goat's cheese` and `goats cheese` all match one another, and "goats' cheese".
- Any mention makes a dish unsafe, including one in a may-contain phrase.
- "Peanut-free", "peanut free", "free of peanuts" and "free from peanuts" suppress that one mention
  and no other. They don't when they're taken back, as in "not peanut-free" or "peanut-free on
  request". The checker knows the usual English ways of doing that, but not every way.
  "Free of" and "free from" don't count when the name goes on, as in "free of egg yolk".
- So a dish that mentions one of a student's synonyms, and isn't unsafe for them, is **cleared by a
  label**. The report lists each such dish once, with its whole text, and with each student that it
  was cleared for and those of their allergens that it mentions. **Read these dishes**, since
  "Nut-free: ✗" and "contains nuts free delivery" end up there too.
- A free-of phrase can clear a synonym whose earlier word has changed, as in "free from hearts of
  palm". So for `almond, almond milk`, "with almonds milk-free" is cleared by a label.

## Limits
In these cases a dish can be unsafe, and the report won't name it:
- **The checker knows only the words on a student's list, and those that the families bring in.**
  `milk` doesn't match "buttermilk", and `walnut` doesn't match "may contain nuts", so list those
  words too, or put them in a family.
- A slip is only reported if its whole line finds no family. `diary, milk` isn't reported if `milk`
  is a family's name, and nor is a slip in the families file, such as `tree nut: almnod`. And a
  member brings in none of its family's other members, so `whey` doesn't find "butter".
- Only a colon shows that a family is meant. An indented `tree nut` with no colon is just a member,
  and so is all that's indented below it.
- Only the usual remarks are refused. Any other synonym is searched for as written, food or not, so
  `avoid nuts`, `see nurse` and `almond walnut`, with no comma, find nothing.
- **Irregular plurals are missed.** `chilli` misses "chillies", and `bay leaf` misses "bay leaves",
  so list both. The same goes for `lady's finger` and "ladies' fingers", and for a name in which two
  words before the last change.
- A word that's spaced or punctuated in another way is missed. `peanut` misses "pea nuts" and
  "pea-nuts", `milk` misses the footnoted "milk1", and `zaatar` misses "za'atar", so list a name
  with its apostrophe. Nothing can be listed for the whole of "Yellow No. 5", since the stop ends a
  sentence. Chinese and Japanese, with no spaces between words, mostly won't match.
- Only the usual names of notes are refused. An unindented "Allergen info: peanuts" or "NB: …" is a
  dish of its own, and says nothing of the dish above. Dishes that are indented under a heading such
  as "Mains:" are one dish, with the heading's name.
- **Other wordings of a notice are neither applied nor refused.** "Every dish: …", "All meals: …" or
  "All of our dishes: …" is a dish of its own. Indented, it's only about the dish above it.
- **Dishes that are indented under a notice are part of the notice.** Their words count for the
  menu's other dishes, but they aren't named or counted themselves.

## What's proved, and what's tested
The proofs are about the lists and dishes once they've been read from the files. A dish's *texts* are
its own and each notice on its menu. It *mentions* an allergen if one of them has a synonym as whole
words, with no comma, colon or stop between them. A sentence also ends at a semicolon, or at the stop
of an abbreviation. src/rules.stet has the exact terms.

Who is checked, and for what:
- Each student on the roster is given the list under their name, and gets a verdict. If anyone has
  no list, nobody is checked.
- **With families, each line has the student's own synonyms, all that the rules under Families bring
  in, and nothing else,** whoever else is going. The allergen keeps its name. Checks and `--lists`
  both use these lines, and "synonym" here means anything on them.
- An allergen is picked out as in no family just when those rules find no family for it.
- A later synonym is picked out as "Taken as synonyms" if its line's first doesn't bring it in, and
  on a line of its own it would bring in a name that its line lacks. That no other is picked out is
  only tested.
- Leaving a repeat out of a line for `--lists` loses nothing that the line is searched for.

What's found:
- **No mention is missed.** Unless a free-of phrase suppresses the mention, the dish is unsafe for
  that student, and a phrase with those words in it is cited. So a dish or a notice that has a
  synonym and never says "free" always makes the dish unsafe.
- That includes a synonym's plural or singular by -s, -es or -y to -ies, on its last word, on any
  one other, or on both, however short the word is. -es is only for a word that ends in s, x, z, ch,
  sh or o, and a lone "s" has no singular.
- **No mention passes in silence.** A dish that mentions a student's allergen is either unsafe for
  them or cleared by a label, and never both. It's cleared for just the allergens that it mentions.
- Every unsafe dish cites a phrase that has a synonym of the allergen that it's listed under. Each
  phrase, and any disclaimer beside it, is quoted from the dish, or from the notice whose line it
  gives. Nothing is cited from another menu.
- A word is a whole run of letters and digits, and no letter or digit is skipped.

When a free-of phrase can suppress a mention:
- Only if the name has "free" right after it, or "free of" or "free from" right before it. The
  phrase can't have a full stop, comma, colon, semicolon, question or exclamation mark, tab or line
  break in it.
- After "free of" or "free from", the name has to end: what follows is "and", "or", "but",
  punctuation or nothing.
- The name may be a longer synonym on the same line. So "free of egg yolk" is unsafe for `egg`, but
  can be cleared for `egg, egg yolk`.
- Never after may-contain wording in the same sentence, however long the list, except for a label in
  a later clause, such as ", peanut-free" or "but free of peanuts".
- Never if its sentence has a condition, or an earlier negation or hedge. Never if any of the dish's
  texts has a disclaimer, or a sentence that ends with "may contain traces".
- **Those last two rules are proved only for the wording in src/cues.stet.** Other wording, such as
  "none of our dishes are nut-free" or "cannot fully guarantee", takes nothing back, and the dish is
  listed as cleared by a label.

Exit codes:
- A check exits with 0 only if no student has an unsafe dish.
- If any line is refused, it exits with 2 and prints no report.

These are only tested:
- Reading the files into names, synonyms, families, dishes and notices, and that every menu that's
  named is checked. Which lines are refused, and with what message.
- The report's order and printing. The same for `--lists`, and that what it prints reads back and
  gives the same report.
- Which characters are letters, that case and accents make no difference, and that a synonym is also
  searched for without its apostrophes.
- That a full stop ends a sentence, that a bracket or a dash parts a free-of phrase, and that a
  space, a hyphen or a line break after "free of egg" is never taken for punctuation.
- That the families compare two names just as a menu's search would.
- That "non", "99%", a question mark, the answer "no" or "may contain traces" in mid-sentence takes
  back a free-of phrase, and that "free range" and the like aren't free-of phrases.
- Which disclaimer is cited from another text, and when, and that one takes nothing back on a menu
  or a dish that it isn't about.
- That a free-of phrase ever does suppress its mention, and where a cited phrase starts and ends.
  The proofs would allow a needless flag on a real mention.
- That a check finishes, without a crash and without being refused for too many synonyms.

The proofs assume the claims of Stet's own libraries. The tests include models of the label rules,
of the families and of a whole run, a comparison of notices with copying them under each dish, and
runs with 2,000 students, 20,000 dishes and 20,000 notices, and with 100,000 families.
