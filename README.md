# allergen-check

This program helps a school nurse to check a field trip's menus against the allergies of the
students who are going. For each student, it prints every unsafe dish that it finds and the exact
phrase that made it unsafe, so that the nurse can call the caterer. It knows only the words that you
give it, so read [What the checker can miss](#what-the-checker-can-miss) before you rely on it.

## Checking a trip
You need three files of plain UTF-8 text. The folder example/ has one of each.

The **roster** names the students who are going, one on each line. This is example/roster.txt:

```
Ada Okafor
Ben Carter
Chloe Tan
Dev Patel
```

The **synonym lists** say what each student is allergic to. A *synonym* is any name that an allergen
may go by on a menu. Each allergen has a line of synonyms under the student's name, and the report
calls it by the first of them. Everyone on the roster needs a list, even if it's just `none`. This
is example/synonyms.txt:

```
Ada Okafor:
  peanut, groundnut, arachis oil, peanut butter
Ben Carter: none
Chloe Tan:
  tree nut, nut, walnut, almond, hazelnut
  sesame, tahini
Dev Patel:
  egg, mayonnaise
```

A **menu** gives each dish's name, a colon and its description, which may go on over indented lines.
This is example/lunch.txt:

```
Chicken skewers: marinated overnight and fried in Arachis Oil.
Brownie: a peanut-free favourite, topped with walnuts.
  Produced in a facility with sesame.
Flapjack: oats and syrup. Egg-free. May contain tree nuts.
Roast eggplant: with nutmeg. Free of sesame.
```

Build the program once, with `stet build`. Then run it from this folder, with the roster, the
synonym lists and one or more menus:

    tmp/main example/roster.txt example/synonyms.txt example/lunch.txt

```
Ada Okafor (peanut): 1 unsafe dish
  Chicken skewers (example/lunch.txt, line 1)
    peanut: "Arachis Oil"

Ben Carter: no allergies

Chloe Tan (tree nut, sesame): 2 unsafe dishes
  Brownie (example/lunch.txt, line 2)
    tree nut: "walnuts"
    sesame: "Produced in a facility with sesame"
  Flapjack (example/lunch.txt, line 4)
    tree nut: "May contain tree nuts"

Dev Patel (egg): nothing found

Cleared only by a free-of phrase, so read these yourself:
  Brownie (example/lunch.txt, line 2)
    "Brownie: a peanut-free favourite, topped with walnuts. Produced in a facility with sesame."
    for Ada Okafor (peanut)
  Flapjack (example/lunch.txt, line 4)
    "Flapjack: oats and syrup. Egg-free. May contain tree nuts."
    for Dev Patel (egg)
  Roast eggplant (example/lunch.txt, line 5)
    "Roast eggplant: with nutmeg. Free of sesame."
    for Chloe Tan (sesame)

Checked 4 dishes for 4 students: 2 at risk.
```

## Reading the report
A dish *mentions* an allergen if its name or description has one of the allergen's synonyms. The
report begins with each student, and the dishes that are **unsafe** for them. Any mention makes a
dish unsafe, with one exception.

The exception is a *free-of phrase*, such as "peanut-free" or "free of sesame". It *suppresses* the
mention that's in it, which means that this one mention doesn't count. It suppresses no other, so
the peanut-free brownie above is still unsafe for Chloe. A *may-contain phrase*, such as "may
contain tree nuts" or "produced in a facility with sesame", always counts.

If a dish mentions a student's allergens only in free-of phrases, it's **cleared by a label** for
that student. The report lists each such dish once, with its whole text, the students that it was
cleared for, and those of their allergens that it mentions. **Read these dishes yourself**, since
"Nut-free: ✗" and "contains nuts free delivery" end up there too.

If the checker can't be sure how to read a line of your files, it *refuses* the line. It then prints
no report, and tells you which file and line to correct.

The program exits with 0 if nothing was found, 1 if a dish is unsafe, 2 if the files couldn't be
checked, and 3 if the report couldn't be written. A dish that a label cleared doesn't change the
exit code.

## Writing the files
### Synonym lists
Begin each student on an unindented line. Any colon but the one after their name is refused. Give
each allergen its own line, and put only commas between its synonyms, with no "and" or "etc". List
only foods, since a remark such as `peanut allergy`, `no peanuts` or `TBC` is refused.

### Menus
Indent a line such as "Allergens: …" or "Note: …" under each dish that it's about, or it's refused.
A line that ends with a letter and a hyphen, such as "pea-", is refused too, so join the word up.

### Notices
A **notice** is what a caterer says of a whole menu. Write it once, on an unindented line that's
named "All dishes". This is example/tea.txt:

```
All dishes: prepared in a kitchen that handles peanuts.
Scone: with jam. Egg-free.
Fruit salad: melon and grapes.
```

A notice counts for every dish on its own menu, above it or below, as the dish's own wording does.
It may go on over indented lines, and a menu may have several. It isn't counted as a dish. The
report gives the notice's first line beside each phrase that's from it:

    tmp/main example/roster.txt example/synonyms.txt example/tea.txt

```
Ada Okafor (peanut): 2 unsafe dishes
  Scone (example/tea.txt, line 2)
    peanut: "prepared in a kitchen that handles peanuts" (all dishes, line 1)
  Fruit salad (example/tea.txt, line 3)
    peanut: "prepared in a kitchen that handles peanuts" (all dishes, line 1)

Ben Carter: no allergies

Chloe Tan (tree nut, sesame): nothing found

Dev Patel (egg): nothing found

Cleared only by a free-of phrase, so read these yourself:
  Scone (example/tea.txt, line 2)
    "Scone: with jam. Egg-free."
    "All dishes: prepared in a kitchen that handles peanuts."
    for Dev Patel (egg)

Checked 2 dishes for 4 students: 1 at risk.
```

"All dishes: nut-free" has the dishes listed as cleared by a label, but it doesn't clear a dish that
has "nuts" in its own description.

Outside a notice, a line that begins with "All dishes" or "All our dishes" is refused, indented or
not. So write "All dishes may contain peanuts" as "All dishes: may contain peanuts".

## How a dish is read
A synonym matches in any case, and only as whole words. It also matches in its regular plural or
singular. Its last word may change, and so may any one other, so `heart of palm` matches "hearts of
palm".

A synonym matches without its apostrophes too, so `za'atar` matches "zaatar". `goat cheese`,
`goat's cheese` and `goats cheese` all match one another, and "goats' cheese".

A free-of phrase is written as "peanut-free", "peanut free", "free of peanuts" or "free from
peanuts". The last two don't count when the name goes on, so "free of egg yolk" is unsafe for `egg`.
A free-of phrase can clear a synonym whose earlier word has changed, as in "free from hearts of
palm". So for `almond, almond milk`, the unpunctuated "with almonds milk-free" is cleared by a
label, just as "with almond milk-free" is.

Other words can *take back* a free-of phrase, and then the dish is unsafe:
- A *negation*, as in "not peanut-free", or a *hedge*, as in "mostly peanut-free", takes back the
  free-of phrases that are later in its sentence.
- A *condition*, as in "peanut-free on request", takes back those anywhere in its sentence.
- A *disclaimer*, such as "we cannot guarantee this", takes back those anywhere in the dish and in
  its menu's notices, whichever of them it's in. If it's the only reason, the report quotes it too.

The checker knows the usual English ways of saying these things, but not every way. With other
wording, the dish is listed as cleared by a label.

## What the checker can miss
In these cases a dish can be unsafe, and the report won't name it.

**The checker knows only the words that you give it.**
- `milk` doesn't match "buttermilk", and `walnut` doesn't match "may contain nuts", so list those
  words too.
- Irregular plurals are missed. `chilli` misses "chillies", `bay leaf` misses "bay leaves", and
  `lady's finger` misses "ladies' fingers", so list both. The same goes for a name in which two
  words before the last change.
- A word that's spaced or punctuated in another way is missed. `peanut` misses "pea nuts" and
  "pea-nuts", and `milk` misses the footnoted "milk1". `zaatar` misses "za'atar", so list a name
  with its apostrophe.
- A zero-width space inside a word hides that word, though you can't see the space.
- Nothing can be listed for the whole of "Yellow No. 5", since the stop ends a sentence. Chinese and
  Japanese, which have no spaces between words, mostly won't match.

**Some mistakes in the synonym lists aren't refused.**
- Only the usual remarks are refused. Any other synonym is searched for as written, food or not. So
  `avoid nuts`, `see nurse` and `almond walnut`, with no comma, find nothing, and `gluten free` is
  accepted as a synonym and misses "gluten".
- A range isn't filled in, so `E220-E228` misses "E223".
- `none?` means that the student has no allergies, just as `none` does.
- An unindented `egg: mayonnaise` is taken for a student named "egg", and adds nothing to the
  student above. The report's only sign of it is "Not on the roster, so not checked: egg".
- A word that's broken over two lines, such as "hazel-" and "nut", is refused only in a menu. In the
  lists it's read as two names, and "hazelnuts" is missed.

**Some layouts of a menu are misread.**
- Only the usual names of notes are refused. An unindented "Allergen info: peanuts" or "NB: …" is a
  dish of its own, and says nothing of the dish above.
- Other wordings of a notice are neither applied nor refused. "Every dish: …", "All meals: …" or
  "All of our dishes: …" is a dish of its own. If it's indented, it's only about the dish above it.
- Dishes that are indented under a heading such as "Mains:" are one dish, with the heading's name.
- Dishes that are indented under a notice are part of the notice. Their words count for the menu's
  other dishes, but they aren't named or counted themselves.

## Sharing synonyms between students
You don't need this to check a trip, but it saves typing the same synonyms for many students. A
**family** is an allergen and the foods that belong to it. Its *names* are before its colon, and its
*members* are after the colon and on its indented lines. **The families are your own.** The checker
comes with none, and doesn't know whether yours are right or complete. Just to show the layout, this
is example/families.txt:

```
nut: peanut, tree nut
peanut, groundnut:
  arachis oil, satay
tree nut: walnut, almond
almond: marzipan
```

Names and members are written, and refused, as synonyms are. Each family begins on an unindented
line, even if it's a member of another, so any further colon is refused. No two families can share a
name. Two names are the same if either would match the whole of the other, so `Tree-Nuts` is the
same as `tree nut`, and `nut` isn't.

When you give the file with `--families FILE`, a student's synonyms *bring in* more words, which
count as if you had typed them at the end of that line:
- Any synonym that's a family's name brings in all of that family's names and members. A member
  that's a family's name brings in that family too. So `tree nut` finds "marzipan", and `groundnut`
  finds "satay".
- The **first** synonym on a line also brings in the names, and nothing more, of its *wider*
  families, which are those that would bring it in. So `walnut` finds "tree nuts" and "nuts", but
  not "almond" or "peanut".

An allergen for which no family is found may be a typing slip, such as `diary`, so the report names
it near its end:

    tmp/main --families example/families.txt example/roster.txt example/synonyms.txt example/lunch.txt

```
…
In no family, so searched for only as listed:
  Chloe Tan (sesame)
  Dev Patel (egg)

Checked 4 dishes for 4 students: 2 at risk.
```

Two allergens on one line are taken for one. `Ada: egg, walnut` doesn't find "may contain tree
nuts", since `walnut` isn't first. So the report names a later synonym if the line's first doesn't
bring it in, and if on a line of its own it would bring in a name that its line lacks:

```
Taken as synonyms, so give any separate allergen its own line:
  Ada (walnut)
```

### What the families can miss
- A slip is only reported if its whole line finds no family. `diary, milk` isn't reported if `milk`
  is a family's name, and nor is a slip in the families file, such as `tree nut: almnod`.
- A member brings in none of its family's other members, so `whey` doesn't find "butter".
- Only a colon shows that a family is meant. An indented `tree nut` with no colon is just a member,
  and so is all that's indented below it.
- A word that's broken over two lines isn't refused in the families file, and is read as two names.

## Printing the lists for parents
With `--lists`, the program prints what each student on the roster is checked for, so that parents
can confirm it, and exits with 0. It works with or without families. It checks no menu, and refuses
one.

    tmp/main --lists --families example/families.txt example/roster.txt example/synonyms.txt

```
Ada Okafor:
  peanut, groundnut, arachis oil, peanut butter, nut, satay
Ben Carter: none
Chloe Tan:
  tree nut, nut, walnut, almond, hazelnut, peanut, groundnut, arachis oil, satay, marzipan
  sesame, tahini
Dev Patel:
  egg, mayonnaise
```

Chloe is checked for peanuts because `nut` is typed on her line, and names the whole family. Without
it she would still be checked for "nuts", as a wider family of `tree nut`.

What's printed can be used as the synonym lists, with no families, and gives the same unsafe and
cleared dishes.

## What's proved, and what's only tested
What's *proved* has been shown by the compiler to hold for every input. What's *tested* has been
tried on examples and on generated inputs. `stet prove` checks the proofs, and `stet test --scripts`
runs the tests. NOTES.md has the rules that must always hold, and the finer points.

The proofs are about the lists and dishes once they've been read from the files. A dish's *texts*
are its own and each notice on its menu. Here it mentions an allergen if one of its texts has a
synonym as whole words, with no comma, colon or end of a sentence between them. A sentence also ends
at a semicolon, or at the stop of an abbreviation. A phrase is *cited* if it's picked out to be
quoted under an unsafe dish. src/rules.stet has the exact terms.

### Proved: who is checked, and for what
- Each student on the roster is given the list under their name, and is checked. If anyone has
  no list, nobody is checked.
- **With families, each line has the student's own synonyms, all that the rules above bring in, and
  nothing else,** whoever else is going. The allergen keeps its name. Checks and `--lists` both use
  these lines, and "synonym" here means anything on them.
- An allergen is picked out as in no family just when those rules find no family for it.
- A later synonym is picked out as "Taken as synonyms" if its line's first doesn't bring it in, and
  on a line of its own it would bring in a name that its line lacks. That no other is picked out is
  only tested.
- Leaving a repeat out of a line for `--lists` loses nothing that the line is searched for.

### Proved: what's found
- **No mention is missed.** Unless a free-of phrase suppresses the mention, the dish is unsafe for
  that student, and a phrase with those words in it is cited. So a dish or a notice that has a
  synonym and never says "free" always makes the dish unsafe.
- That includes a synonym's plural or singular by -s, -es or -y to -ies, on its last word, on any
  one other, or on both, however short the word is. The ending -es is only for a word that ends in
  s, x, z, ch, sh or o, and a lone "s" has no singular.
- **No mention passes in silence.** A dish that mentions a student's allergen is either unsafe for
  them or cleared by a label, and never both. It's cleared for just the allergens that it mentions.
- Every unsafe dish cites a phrase that has a synonym of the allergen that it's listed under. Each
  phrase, and any disclaimer beside it, is quoted from the dish, or from the notice whose line it
  gives. Nothing is cited from another menu.
- A word is a whole run of letters and digits, and no letter or digit is skipped.

### Proved: when a free-of phrase can suppress a mention
- It can only do so if the name has "free" right after it, or "free of" or "free from" right before
  it. The phrase can't have a full stop, comma, colon, semicolon, question or exclamation mark, tab
  or line break in it.
- After "free of" or "free from", the name has to end. What follows must be "and", "or", "but",
  punctuation or nothing.
- The name may be a longer synonym on the same line. So "free of egg yolk" is unsafe for `egg`, but
  can be cleared for `egg, egg yolk`.
- It never does so after may-contain wording in the same sentence, however long the list. The
  exception is a label in a later clause, such as ", peanut-free" or "but free of peanuts".
- It never does so if its sentence has a condition, or an earlier negation or hedge. Nor does it if
  any of the dish's texts has a disclaimer, or a sentence that ends with "may contain traces".
- **Those last two rules are proved only for the wording in src/cues.stet.** Other wording, such as
  "none of our dishes are nut-free" or "cannot fully guarantee", takes nothing back, and the dish is
  listed as cleared by a label.

### Proved: the exit codes
- A check exits with 0 only if no student has an unsafe dish.
- If any line is refused, it exits with 2 and prints no report.

The proofs assume what Stet's own libraries claim of themselves.

### Only tested
- Reading the files into names, synonyms, families, dishes and notices is only tested. That includes
  which lines are refused, with what message, and that every menu that's named is checked.
- So are the order and the printing of the report and of `--lists`, and that what `--lists` prints
  reads back and gives the same report.
- Only tests show which characters are letters, that case and accents make no difference, and that a
  synonym is also searched for without its apostrophes.
- Only tests show that a full stop ends a sentence, that a bracket or a dash parts a free-of phrase,
  and that a space, a hyphen or a line break after "free of egg" is never taken for punctuation.
- Only tests show that the families compare two names just as a menu's search would.
- Only tests show that "non", "99%", a question mark, the answer "no" or "may contain traces" in
  mid-sentence takes back a free-of phrase, and that "free range" and the like aren't free-of
  phrases.
- Only tests show which disclaimer is cited from another text, and when, and that one takes nothing
  back on a menu or a dish that it isn't about.
- Only tests show that a free-of phrase ever does suppress its mention, and where a cited phrase
  starts and ends. The proofs would allow a real mention to make a dish unsafe needlessly.
- Only tests show that a check finishes, without a crash and without being refused for too many
  synonyms.

Some tests compare the program with a *model*, which is a slow and simple version of its rules.
There are models of the label rules, of the families and of a whole run. Another test compares
notices with copying them under each dish. The largest runs have 2,000 students, 20,000 dishes and
20,000 notices, or 100,000 families.
