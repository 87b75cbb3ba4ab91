# allergen-check

Checks a field trip's menus against the allergies of the students who are going. For each student,
it prints every unsafe dish and the exact phrase that made it unsafe.

Build it with `stet build`, and run it with a roster, the synonym lists and one or more menus:

    tmp/main example/roster.txt example/synonyms.txt example/lunch.txt

```
Ada Okafor (peanut): 1 unsafe dish
  Chicken skewers (example/lunch.txt, line 1)
    peanut: "Arachis Oil"

Ben Carter: no allergies

Chloe Tan (tree nut, sesame): 2 unsafe dishes
  Brownie (example/lunch.txt, line 2)
    tree nut: "walnuts"
    sesame: "Produced in a facility with sesame"
  Flapjack (example/lunch.txt, line 4)
    tree nut: "May contain tree nuts"

Dev Patel (egg): nothing found

Checked 4 dishes for 4 students: 2 at risk.
```

It exits with 0 if nothing was found, 1 if a dish is unsafe, 2 if the files couldn't be checked, and
3 if the report couldn't be written.

## The files
All are plain UTF-8 text. The **roster** has one name on each line.

The **synonym lists** have a line for each allergen, under the student's name. Everyone on the
roster needs a list, even if it's `none`.

    Ben Carter: none
    Chloe Tan:
      tree nut, nut, walnut, almond, hazelnut
      sesame, tahini

A **menu** gives each dish's name, a colon and its description, which may go on over indented lines.

    Brownie: a peanut-free favourite, topped with walnuts.
      Produced in a facility with sesame.

## How a dish is read
- A synonym matches in any case, as whole words, and in its regular plural or singular.
- **The checker knows only the words on a student's list.** `milk` doesn't match "buttermilk", and
  `walnut` doesn't match "may contain nuts", so list those words too.
- Any mention makes a dish unsafe, including one in a may-contain phrase.
- "Peanut-free", "peanut free", "free of peanuts" and "free from peanuts" suppress that one mention
  and no other. They don't when they're taken back, as in "not peanut-free" or "peanut-free on
  request". The checker knows the usual English ways of doing that, but not every way.

## What's proved, and what's tested
Proved:
- Each student on the roster is given the list under their name, and gets a verdict. If anyone has
  no list, nobody is checked.
- Every flagged dish cites at least one phrase, and each phrase occurs in that dish's text.
- Of the mentions that the search finds, one is suppressed only if it, or a longer name for the same
  allergen around it, has "free" right after it, or "free of" or "free from" right before it. Even
  then it isn't suppressed if a may-contain phrase that was found runs on to that name with no
  punctuation, line break, "but" or "is" between them.

Only tested: reading the files, finding the synonyms and label phrases (with case, word boundaries
and plurals), passing each mention to the right student, may-contain lists with commas, that a
free-of phrase does suppress its mention unless it's taken back, and printing the report. The tests
include a model of the spec, and a run with 2,000 students and 20,000 dishes.
