# Reviews

## 2027-01-07, at bbc78a9

### Bugs, worst first
Both say "nothing found" and exit with 0, and the dish is nowhere in the report. The roster is `Ada`.

1. **A family that's indented inside another loses its members, with no warning.** The list is
   `Ada: tree nut`, the menu is `Cake: with walnuts.`, and `--families` is given this:

       nut:
         peanut
         tree nut:
           walnut, almond

   - Right: refuse line 3, or flag the cake. The nurse wrote that walnuts are tree nuts, and NOTES.md
     says that bad layout is refused. `  tree nut: walnut, almond` on one line is refused.
   - Seen: `Ada (tree nut): nothing found`, and no "In no family" section. `--lists` gives her just
     `tree nut, nut`. With `Ada: walnut` it gives `walnut, nut`.
   - One stray space before `tree nut:` does the same. In the synonym lists, an indented `Ben:` is
     likewise taken as an allergen of the student above: `Ada (peanut, Ben:, egg)`.

2. **A regular plural is missed when its s isn't on the last word.** The list is
   `Ada: heart of palm`, and the menu is `Salad: with hearts of palm.`
   - Right: the salad is unsafe. README.md and NOTES.md say that a synonym matches in its regular
     plural or singular, with no exception, and README.md called that proved.
   - Seen: `Ada (heart of palm): nothing found`. Likewise `hearts of palm` misses "heart of palm",
     `fruits de mer` misses "fruit de mer", and `pig in a blanket` misses "pigs in a blanket".

### For the owner to decide
These look deliberate, or are named as gaps, but could hurt a student. I saw each of them.

The unsafe dish isn't named in the report:
- `chilli` misses "chillies", `chillies` misses "chilli", and `bay leaf` misses "bay leaves". Limits
  in README.md doesn't warn of irregular plurals.
- `All dishes may contain: peanuts` is a dish of its own, so the real dishes look safe. So is
  `Allergen info: peanuts`. An indented `All dishes: …` at a menu's foot covers only the last dish,
  and an empty `All dishes:` is accepted. Should these be refused?
- Dishes that are indented under a notice become part of it. With `All dishes: may contain peanuts.`,
  then `  Soup: leek.`, then `Pudding: jelly.`, only the pudding is named or counted.
- `all nuts`, `avoid nuts` and `gluten free` are accepted as synonyms, and miss "nuts" and "gluten".
- Near spellings are missed: `goat's cheese` and "goat cheese", `M&Ms` and "M&M's", `St John's wort`
  and "St. John's wort", `sesame seed` and "sesame and poppy seeds", `peanut` and "pea nuts", and
  `milk` and "buttermilk", "milk1" or "milkª". With no families, `walnut` misses "may contain nuts".
- The slip in `diary, milk` isn't reported if `milk` names a family, and "dairy" is missed.

The dish is only listed as cleared by a label, with "nothing found" and exit code 0:
- `All dishes: none of our dishes are nut-free.` and `All dishes: no dish is nut-free.` are read as
  labels, for the whole menu.
- A dish's "nut-free" stands against a notice that says "we cannot fully guarantee this", "may
  contain traces of allergens" or "free-from options on request only".
- A longer list can clear a dish. `Meringue: free of egg yolk.` is unsafe for `egg`, as README.md
  says. It's cleared for `egg, egg yolk`, and for `egg` with the family `egg: egg yolk, egg white`.

### Tried, with nothing found
- 2,500 generated trips, each with families and two menus. Notices gave the same verdicts as copying
  them under each dish, neither menu affected the other, `--lists` read back to the same report, and
  every cited phrase was in the dish or in a notice on its menu, as marked.
- Each assigned Unicode character before and after a synonym: no panic, and only letters, digits,
  combining marks and invisible characters hid the word, by joining it to another.
- Byte-order marks, CRLF, bare CR, UTF-16, an empty file, a folder, a link, a pipe, a full disk,
  swapped arguments, one menu twice, two menus in one file, and the report as a menu.
- One dish of 50,000 lines, 1,000 notices over 1,000 dishes, a 2 MB word and 20,000 families in
  circles each took under a second. 2,000 menus for 2,000 students took 9 s and 3 GB, for an 830 MB
  report.

## 2027-01-07, second review, at da60818
The code is the same as in the review above, so its two bugs are still open. The roster is `Ada`.

### Bug
1. **A short plural doesn't match its singular.** The list is `Ada: peanut, M&Ms`, and the menu is
   `Cookie: an M&M cookie.`
   - Right: the cookie is unsafe. README.md and NOTES.md say that a synonym matches in its regular
     plural or singular. This is a plain -s on the last word, which README.md calls proved with no
     exception for short words. The other way round works: `M&M` matches "M&Ms".
   - Seen: `Ada (peanut): nothing found`, exit code 0, and the dish is nowhere in the report.
   - Likewise `peanut M&Ms` misses "peanut M&M pieces", and `PBs` misses "PB". The cookie is also
     missed with the family `peanut: M&Ms`, and with `M&M's`, which is NOTES.md's own example.
   - Few foods have so short a last word. `eggs`, `nuts` and `peas` are long enough.

### For the owner to decide
The notes allow these, or don't speak of them, but they could hurt a student. I saw each of them.

The unsafe dish isn't named in the report, and the exit code is 0:
- **A word that's broken over two lines is refused only in a menu.** The family
  `tree nut: walnut, hazel-`, continued by `  nut, almond`, is accepted, and `Ada: tree nut` then
  misses "hazelnuts". The synonym lists do the same. Should they refuse it too?
- **Two allergens on one line are taken for one.** With the families `nut: peanut, tree nut`,
  `tree nut: walnut, almond` and `egg: mayonnaise`, `Ada: egg, walnut` misses "may contain tree
  nuts", and nothing is listed under "In no family". With a line for each, it's found. And
  `Ada: walnut, egg` cites `walnut: "Egg"`, so the nurse would ask the caterer about the wrong food.
- A line of the synonym lists that's written as a family is, such as an unindented
  `egg: mayonnaise, meringue` under Ada, is taken for a student. The report's only sign is "Not on
  the roster, so not checked: egg", and `--lists` gives no sign.
- `Ada: none?` and `Ada: none, 🥜` both give "no allergies". The range `E220-E228` misses "E223".
- A zero-width space inside "peanuts" hides the word. So does a soft hyphen in place of the hyphen
  in "peanut-crusted", though some terminals show it as a hyphen.

The dish is only listed as cleared by a label, with "nothing found" and exit code 0:
- `All dishes: nut-free, excluding the cake` and `All dishes: nut-free. Except the cake.` both clear
  the cake.
- "Less than 100% nut-free", "Nut-free (Y/N): N", "Nut-free No Vegan Yes" and "Nut-free. May contain
  traces of the above." are all read as labels.

### Tried, with nothing found
- The ticket's rule that a menu with no notice gets the same report as before. On 2,000 generated
  menus, half with families, the output and exit code were those of the program built at 3ba60ca.
- 5,000 runs with one of the four files damaged or cut short. There was no panic, no report beside a
  refusal, and the exit code always agreed with the count at risk.
- Each of 4,037 cased letters inside a synonym, against its upper, lower and decomposed forms. Only
  the capitals of ŉ and ẚ were missed.
- Students' names that differ by an accent, a hyphen, a space or an apostrophe are refused as having
  no list. A byte-order mark or a direction mark before a later dish or notice doesn't hide it.
- An empty, shortened or valueless `--families`, `-` as a file, a file name with a line break or
  bytes that aren't UTF-8, and a closed standard output.
- 100,000 students, 20,000 disclaimed labels in one dish, and 500 families that all have each other
  each took under a second. 2,000 students with 1,500 family members each took 4 s and 1.4 GB.
