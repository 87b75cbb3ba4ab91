# Reviews

## 2027-01-07, at bbc78a9

### Bugs, worst first
Both say "nothing found" and exit with 0, and the dish is nowhere in the report. The roster is `Ada`.

1. **A family that's indented inside another loses its members, with no warning.** The list is
   `Ada: tree nut`, the menu is `Cake: with walnuts.`, and `--families` is given this:

       nut:
         peanut
         tree nut:
           walnut, almond

   - Right: refuse line 3, or flag the cake. The nurse wrote that walnuts are tree nuts, and NOTES.md
     says that bad layout is refused. `  tree nut: walnut, almond` on one line is refused.
   - Seen: `Ada (tree nut): nothing found`, and no "In no family" section. `--lists` gives her just
     `tree nut, nut`. With `Ada: walnut` it gives `walnut, nut`.
   - One stray space before `tree nut:` does the same. In the synonym lists, an indented `Ben:` is
     likewise taken as an allergen of the student above: `Ada (peanut, Ben:, egg)`.

2. **A regular plural is missed when its s isn't on the last word.** The list is
   `Ada: heart of palm`, and the menu is `Salad: with hearts of palm.`
   - Right: the salad is unsafe. README.md and NOTES.md say that a synonym matches in its regular
     plural or singular, with no exception, and README.md called that proved.
   - Seen: `Ada (heart of palm): nothing found`. Likewise `hearts of palm` misses "heart of palm",
     `fruits de mer` misses "fruit de mer", and `pig in a blanket` misses "pigs in a blanket".

### For the owner to decide
These look deliberate, or are named as gaps, but could hurt a student. I saw each of them.

The unsafe dish isn't named in the report:
- `chilli` misses "chillies", `chillies` misses "chilli", and `bay leaf` misses "bay leaves". Limits
  in README.md doesn't warn of irregular plurals.
- `All dishes may contain: peanuts` is a dish of its own, so the real dishes look safe. So is
  `Allergen info: peanuts`. An indented `All dishes: …` at a menu's foot covers only the last dish,
  and an empty `All dishes:` is accepted. Should these be refused?
- Dishes that are indented under a notice become part of it. With `All dishes: may contain peanuts.`,
  then `  Soup: leek.`, then `Pudding: jelly.`, only the pudding is named or counted.
- `all nuts`, `avoid nuts` and `gluten free` are accepted as synonyms, and miss "nuts" and "gluten".
- Near spellings are missed: `goat's cheese` and "goat cheese", `M&Ms` and "M&M's", `St John's wort`
  and "St. John's wort", `sesame seed` and "sesame and poppy seeds", `peanut` and "pea nuts", and
  `milk` and "buttermilk", "milk1" or "milkª". With no families, `walnut` misses "may contain nuts".
- The slip in `diary, milk` isn't reported if `milk` names a family, and "dairy" is missed.

The dish is only listed as cleared by a label, with "nothing found" and exit code 0:
- `All dishes: none of our dishes are nut-free.` and `All dishes: no dish is nut-free.` are read as
  labels, for the whole menu.
- A dish's "nut-free" stands against a notice that says "we cannot fully guarantee this", "may
  contain traces of allergens" or "free-from options on request only".
- A longer list can clear a dish. `Meringue: free of egg yolk.` is unsafe for `egg`, as README.md
  says. It's cleared for `egg, egg yolk`, and for `egg` with the family `egg: egg yolk, egg white`.

### Tried, with nothing found
- 2,500 generated trips, each with families and two menus. Notices gave the same verdicts as copying
  them under each dish, neither menu affected the other, `--lists` read back to the same report, and
  every cited phrase was in the dish or in a notice on its menu, as marked.
- Each assigned Unicode character before and after a synonym: no panic, and only letters, digits,
  combining marks and invisible characters hid the word, by joining it to another.
- Byte-order marks, CRLF, bare CR, UTF-16, an empty file, a folder, a link, a pipe, a full disk,
  swapped arguments, one menu twice, two menus in one file, and the report as a menu.
- One dish of 50,000 lines, 1,000 notices over 1,000 dishes, a 2 MB word and 20,000 families in
  circles each took under a second. 2,000 menus for 2,000 students took 9 s and 3 GB, for an 830 MB
  report.
