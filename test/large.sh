#!/bin/sh
# Runs the built program on far more than a trip needs, which would show any quadratic step.
set -eu

# The lines that say who a dish was cleared for run to a gigabyte, so they're counted and not kept.
expect_report() {
  last_line=$1
  cleared_count=$2
  shift 2
  { "$PROGRAM" "$@" && echo 0 > code || echo $? > code; } |
    awk '/^    for / { n++; next } { print } END { print n + 0 > "cleared" }' > report
  test "$(cat code)" = 1
  test "$(cat cleared)" = "$cleared_count"
  test "$(tail -n 1 report)" = "$last_line"
}

# 2,000 students with 21 synonyms each, and 20,000 dishes that each expose one student, and are
# cleared by a label for all the others.
awk 'BEGIN {
  for (s = 0; s < 2000; s++) {
    print "Student " s > "roster"
    printf "Student %d:\n  peanut", s > "synonyms"
    for (n = 0; n < 20; n++) printf ", food%d kind%d", s, n > "synonyms"
    print "" > "synonyms"
  }
  for (d = 0; d < 20000; d++) {
    printf "Dish %d: peanut-free stew.\n  May contain food%d kind%d.\n", d, d % 2000, d % 20 > "menu"
  }
}'
expect_report "Checked 20,000 dishes for 2,000 students: 2,000 at risk." 39980000 roster synonyms menu
test "$(grep -c '^    peanut: "May contain food' report)" = 20000
test "$(grep -c ': 10 unsafe dishes$' report)" = 2000
test "$(grep -c '^    "Dish .*: peanut-free stew. May contain food' report)" = 20000

# One sentence of 500,000 words.
echo Ada > roster
echo "Ada: peanut, peanut butter" > synonyms
awk 'BEGIN {
  printf "Stew: may contain"
  for (n = 0; n < 100000; n++) printf " peanut butter, not peanut-free,"
}' > menu
expect_report "Checked 1 dish for 1 student: 1 at risk." 0 roster synonyms menu

# 2,000 students in 200 families of 100 members each, all in one wider family, and 20,000 dishes.
awk 'BEGIN {
  for (f = 0; f < 200; f++) {
    printf "group%d:\n", f > "families"
    for (n = 0; n < 100; n++) {
      printf "  food%d kind%d\n", f, n > "families"
      printf "Dish %d: food%d kind%d.\n", f * 100 + n, f, n > "menu"
    }
  }
  print "Mystery: may contain anything." > "menu"
  print "anything:" > "families"
  for (f = 0; f < 200; f++) printf "  group%d\n", f > "families"
  for (s = 0; s < 2000; s++) {
    print "Student " s > "roster"
    printf "Student %d: group%d\n", s, s % 200 > "synonyms"
  }
}'
summary="Checked 20,001 dishes for 2,000 students: 2,000 at risk."
expect_report "$summary" 0 --families families roster synonyms menu
test "$(grep -c ': 101 unsafe dishes$' report)" = 2000
mv report with_families
"$PROGRAM" --lists --families families roster synonyms > printed
expect_report "$summary" 0 roster printed menu
cmp report with_families

# One circle of 100,000 families, which is followed both down and up.
awk 'BEGIN { for (f = 0; f < 100000; f++) printf "group%d: group%d, food%d\n", f, (f + 1) % 100000, f }' > families
printf 'Ada\nBen\n' > roster
printf 'Ada: group1\nBen: food0\n' > synonyms
printf 'Stew: group1.\nSoup: food0.\nPie: food1.\n' > menu
expect_report "Checked 3 dishes for 2 students: 2 at risk." 0 --families families roster synonyms menu
grep -qx 'Ada (group1): 3 unsafe dishes' report
grep -qx 'Ben (food0): 2 unsafe dishes' report

# The same circle, and a line of 100,000 later synonyms that would each bring in all of its names.
echo Ada > roster
awk 'BEGIN { printf "Ada: kiwi"; for (f = 0; f < 100000; f++) printf ", food%d", f }' > synonyms
expect_report "Checked 3 dishes for 1 student: 1 at risk." 0 --families families roster synonyms menu
test "$(grep '^  Ada (food0, .*, food99999)$' report | wc -w)" = 100001

# 2,000 students, 20,000 dishes and 20,002 notices, of which one has 500,000 words. Only the last
# takes back a label, and only the long one names an allergen.
awk 'BEGIN {
  for (s = 0; s < 2000; s++) {
    print "Student " s > "roster"
    printf "Student %d: food%d\n", s, s > "synonyms"
  }
  printf "All dishes:" > "menu"
  for (n = 0; n < 100000; n++) printf " served hot, or not cold," > "menu"
  print " and may contain food0." > "menu"
  for (d = 0; d < 20000; d++) {
    printf "Dish %d: food%d-free.\nAll dishes: notice %d.\n", d, d % 2000, d > "menu"
  }
  print "All dishes: we cannot guarantee this." > "menu"
}'
expect_report "Checked 20,000 dishes for 2,000 students: 2,000 at risk." 0 roster synonyms menu
grep -qx 'Student 0 (food0): 20,000 unsafe dishes' report
test "$(grep -c ': 10 unsafe dishes$' report)" = 1999
test "$(grep -c '"may contain food0" (all dishes, line 1)$' report)" = 20000
test "$(grep -c '"cannot guarantee" (all dishes, line 40002)$' report)" = 20000
