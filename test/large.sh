#!/bin/sh
# Runs 200,000 readings through the built program, with one inspector astray on one part.
set -eu

awk 'BEGIN {
  print "part,inspector,reading"
  for (part = 1; part <= 5000; part++)
    for (inspector = 1; inspector <= 10; inspector++)
      for (trial = 1; trial <= 4; trial++) {
        noise = (part * 3 + inspector * 5 + trial * 2) % 7
        print part ",I" inspector "," part + noise + (part == 77 && inspector == 3 ? 100 : 0)
      }
}' > large.csv

"$PROGRAM" large.csv --svg large.svg > report
test "$(grep -c '<circle' large.svg)" = 200000
test "$(grep -c -e 'reads part' -e scatter report)" = 1
grep -q '^I3 reads part 77 higher' report
grep -q '^Total  *100.0%' report
