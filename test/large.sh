#!/bin/sh
# Runs 200,000 readings through the built program, with one inspector astray on one part.
set -eu

awk 'BEGIN {
  print "part,inspector,reading"
  for (part = 1; part <= 5000; part++)
    for (inspector = 1; inspector <= 10; inspector++)
      for (trial = 1; trial <= 4; trial++) {
        noise = (part * 3 + inspector * 5 + trial * 2) % 7
        print part ",I" inspector "," part + noise + (part == 77 && inspector == 3 ? 100 : 0)
      }
}' > large.csv

"$PROGRAM" large.csv --svg large.svg > report
test "$(grep -c '<circle' large.svg)" = 200000
test "$(grep -c -e 'reads part' -e scatter report)" = 1
grep -q '^I3 reads part 77 higher' report
grep -q '^Total  *100.0%' report

# The same against limits.
"$PROGRAM" large.csv --lower 1000 --upper 4000 --svg large.svg > report
test "$(grep -c -E '^[0-9]+ +[0-9.]+  (good|in doubt|too low|too high)$' report)" = 5000
test "$(grep -c "class='call-name" large.svg)" = 5000
grep -q '^900 .* too low$' report
grep -q '^1000 .* in doubt$' report
grep -q '^2500 .* good$' report
grep -q '^4100 .* too high$' report

# A guard band of 200 leaves about 400 parts in doubt around each limit.
"$PROGRAM" large.csv --lower 1000 --upper 4000 --guard 200 --svg large.svg > report
test "$(grep -c "class='call-name" large.svg)" = 5000
grep -q '>guard band<' large.svg
grep -q '^790 .* too low$' report
grep -q '^900 .* in doubt$' report
grep -q '^1210 .* good$' report
grep -q '^4100 .* in doubt$' report
grep -q '^4210 .* too high$' report

# As many again, calculated as gross minus tare, with one inspector who copies and one who measures.
awk 'BEGIN {
  print "part,inspector,reading"
  for (part = 1; part <= 25000; part++)
    for (trial = 1; trial <= 4; trial++) {
      tare = (part + trial) % 1000
      noise = (part * 3 + trial * 2) % 7 + (part == 77 && trial == 1 ? 100 : 0)
      printf "%d,Ann,%.17g\n", part, (part + 3 + tare) / 10 - tare / 10
      printf "%d,Ben,%.17g\n", part, (part + noise + tare) / 10 - tare / 10
    }
}' > calculated.csv

"$PROGRAM" calculated.csv > report
test "$(grep -c -e 'reads ' -e scatter report)" = 1
grep -q "^Ann's repeats are identical on every part" report
grep -q "^Ben's repeats on part 77 scatter" report

# The first study again, with scatter that's far off on one part, and a fifth round that's all blank.
awk -F, -v OFS=, '
  $1 == 88 && $2 == "I5" { $3 += 5000 + 100 * (NR % 4) }
  { print }
  NR > 1 && NR % 4 == 1 { print $1, $2, "" }
' large.csv > planned.csv

"$PROGRAM" planned.csv > report
test "$(grep -c -e 'reads ' -e scatter report)" = 3
grep -A1 "^I5's repeats on part 88 scatter" report | grep -q '^I5 reads part 88 higher'

# Once that round has begun, the rest of it is missing.
sed '6s/$/3/' planned.csv > begun.csv
code=0
"$PROGRAM" begun.csv > report || code=$?
test "$code" = 1
test "$(grep -c '4 of 5 *1 missing$' report)" = 49999
test "$(grep -c 'too many' report)" = 0
