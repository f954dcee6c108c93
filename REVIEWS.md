# Reviews

## 2027-01-09, at a139a65
**One bug found.** This review looked where the one below didn't. In its examples, everyone reads
part p as 100p and 100p + 1, apart from what's given.

### Bug: scatter gets someone a usual bias that they don't have, and named where everyone agrees
The input has six parts, and needs no options. On parts 4, 5 and 6, all three read 100p and 100p + 1.

| Part | Ann | Ben | Cy |
|-|-|-|-|
| 1 | 80, 81 | 100, 101 | 70, 131 |
| 2 | 170, 231 | 200, 201 | 180, 181 |
| 3 | 300, 301 | 320, 321 | 300, 301 |

**The right answer** names nobody on parts 4 to 6, and gives 20 for each difference on parts 1 to 3.
NOTES.md says that colleagues who agree aren't blamed (rule 6), that a usual bias is the median
difference from one colleague, and that a combination that scatters doesn't count towards it. That
median is zero for every pair here. README.md's limit on disagreeing "on half of the parts or more"
doesn't apply: each pair's averages differ on at most two of the six parts, and on fewer than half of
those where both are steady.

**The program** names Ben on all six parts, in the report and the picture, and gives each 20 as 15:

    Ben reads part 3 higher than the others, by 15 beyond any usual bias.
    Ben usually reads higher than the others, but is closer on part 4.
    Ben usually reads higher than the others, but is closer on part 5.
    Ben usually reads higher than the others, but is closer on part 6.

- Make the two combinations that scatter steady, with the same averages, and the answer is right.
- Without part 6, each 20 is given as 5. With a seventh part, the answer is right.
- With normal noise (deviation 0.5) in place of the + 1, one of parts 4 to 6 was named in all 200 tries.
- One combination that scatters can be enough. Take four parts, and Ann, Ben, Cy, Di and Ed. On part 1,
  Di and Ed read 140 and 141, and Cy 70 and 131. On part 2, Cy reads 240 and 241. Cy is named on parts
  3 and 4 too, and his 40 is given as 30.
- It's rare. Every case had a stray and scatter on one part, and a further stray. It showed in 2 of
  65,000 studies with faults planted at random, and in 183 of 180,000 that had such a part. It isn't
  question 2 below, which is about the words for a real stray.

### What else was tried
- Four pictures viewed in a browser, and 600 read back against their own tick labels, with up to 45
  inspectors, gaps and far-off zero points. Every dot, line number, limit and guard band was in place.
- A steady bias and shuffled rows, beside strays, scatter and a copier. They never changed who is named.
- False alarms in eight shapes, with and without a copier: under 1% for each kind.
- A full disk, a write cut short, links, pipes and eight runs saving to one file. No picture was spoiled.
- Spreadsheets' exports, overload values such as 9.9E37, negative zero, and odd guard bands. Each was
  read rightly or refused, and nothing panicked.
- 90,000 readings with heavy tails, 3,000 inspectors, 60 decimals or strays everywhere: under 2 s each.

### For the owner to decide
Worst first. These follow README.md and NOTES.md, but could hurt a user.

1. **Should one slip each be enough to get the wrong person named in a small study?** This is the
   accepted limit on half of the parts, but with three or four parts, it takes very little.
   - Three parts, Ann, Ben and Cy. Ann reads part 3 20 high, and Cy part 2 20 low. The report names Ben
     on part 3 and Cy on part 1, and neither of the real slips.
   - Four parts, Ann, Ben, Cy and Di. Ann reads part 1 40 high, Ben part 2 20 high, and Cy part 3 20
     low. Cy is named on all four parts. Rename Di to Abe, and just the three slips are named, since
     only the first three by name are tried for measuring biases against.
2. **Should a blank reading show that more repeats were planned?** Take two parts, Ann and Ben, and
   three rows for each combination, of which the third is filled in only for Ann on part 1. The report
   lists none of the three blanks as missing, and says that Ann has "1 too many". That invites deleting
   a real reading, after which the study gets a verdict.
3. **Should a note be allowed to swallow a row?** In a hand-typed sheet, a lone `"` as a ditto mark
   opens a quoted cell, which the next one closes. For two parts, Ann and Ben, end each combination's
   rows with `100p,ok`, `100p + 1,"` and `100p + 60,"`. Four of the 12 readings vanish with no warning,
   and "Unacceptable" becomes "Acceptable". It's valid CSV, and tabs behave the same.
4. **Should one changed digit turn the blame from the one who copies to the one who measures?** Take ten
   parts. Ann reads 100p three times, and Ben 100p, 100p + 3 and 100p + 7. Only Ann is pointed out.
   Change one of her 30 readings by 1, and Ben is named for scatter on all ten parts, with no word about
   her. This is the accepted limit on copying only some parts.

## 2027-01-09, at ec5e417
**No bug found.** The cases under "For the owner to decide" follow README.md and NOTES.md, but could
hurt a user.

### What was tried
- 2,500 random studies, most with limits and many with a guard band, against a separate exact model.
  Every verdict, share and call agreed. Each SVG parsed, with a dot per reading and the same calls.
- Planted strays and wild readings in 20,000 studies, and false alarms with coarse steps and copiers.
- Odd names, line ends, exponents and options, a sheet cut short or given twice, and the program's
  own output as its input. Nothing panicked.
- `--svg` onto the readings by name, link, pipe and redirection. They were always kept.
- A million readings as many parts, inspectors or repeats: 7 to 19 s, and up to 2.2 GB. With 250,000
  parts and noise in proportion to size, it took 45 s if the sizes span three powers of ten, and 171 s
  for seven. No real study is likely to be like that, and 1,000 such parts took 0.5 s.

### For the owner to decide
Worst first. In 1 and 2, everyone reads part p as 100p and 100p + 1, apart from what's given.

1. **Should scatter hide a much larger stray?** A combination that scatters isn't compared.
   - Six parts, Ann and Ben. On part 3, Ann reads 800 and 801, and Ben 295 and 305. The only finding is
     that Ben's repeats scatter over 10. Nothing says that the two are 500 apart.
   - Three parts, Ann, Ben and Cy. Ben reads part 1 as 90 and 110, and part 2 as 700 and 701. He's named
     for part 1 alone.
2. **Should "usually reads higher" be said of someone who doesn't?** The formula for "closer" never
   looks at the usual bias, so it can invent one, and word a real stray as agreement.
   - Six parts, Ann, Ben, Cy and Di. Di reads everything 20 low. On part 1, Ann reads 90 and 91, and Ben
     70 and 130. The report says "Ann usually reads higher than the others, but is closer on part 1."
     She matches Ben and Cy exactly on every other part, and is 10 low on that one.
   - It needs no scatter. Add Ed, who reads everything 20 high, and on part 1 have Ann read 110 and 111,
     and Ben 130 and 131. Now Ann "usually reads lower than the others".
3. **Should the headline say "trust only the clear calls" when the guard band is below the margin?**
   samples/shafts.csv with `--lower 24.95 --upper 25.05 --guard 0` says so, and calls part 5 too high.
   It's 0.0158 over the limit, and a reading can be off by 0.0295.
4. **Should a sheet with semicolons be refused if all of its points could mark thousands?** Mistaking
   them only changes the unit, but that matters with limits. Readings of 1.002, 1.003, 1.050 and 1.051,
   meant as 1002 and so on, with `--lower 1000 --upper 1100`, give "Acceptable", with every part too low.
5. **Should `--svg` replace an SVG that this program didn't draw?** A hand-made drawing.svg was replaced
   without a word. README.md's "an earlier picture" could be read as protecting it.
6. **Should one dropout make a fine gauge coarse?** Take five parts, two inspectors and two repeats from
   a frequency counter, such as 10000000.0001131 and 10000000.0001231, and change one reading to 0. The
   range grows, and rounding wipes out the real digits. The report says that the repeats are identical
   in 9 of 10 combinations, asks for a finer gauge, and doesn't point out the 0.
7. **Should rows that are given twice be pointed out?** They count as more repeats. If two inspectors
   each read 10 and 12 on one part and 23 and 25 on another, `--lower -25 --upper 55` gives "Marginal".
   With the rows pasted in again it's "Acceptable". Doubling samples/shafts.csv gets Chloe named on two
   more parts, although its trial column shows that the rows are copies.
8. **Should a far limit's guard band be shaded where it reaches the plot?** With readings from 1.0 to
   2.1 and `--upper 5 --guard 3.5`, the part at 2.05 is in doubt, and no shading shows why.
9. **Should a guard band overrule rule 11?** This is NOTES.md's open question, and its example holds.

These limits, which the owner has already accepted, still behave as README.md says:
- A 32-bit float's 10.299999 beside 10.3 gets a gauge that never varies called acceptable.
- In a sheet with commas, 1.002 beside 998 counts as about one, and the gauge is called acceptable.
- With 12 equally wild combinations of 30, no inspector stands out.
- If two of three inspectors copy, the one who measures is named for scatter on every part.
- One who strays on half of the parts where they're steady is named on the others too.
