# Reviews

## 2027-01-09, at ec5e417
**No bug found.** The cases under "For the owner to decide" follow README.md and NOTES.md, but could
hurt a user.

### What was tried
- 2,500 random studies, most with limits and many with a guard band, against a separate exact model.
  Every verdict, share and call agreed. Each SVG parsed, with a dot per reading and the same calls.
- Planted strays and wild readings in 20,000 studies, and false alarms with coarse steps and copiers.
- Odd names, line ends, exponents and options, a sheet cut short or given twice, and the program's
  own output as its input. Nothing panicked.
- `--svg` onto the readings by name, link, pipe and redirection. They were always kept.
- A million readings as many parts, inspectors or repeats: 7 to 19 s, and up to 2.2 GB. With 250,000
  parts and noise in proportion to size, it took 45 s if the sizes span three powers of ten, and 171 s
  for seven. No real study is likely to be like that, and 1,000 such parts took 0.5 s.

### For the owner to decide
Worst first. In 1 and 2, everyone reads part p as 100p and 100p + 1, apart from what's given.

1. **Should scatter hide a much larger stray?** A combination that scatters isn't compared.
   - Six parts, Ann and Ben. On part 3, Ann reads 800 and 801, and Ben 295 and 305. The only finding is
     that Ben's repeats scatter over 10. Nothing says that the two are 500 apart.
   - Three parts, Ann, Ben and Cy. Ben reads part 1 as 90 and 110, and part 2 as 700 and 701. He's named
     for part 1 alone.
2. **Should "usually reads higher" be said of someone who doesn't?** The formula for "closer" never
   looks at the usual bias, so it can invent one, and word a real stray as agreement.
   - Six parts, Ann, Ben, Cy and Di. Di reads everything 20 low. On part 1, Ann reads 90 and 91, and Ben
     70 and 130. The report says "Ann usually reads higher than the others, but is closer on part 1."
     She matches Ben and Cy exactly on every other part, and is 10 low on that one.
   - It needs no scatter. Add Ed, who reads everything 20 high, and on part 1 have Ann read 110 and 111,
     and Ben 130 and 131. Now Ann "usually reads lower than the others".
3. **Should the headline say "trust only the clear calls" when the guard band is below the margin?**
   samples/shafts.csv with `--lower 24.95 --upper 25.05 --guard 0` says so, and calls part 5 too high.
   It's 0.0158 over the limit, and a reading can be off by 0.0295.
4. **Should a sheet with semicolons be refused if all of its points could mark thousands?** Mistaking
   them only changes the unit, but that matters with limits. Readings of 1.002, 1.003, 1.050 and 1.051,
   meant as 1002 and so on, with `--lower 1000 --upper 1100`, give "Acceptable", with every part too low.
5. **Should `--svg` replace an SVG that this program didn't draw?** A hand-made drawing.svg was replaced
   without a word. README.md's "an earlier picture" could be read as protecting it.
6. **Should one dropout make a fine gauge coarse?** Take five parts, two inspectors and two repeats from
   a frequency counter, such as 10000000.0001131 and 10000000.0001231, and change one reading to 0. The
   range grows, and rounding wipes out the real digits. The report says that the repeats are identical
   in 9 of 10 combinations, asks for a finer gauge, and doesn't point out the 0.
7. **Should rows that are given twice be pointed out?** They count as more repeats. If two inspectors
   each read 10 and 12 on one part and 23 and 25 on another, `--lower -25 --upper 55` gives "Marginal".
   With the rows pasted in again it's "Acceptable". Doubling samples/shafts.csv gets Chloe named on two
   more parts, although its trial column shows that the rows are copies.
8. **Should a far limit's guard band be shaded where it reaches the plot?** With readings from 1.0 to
   2.1 and `--upper 5 --guard 3.5`, the part at 2.05 is in doubt, and no shading shows why.
9. **Should a guard band overrule rule 11?** This is NOTES.md's open question, and its example holds.

These limits, which the owner has already accepted, still behave as README.md says:
- A 32-bit float's 10.299999 beside 10.3 gets a gauge that never varies called acceptable.
- In a sheet with commas, 1.002 beside 998 counts as about one, and the gauge is called acceptable.
- With 12 equally wild combinations of 30, no inspector stands out.
- If two of three inspectors copy, the one who measures is named for scatter on every part.
- One who strays on half of the parts where they're steady is named on the others too.
