# Notes

## Open questions
- Should readings of 12 digits or fewer be rounded too? They never are, and that breaks rule 8 in two
  ways. A spreadsheet may export a calculated zero as 1.42109E-14, which counts as real variation.
  And with a range of a billion, 10.299999999999999 becomes 10 while 10.3 stays as it is.

## Rules that must always hold
1. Every reading appears once, under its own part and inspector.
2. The printed shares total one hundred, and none is negative.
3. An incomplete study is reported with all of its missing combinations, and never gets a verdict.
4. A gauge too coarse to show any variation is never praised.
5. Variation is put down to the source that it came from. The unit and the zero point change an
   answer only through the rounding of long readings.
6. An inspector who struggles with a part is pointed out, and colleagues who agree aren't blamed.
7. The picture never replaces the readings.
8. Float error in calculated readings, when far below the study's range, never gets a coarse gauge
   praised or anyone named.
9. Nobody is blamed for ordinary scatter just because a colleague is unvarying.
10. Nobody is said to read a part higher or lower when all the inspectors' averages on it are equal.

## Other rules
- Shares are of the variance, by two-way random-effects ANOVA. A negative estimate counts as zero.
  The interaction is never pooled into repetition, so figures can differ from tools that pool it.
- Shares are rounded to tenths, and the largest remainders get the tenths that are left over.
- Measuring is acceptable up to 1% of the variance and marginal up to 9%, judged before rounding.
- A gauge is too coarse if the repeats are identical in more than half of the combinations.
- A reading's exponent beyond ±324 is refused.
- A blank reading wasn't taken. Any other reading that isn't a number stops the run.
- With semicolons, a sheet is refused if only some readings have a point, and either all of its points
  or all of its commas could mark thousands, as in 998 and 1.002. Otherwise both are decimal marks.
- Each combination should have the commonest number of readings among those that have any (the
  larger in a tie, and at least two). One with too many also makes the study incomplete, since no
  reading is ever dropped.
- Names are trimmed, their case matters, and they're shown in order of first appearance.
- An inspector struggles with a part if their repeats on it scatter far more than their colleagues'
  repeats do, or their average is far from the colleagues' once usual biases are taken out.
- "Far" is more than one step of the gauge, and beyond chance at about 1% per study for each of the
  two kinds. The step is the largest number that divides all differences between readings.
- The widest combinations don't count towards the colleagues' scatter if they're beyond chance as a
  group, of at most ten and at most half of those that count as noise. More than that can hide one
  another.
- An inspector is judged against their own other parts also when some colleagues are unvarying and
  all of the rest scatter on every part.
- An unvarying inspector's average counts as a single reading, so it has to be further off to be far.
  So does everyone's on a part where at least half of those compared are unvarying.
- When the inspectors on a part split evenly, as two who disagree do, all are named, and either side
  may be right. If most of them stray the same way, it's the rest who are named.
- A combination whose repeats scatter isn't compared with the others, and doesn't count towards a
  usual bias. With three inspectors or more, one who scatters isn't compared on any part unless
  they and the steadiest inspector are both steady on at least three parts.
- An inspector's usual bias is their median difference from one colleague: whichever of the first
  three by name leaves the least disagreement.
- A steady bias doesn't change who is named, where or by how much, as long as the gauge's step comes
  out the same. It can change whether they're said to be closer than usual.
- Whether someone is closer than usual is judged before the amount is rounded for printing.
