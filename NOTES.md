# Notes

## Rules that must always hold
1. Every reading appears once, under its own part and inspector.
2. The printed shares total one hundred, and none is negative.
3. An incomplete study is reported with all of its missing combinations, and never gets a verdict.
4. A gauge too coarse to show any variation is never praised.
5. Variation is put down to the source that it came from. The unit and the zero point change an
   answer only through the rounding of long readings.
6. An inspector who struggles with a part is pointed out, and colleagues who agree aren't blamed.
7. The picture never replaces the readings.
8. Float error in calculated readings, when far below the study's range, never gets a coarse gauge
   praised or anyone named. The cases under "Limits" in README.md are the accepted exceptions.
9. Nobody is blamed for ordinary scatter just because a colleague is unvarying.
10. Nobody is said to read a part higher or lower when all the inspectors' averages on it are equal.
11. No part is called good if any of its readings is outside the limits, or too low or too high
    unless all are beyond that limit. A long reading counts as it's rounded. No guard band overrules
    this.
12. A coarse gauge or an incomplete study never gets a part called.
13. Changing the unit or zero point of readings and limits alike changes no call or verdict, unless a
    long reading is rounded. Any guard band has to change its unit with them.
14. A valid guard band changes no verdict, share, margin, struggle or exit code.
15. No row with a cell for each heading is silently lost inside another row's cell.
16. Scatter never gives anyone a usual bias. The cases under "Limits" in README.md are the exceptions.
17. A blank row for a combination that has readings never changes whether the study is complete.

## Other rules
- Shares are of the variance, by two-way random-effects ANOVA. A negative estimate counts as zero.
  The interaction is never pooled into repetition, so figures can differ from tools that pool it.
- Shares are rounded to tenths, and the largest remainders get the tenths that are left over.
- The margin is three standard deviations of measuring, which is every source but parts.
- With both limits, measuring is acceptable if twice the margin is up to 10% of the tolerance (upper
  minus lower), and marginal up to 30%. Otherwise it's acceptable up to 1% of the variance and marginal
  up to 9%. Both are judged before rounding, and so is a coarse gauge's "already unacceptable".
- The share of the tolerance is rounded up to a tenth. A coarse gauge gets none, and no margin.
- A gauge is too coarse if the repeats are identical in more than half of the combinations.
- A reading's exponent beyond ±324 is refused.
- A blank reading wasn't taken. Any other reading that isn't a number stops the run.
- With semicolons, a sheet is refused if only some readings have a point, and either all of its points
  or all of its commas could mark thousands, as in 998 and 1.002. Otherwise both are decimal marks.
- Each combination should have as many readings as the commonest number of rows, blank ones included,
  among those that have any reading (the larger in a tie). That's never more than the most readings
  that any has, except that it's at least two. One with too many also makes the study incomplete,
  since no reading is ever dropped.
- Names are trimmed, their case matters, and they're shown in order of first appearance.
- An inspector struggles with a part if their repeats on it scatter far more than their colleagues'
  repeats do, or their average is far from the colleagues' once usual biases are taken out.
- "Far" is more than one step of the gauge, and beyond chance at about 1% per study for each of the
  two kinds. The step is the largest number that divides all differences between readings.
- The widest combinations don't count towards the colleagues' scatter if they're beyond chance as a
  group, of at most ten and at most half of those that count as noise. More than that can hide one
  another.
- An inspector is judged against their own other parts also when some colleagues are unvarying and
  all of the rest scatter on every part.
- An unvarying inspector's average counts as a single reading, so it has to be further off to be far.
  So does everyone's on a part where at least half of those compared are unvarying, or where a middle
  average is an unvarying inspector's alone.
- When the inspectors on a part split evenly, as two who disagree do, all are named, and either side
  may be right. If most of them stray the same way, it's the rest who are named.
- A combination whose repeats scatter never counts towards a usual bias. It's compared only if, with
  usual biases taken out, its readings are all above or all below every colleague's on that part by more
  than twice its own range. It can then get two sentences, scatter first, and its flag has both numbers.
  If two inspectors are both steady on just one part, it has to be that clear with the biases left in too.
- One who scatters has a usual bias only if they and the steadiest inspector are both steady on three
  parts, or on one if there are two inspectors. Without one, they aren't compared on any part, and a
  colleague who scatters needn't be clear of their readings.
- An inspector's usual bias is their median difference from one colleague, on the parts where both
  are steady. Of the first three by name who can be compared, it's whichever leaves the least
  disagreement. Two who have too few such parts are each measured against the steadiest inspector.
- If scatter leaves a pair's two middle differences far apart, the tie goes to the side where the pair
  agree, which is the one that isn't far from zero. Otherwise the parts where nobody scatters decide, if there are three or more.
- A steady bias doesn't change who is named, where or by how much, as long as the gauge's step comes
  out the same, except where scatter leaves the bias in doubt and agreement settles it. It can change
  whether they're said to be closer than usual.
- Whether someone is closer than usual is judged before the amount is rounded for printing.
- A limit is a number like a reading, with a point for any decimals whatever the sheet uses. It's
  never rounded, and is shown as written, less any spaces around it. A value on a limit is within it.
- A limit that isn't a number, or a lower that isn't below the upper, is a bad option, which is named.
- Limits change no source's share, struggle or exit code, and nothing in an incomplete study's report.
- A part is good if its average is at least the margin inside each limit, and all its readings are
  within them. It's too low or too high if its average is at least the margin beyond that limit, and
  all its readings are beyond it. Any other part is in doubt.
- A guard band takes the margin's place in the calls, whether it's smaller or larger. It's read and
  shown like a limit, and is zero or more (-0 is zero).
- If the verdict is unacceptable and the guard band is smaller than the unrounded margin, the headline
  says that the band doesn't cover the error, in place of "trust only the clear calls".
- A guard band that isn't a number, is negative or comes without a limit is a bad option, whatever the
  study. A valid one changes nothing in the report or picture of a coarse gauge or an incomplete study.
- The margin is shown to three significant digits (0.09996 as 0.100), or whole if it has more before
  the point. Averages get as many decimals, with or without a guard band. Halves round away from zero,
  after the calls are made.
- Each limit is a labeled line across every row of the chart. If parts are called, the margin is
  shaded on both sides, as far as the plot's edge, and each call is under its part's name. A guard
  band is shaded in place of the margin, with its own key, and one of zero gets neither.
- The scale stretches to a limit that's no further from the readings than their range. One further
  off is only noted at that edge, with no shading, even if its guard band reaches the plot. If all
  readings are equal, that's any limit but their own value.
