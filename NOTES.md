# Notes

## Rules that must always hold
1. Every reading appears once, under its own part and inspector. No row with a cell for each heading is
   silently lost inside another row's cell.
2. The printed shares total one hundred, and none is negative.
3. An incomplete study is reported with all of its missing combinations, and never gets a verdict or a
   call. A blank row for a combination that has readings never changes whether the study is complete.
4. A gauge too coarse to show any variation is never praised, and never gets a part called.
5. Variation is put down to the source that it came from.
6. Changing the unit or the zero point of readings and limits alike changes an answer only through the
   rounding of long readings. Any guard band has to change its unit with them.
7. An inspector who struggles with a part is pointed out, and colleagues who agree aren't blamed.
   Nobody is blamed for ordinary scatter just because a colleague is unvarying. Scatter never gives
   anyone a usual bias, except as "Limits" in README.md says.
8. Nobody is said to read a part higher or lower when all the inspectors' averages on it are equal.
9. Float error in calculated readings, when far below the study's range, never gets a coarse gauge
   praised or anyone named, except as "Limits" in README.md says.
10. No part is called good if any of its readings is outside the limits, or too low or too high unless
    all are beyond that limit. A long reading counts as it's rounded. No guard band overrules this.
11. A valid guard band changes no verdict, share, margin, struggle or exit code.
12. The picture never replaces the readings.

## Other rules
### The sheet
- Names are trimmed, their case matters, and they're shown in order of first appearance.
- A reading that's neither blank nor a number stops the run, and so does an exponent beyond ±324.
- With semicolons, a sheet is refused if only some readings have a point, and either all of its points
  or all of its commas could mark thousands, as in 998 and 1.002. Otherwise both are decimal marks.
- A long reading is rounded half away from zero, at the place of the tenth significant digit of the
  study's range (its largest reading minus its smallest, as written). Trailing zeros don't make it long,
  and nothing is rounded if the range is zero. The rounded value counts everywhere, but pointing at its
  dot shows what was written.
- Each combination should have as many readings as the commonest number of rows, blank ones included,
  among those that have any reading (the larger in a tie). That's never more than the most readings
  that any has, except that it's at least two. One with too many also makes the study incomplete.

### The shares and the verdict
- Shares are of the variance, by two-way random-effects ANOVA. A negative estimate counts as zero.
  The interaction is never pooled into repetition, so figures can differ from tools that pool it.
- Shares are rounded to tenths, and the largest remainders get the tenths that are left over.
- The margin is three standard deviations of measuring, which is every source but parts. The share of
  the tolerance is twice the margin over the upper limit minus the lower, and is shown rounded up to a
  tenth. A coarse gauge's report shows neither.
- The verdict, a coarse gauge's "already unacceptable", the calls, whether a guard band is below the
  margin and whether someone is closer than usual are all judged before any rounding for printing.

### Who struggles
- "Far" is more than one step of the gauge, and beyond chance at about 1% per study for each of the
  two kinds of struggle. The step is the largest number that divides all differences between readings.
- The widest combinations don't count towards the colleagues' scatter if they're beyond chance as a
  group, of at most ten and at most half of those that count as noise.
- If someone is unvarying, and an inspector has no colleague left who varies and is steady on any part,
  that inspector's scatter on a part is judged against their own other parts.
- An unvarying inspector's average counts as a single reading, so it has to be further off to be far.
  So does everyone's on a part where at least half of those compared are unvarying, or where a middle
  average is an unvarying inspector's alone.
- An inspector's usual bias is their median difference from one colleague, on the parts where both are
  steady.
  - To have one, they and the steadiest inspector have to be both steady on three parts (on both, in a
    study of two parts), or on one if there are two inspectors. Anyone else is left out of every
    comparison.
  - The colleague is whichever leaves the least disagreement, of the first three by name who have a
    bias. Two who share too few steady parts are each measured against the steadiest inspector.
  - If scatter leaves a pair's two middle differences far apart, the tie goes to the side where the pair
    agree, which is the one that isn't far from zero. Failing that, the parts where nobody scatters
    decide, if there are three or more.
- A combination that scatters is compared only if, with usual biases taken out, its readings are all
  above or all below every colleague's on that part by more than twice its own range. If there are two
  inspectors, who are both steady on just one part, it has to be that clear with the biases left in too.
  It can then get two sentences, scatter first, and its flag has both numbers.
- Apart from such a tie or such a single part, the size of a usual bias doesn't change who is named,
  where or by how much, as long as the gauge's step comes out the same.
- When the inspectors on a part split evenly, as two who disagree do, all are named, and either side
  may be right. If most of them stray the same way, it's the rest who are named.
- A stray is worded as "closer" if its plain difference is less than half the size of the amount that
  would be reported. That difference is the inspector's average on the part, minus the median of the
  averages of the colleagues compared there, with no bias taken out.

### Limits, guard bands and calls
- A limit or a guard band is a number like a reading. It's never rounded, and is shown as written, less
  any spaces around it. It's a bad option, which is named whatever the study, if it isn't a number, if
  the lower limit isn't below the upper, or if the guard band is negative (-0 is zero) or has no limit.
- A part is good if its average is at least the guard band, or else the margin, inside each limit, and
  all its readings are within them. It's too low or too high if its average is at least that far beyond
  that limit, and all its readings are beyond it. Any other part is in doubt. A value on a limit is
  within it.
- The margin is shown to three significant digits (0.09996 as 0.100), or whole if it has more before
  the point. Averages get as many decimals, and halves round away from zero.
- Each limit is a labeled line across every row of the chart. If parts are called, each call is under
  its part's name, and the guard band, or else the margin, is shaded on both sides of the line as far as
  the plot's edge. A key says which it is. A guard band of zero gets no shading and no key.
- The scale stretches to a limit that's no further from the readings than their range. One further
  off is only noted at that edge, with no shading, even if its guard band reaches the plot. If all
  readings are equal, that's any limit but their own value.
