# Where the variation comes from

Checks whether measurements can be trusted, before anyone rejects parts on the strength of them.
Several inspectors measure the same parts several times (a crossed gauge R&R study), and this
command divides the variation among parts, inspectors, their interaction and plain repetition.

    stet build
    tmp/main samples/shafts.csv --svg tmp/shafts.svg

prints

    Where the variation comes from: 10 parts, 3 inspectors, 90 readings

    Marginal: don't rely on the measuring for close calls.
    Measuring accounts for 6.9% of the variance (gauge R&R is 26.3% of the standard
    deviation). Up to 1% of the variance is acceptable, and up to 9% is marginal.

    Source        Share  Std dev
    Parts         93.1%  0.03610  real differences between parts
    Inspectors     1.8%  0.00509  some read higher than others
    Interaction    2.9%  0.00636  disagreement on particular parts
    Repetition     2.2%  0.00554  noise in the gauge
    Total        100.0%  0.03742

    Ben reads part 4 higher than the others, by 0.0375 beyond any usual bias.
    Chloe's repeats on part 8 scatter widely, over a range of 0.047.

The SVG has a dot for every reading, nested by part and inspector over a tiered axis, with each
part's averages linked. It flags struggles and missing readings, and has a bar for each share. In a
browser, point at a dot to see its line in the file. Also try samples/coarse.csv and
samples/incomplete.csv.

## Judging against the drawing
`--lower` and `--upper` give the drawing's limits, either or both. Write them with a point for any
decimals. With both, the gauge is judged against the tolerance, and not against the parts' spread.

    tmp/main samples/shafts.csv --lower 24.95 --upper 25.05 --svg tmp/shafts.svg

says that gauge R&R takes 59.1% of the tolerance, which is unacceptable. With any limit, the report
ends with a call on every part, which is "good", "too low", "too high" or "in doubt":

    Limits: 24.95 to 25.05. A reading can be off by 0.0295.

    Part  Average  Call
    1     25.0131  good
    2     24.9687  in doubt

The 0.0295 is the margin. A part is in doubt if its average is closer than that to a limit, or its
readings fall on both sides of one. A coarse gauge or an incomplete study gets no calls. The chart
shows the limits, the margin around them and the calls. NOTES.md has the exact rules.

### A contract's guard band
If a contract says how close to a limit is too close, give that distance as `--guard`, with at least
one limit. It's a number of zero or more, in the readings' unit, and is written like a limit.

    tmp/main samples/shafts.csv --lower 24.95 --upper 25.05 --guard 0.005

The calls then go by it in place of the margin, whether it's smaller or larger, and the chart shades it:

    Limits: 24.95 to 25.05. A reading can be off by 0.0295. The calls use a guard
    band of 0.005.

    Part  Average  Call
    1     25.0131  good
    2     24.9687  good

A part with readings on both sides of a limit is still in doubt, even with `--guard 0`. The verdict
and the margin stay as they were. But if the verdict is unacceptable and the guard band is smaller than
the margin, as it is here, even the clear calls could be wrong, and the headline is

    Unacceptable: fix the measuring. The guard band doesn't cover its error.

## Unvarying inspectors
An inspector is unvarying if their repeats are identical on every part, while the repeats vary in
more than half of the other inspectors' combinations. The report and the picture say so first:

    Ann's repeats are identical on every part, so repetition may be understated.

Their repeats don't count as noise when anyone's scatter or averages are judged. If that leaves an
inspector no colleague, their scatter on a part is judged against their own other parts. The shares
and the verdict still use every reading.

## Closer than usual
An average is judged once each inspector's usual bias is taken out, and strays on most parts look
just like a bias. So the parts that stand out may be those where people agree. Take the inspector's
average on the part, minus the median of the averages of the colleagues compared there, with no bias
taken out. If its size is less than half of the amount that would be reported, the sentence is

    Ben usually reads higher than the others, but is closer on part 4.

Then look at the other parts too. In an even split, "a colleague" replaces "the others".

## Input
A UTF-8 CSV file, or standard input, with a row for each reading, in any order. The first row names
the columns `part`, `inspector` (or `operator` or `appraiser`) and `reading` (or `value` or
`measurement`). Other columns are ignored. Commas, tabs, bars and semicolons all work as separators,
and with semicolons so does a decimal comma. Leave out thousands marks.

Calculated readings can go in as they are: 10.299999999999999, from gross minus tare, counts as 10.3.
A reading with more than 12 significant digits, not counting trailing zeros, is rounded half away
from zero, at the place of the tenth significant digit of the study's range (its largest reading
minus its smallest, as written). So a range of 4.2 means nine decimals, and a frequency counter's
10000000.0000123 keeps its digits. Shorter readings count exactly as written, and so do all if the
range is zero. The rounded values count everywhere, but pointing at a dot shows what was written.

A complete study has at least two parts and two inspectors, and the same number of readings, at
least two, for each combination. Unless you give both limits, choose parts that span normal
production, since the gauge is judged against their spread. NOTES.md has the rules for the verdict and
for who struggles.

A row with a blank reading is one that's planned. If most combinations have rows for a round that
someone has begun, its blanks are listed as missing. A round that's blank for everyone is ignored.

`--svg` replaces an earlier picture, and refuses to replace any other file that has something in it.

The exit code is 0 for any verdict, 1 for an incomplete study, 2 for bad input or options, and 3 if
the output couldn't be written.

## Limits
- A cell can't hold both a line break and as many separators as divide the headings, or more. A lone
  `"`, typed as a ditto mark, joins rows into just such a cell, so the sheet is refused, with the line
  where that row starts. If it really is a note, put it on one line or take out some separators.
  A heading that runs from one lone `"` to another on a later line is refused whatever it holds. A row
  with a ditto mark needs all of its cells: if it's short, it can still take in the next row unnoticed,
  since that looks just like a note of two lines.
- If every reading is the same, there are no shares, since there's no variation to divide. The gauge
  is called too coarse.
- An incomplete study gets no shares either, since the formulas assume equal numbers of readings. It
  gets its list of missing combinations, and its chart with the gaps marked.
- Scatter that's too widespread to name anyone counts only as repetition. With 12 equally wild
  combinations of 30, the report says that no inspector stands out.
- A combination whose repeats scatter is compared with the colleagues only if it's clear of them. With
  usual biases taken out, its readings have to be all above, or all below, every colleague's reading on
  that part by more than twice its own range. A smaller disagreement there goes unmentioned. If two
  inspectors are both steady on just one part, it has to be that clear with the biases left in too.
- Someone with too few steady parts for a usual bias isn't compared on any part, however far off they
  are. It takes three on which the steadiest inspector is steady too, or one if there are two inspectors.
- There's no option for the decimal mark. Beside 998, the reading 1.002 counts as about one unless
  the separator is a semicolon, and if it is, 1,002 does.
- The picture needs a file of its own. With `--svg /dev/stdout`, the report follows it and spoils it.
- The margin only covers the error that the study shows. If the gauge reads everything too high, so
  that it needs calibrating, the calls can be wrong.
- A guard band below the margin calls parts that the measuring can't be sure of, whatever the verdict.
  The headline only warns of that if it's unacceptable.
- Long readings are rounded and limits aren't, so 10.299999999999999 is within a lower limit of 10.3.
  Give the limits as the drawing has them, with no float error of their own.

Rounding can't tell all float error from real digits. In these cases a coarse gauge can still be
praised and have its parts called, or someone be named, so round the readings to the gauge's digits
yourself:
- The error is written with 12 digits or fewer, as in 1.42109E-14 or a 32-bit float's 10.299999.
- The error reaches about the tenth digit of the range, as when the tare dwarfs the range, or when
  the readings differ by nothing but error.
- The gauge's own digits go beyond the tenth digit of the range. Long readings then lose digits that
  short ones keep.

Nor does rounding restore the gauge's step after a conversion that doesn't come out even, such as
millimeters to inches, so a flicker of one step may be named. Use the gauge's own unit.

The readings can't show why an inspector is unvarying: they may copy, round or just be that steady.
- Their zeros lower the share of repetition, so the verdict may be too kind and the margin too small.
- Someone who copies on only some parts isn't unvarying. Nor is anyone if the colleagues' repeats
  vary in half of their combinations or fewer, as when two of three copy. Those identical repeats
  count as noise, so whoever measures may be named for scatter.
- An inspector with no colleague who varies isn't named for scattering equally on every part.

Nor can the readings tell a usual bias from strays on most parts. If two inspectors disagree on half
of the parts or more, the wrong parts may be named, or a colleague. "Closer" only changes the words.
A part where either of them scatters doesn't count, so it then takes fewer strays. But if that leaves
exactly half, and they agree on the other half, they're taken to have no usual bias.

## What's proved, and what's tested
The proofs cover the calculation in the middle, whenever it finishes. These steps around it are only
tested, for every rule:
- Reading the CSV, the limits and the guard band.
- Choosing which readings to round, and at which digit. The proofs see the rounded values, so a reading
  of 5.0000000000001 can count as within an upper limit of 5.
- The formulas for the four variances and for each part's average. The variances are checked against
  the hand method and a textbook example. The shares, the verdict and the calls rest on these figures.
- Everything that's printed or drawn, and the exit code, apart from the choice of headline in rule 14.

The rules are numbered as in NOTES.md, which has their full wording.

| Rule | Proved | Only tested |
|-|-|-|
| 1. Every reading appears once | Each reading is filed once, under its own part and inspector. No part or inspector is listed twice. | That each reading gets one dot, at its value and above its names. |
| 2. The shares total 100 | There are four shares, none is negative, and they total exactly 100. A complete study only has none if its total variance is zero. | That each is within a tenth of its source's exact share, and has a bar of that length. |
| 3. An incomplete study gets no verdict | A study gets a verdict if it's complete, and never otherwise. The gaps are exactly the combinations that don't have the expected number of readings, each listed once. That number is the commonest number of rows, blank ones included, but no more than the most readings that any combination has, and at least two. | The printed list, and the chart's marks. |
| 4. A coarse gauge isn't praised | The verdict is "too coarse" exactly when the repeats are identical in over half of the combinations. Any other verdict follows the thresholds exactly: 10% and 30% of the tolerance with both limits, and otherwise 1% and 9% of the variance. | That equal numbers count as identical however they're written (1.0 and 1.00). |
| 5. Variation goes to its source | Only that no variance is negative, and that adding, subtracting, multiplying, dividing and comparing sizes are exact. | The rule itself. That the unit, the zero point and the order of the rows change no share or verdict, if no reading is rounded. |
| 6. Whoever struggles is named | Nothing. | That faults are found when planted in studies of 2 to 10 parts and 2 to 5 inspectors and repeats. That a combination that scatters is compared just when it's clear of the colleagues. That the unit, the zero point, the order of the rows and a steady bias don't change who is named, where or by how much, unless scatter leaves the bias in doubt. |
| 7. The picture never replaces the readings | Nothing. | That the readings are kept, whether they're named, redirected or piped. |
| 8. Float error doesn't mislead | Only that rounding drops no reading and changes nothing but its value, and that a number rounds to the nearest whole one, with halves away from zero. | The rule itself: net weights worked out in floats get the report and the picture that tidy ones get. |
| 9. Nobody is blamed because a colleague is unvarying | Only that the inspectors found to be unvarying are exactly those who meet the definition above. | The rule itself: their colleagues get no more false alarms, and real struggles are still found. |
| 10. Equal averages aren't said to differ | Nothing. | That each sentence about an average fits the plain difference from the colleagues on that part. |
| 11. No call goes against a reading | Whatever the guard band, a good part has no reading outside the limits, and one that's too low or too high has all of them beyond that limit. Each part gets exactly the call that NOTES.md defines, by the margin or the guard band. | That each call is shown by the right part, and the chart's lines, shading and scale. |
| 12. A coarse or incomplete study gets no calls | Every part is called if the study is complete, there's a limit and the gauge isn't too coarse. Otherwise none is. | That none is shown otherwise. |
| 13. The unit changes no call | Nothing. | That moving readings and limits to another unit and zero point changes no call or verdict, with or without a guard band in that unit. |
| 14. A guard band changes no verdict | With the same study and limits, any guard band or none gives the same verdict, variances, shares, margin and struggles. The headline that's chosen is never "trust only the clear calls" if the band is below the margin. | That the headline is otherwise the right one. That the band doesn't change the exit code, or anything that's shown for a coarse gauge or an incomplete study. |
| 15. No row is lost inside a cell | Nothing. | That if every row has all of its cells, then with ditto marks in any of them, the headings included, every row is read or the sheet is refused. |
| 16. Scatter gives nobody a usual bias | Nothing. | That with scatter and strays crowded into 3,000 small studies, only real differences are reported, at their real size. |
| 17. A blank row doesn't change whether a study is complete | Given its parts and inspectors, whether a study is complete depends only on how many readings each combination has. | That a blank row is read as a blank, and changes nothing else. |

Rules 6, 8, 15 and 16 can fail as "Limits" says. And someone with no usual bias can be called "closer" on
a part where they stray, if a colleague also scatters or strays there. REVIEWS.md has examples.

Numbers are kept as fractions, and reduced by a library's greatest common divisor, which isn't proved.
That it divides exactly is checked on every call. That it's the greatest, which is what makes equal
numbers identical, is only tested.

Most of the tests use generated studies, and read the report and the SVG back as a person would.
False alarms are counted in 2,000 simulated fair studies of each of seven shapes, with normal noise,
and neither kind may occur in more than 1.75% of them. The same holds in seven shapes where some
inspectors copy.

A million readings take 5 to 10 seconds and about 1 GB with `--svg`, or twice that if they're of 250,000
parts. Memory also grows with parts times inspectors, since every combination is drawn or listed even
if it's empty.
