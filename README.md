# Where the variation comes from

This command checks whether measurements can be trusted, before anyone rejects parts on the strength
of them. Several inspectors measure the same parts several times, which is called a crossed gauge R&R
study. The command says how much of the variation is real differences between the parts, and how much
comes from the measuring. It also points out any inspector who struggles with a part, and draws every
reading in a chart.

## Judging a gauge
Write the readings in a CSV sheet, with a row for each. These are the first rows of samples/shafts.csv,
which has 90 readings:

    part,inspector,trial,reading
    1,Ana,1,25.012
    1,Ana,2,25.014
    1,Ana,3,25.010
    1,Ben,1,25.017
    1,Ben,2,25.019

Build the command, and give it the sheet:

    stet build
    tmp/main samples/shafts.csv --svg tmp/shafts.svg

It prints this report:

    Where the variation comes from: 10 parts, 3 inspectors, 90 readings

    Marginal: don't rely on the measuring for close calls.
    Measuring accounts for 6.9% of the variance (gauge R&R is 26.3% of the standard
    deviation). Up to 1% of the variance is acceptable, and up to 9% is marginal.

    Source        Share  Std dev
    Parts         93.1%  0.03610  real differences between parts
    Inspectors     1.8%  0.00509  some read higher than others
    Interaction    2.9%  0.00636  disagreement on particular parts
    Repetition     2.2%  0.00554  noise in the gauge
    Total        100.0%  0.03742

    Ben reads part 4 higher than the others, by 0.0375 beyond any usual bias.
    Chloe's repeats on part 8 scatter widely, over a range of 0.047.

The verdict comes first. Then come the shares of the four sources, and the inspectors who struggle.

`--svg` saves the picture. It has a dot for every reading, nested by part and inspector over a tiered
axis, with each part's averages linked. It flags struggles and missing readings, and has a bar for each
share. In a browser, point at a dot to see its line in the sheet.

Also try samples/coarse.csv, whose gauge is too coarse to show its own noise, and
samples/incomplete.csv, which lacks some readings. The exit code is 0 for any verdict, 1 for an
incomplete study, 2 for bad input or options, and 3 if the output couldn't be written.

## Writing the sheet
The sheet is a UTF-8 file, or comes on standard input, and its rows can be in any order. The first row
names the columns `part`, `inspector` (or `operator` or `appraiser`) and `reading` (or `value` or
`measurement`). Other columns are ignored. Commas, tabs, bars and semicolons all work as separators,
and with semicolons so does a decimal comma. Leave out thousands marks.

A complete study has at least two parts and two inspectors. Each combination of a part and an inspector
has the same number of readings, which is at least two. Unless you give both of the drawing's limits,
choose parts that span normal production, since the gauge is judged against their spread.

A row with a blank reading is one that's planned, but wasn't taken. If most combinations have rows for
a round that someone has begun, its blanks are listed as missing. A round that's blank for everyone is
ignored.

Calculated readings can go in as they are, so 10.299999999999999, from gross minus tare, counts as 10.3.
Only a long reading is rounded, which is one with more than 12 significant digits. NOTES.md says where.

## Judging parts against the drawing
`--lower` and `--upper` give the drawing's limits, and you can give either or both. Write them with a
point for any decimals, whatever the sheet uses. With both, the gauge is judged against the tolerance
between them, and not against the parts' spread. Taking up to 10% of it is acceptable, and up to 30%
is marginal.

    tmp/main samples/shafts.csv --lower 24.95 --upper 25.05 --svg tmp/shafts.svg

This report says that gauge R&R takes 59.1% of the tolerance, which is unacceptable. With any limit,
the report ends with a call on every part, which is "good", "too low", "too high" or "in doubt". Here
is that ending, cut after the second of the ten parts:

    Limits: 24.95 to 25.05. A reading can be off by 0.0295.

    Part  Average  Call
    1     25.0131  good
    2     24.9687  in doubt

The 0.0295 is the margin. A part is in doubt if its average is closer than that to a limit, or its
readings fall on both sides of one. A coarse gauge or an incomplete study gets no calls. The chart
shows the limits, the margin around them and the calls.

### Using a contract's guard band
If a contract says how close to a limit is too close, give that distance as `--guard`, with at least
one limit. It's a number of zero or more, in the readings' unit, and is written like a limit.

    tmp/main samples/shafts.csv --lower 24.95 --upper 25.05 --guard 0.005

The calls then go by it in place of the margin, whether it's smaller or larger, and the chart shades
it. Here is the report's ending, cut in the same place:

    Limits: 24.95 to 25.05. A reading can be off by 0.0295. The calls use a guard
    band of 0.005.

    Part  Average  Call
    1     25.0131  good
    2     24.9687  good

A part with readings on both sides of a limit is still in doubt, even with `--guard 0`. If the verdict
is unacceptable and the guard band is smaller than the margin, as it is here, even the clear calls
could be wrong. The headline then says "The guard band doesn't cover its error", in place of "trust
only the clear calls".

## Reading what it says about inspectors
An inspector can struggle with a part in two ways. Their repeats *scatter* if they're far more spread
out than the colleagues' repeats, and otherwise they're *steady*. Their average *strays* if it's far
from the colleagues', once each inspector's *usual bias* is taken out. That bias is how much higher or
lower they read on most parts. Two other sentences need a word of explanation.

**"Ann's repeats are identical on every part, so repetition may be understated."** Ann is *unvarying*.
That's said if the repeats vary in more than half of the other inspectors' combinations, and it comes
before any struggle. Her repeats don't count as noise when anyone's scatter or averages are judged, but
the shares and the verdict still use every reading.

**"Ben usually reads higher than the others, but is closer on part 4."** Strays on most parts look just
like a usual bias, so the parts that stand out may be those where people agree. When you see this, look
at Ben's other parts too. If the inspectors are evenly split, "a colleague" replaces "the others".

## Limits
### When you write the sheet
- A cell can't hold both a line break and as many separators as divide the headings, or more. A lone
  `"`, typed as a ditto mark, joins rows into just such a cell, so the sheet is refused, with the line
  where that row starts. If it really is a note, put it on one line or take out some separators. A
  heading that runs from one lone `"` to another on a later line is refused whatever it holds.
- A row with a ditto mark needs all of its cells. If it's short, it can take in the next row unnoticed,
  since that looks just like a note of two lines.
- Rows that are given twice count as more repeats.
- There's no option for the decimal mark. Beside 998, the reading 1.002 counts as about one unless the
  separator is a semicolon, and if it is, 1,002 does.
- With semicolons, if every reading has a point that marks thousands, the unit is wrong, and so are
  the calls.

### When you use calculated or converted readings
- Rounding can't tell all float error from real digits. In these cases a coarse gauge can still be
  praised and have its parts called, or someone be named, so round to the gauge's digits yourself:
  - The error is written with 12 digits or fewer, as in 1.42109E-14 or a 32-bit float's 10.299999.
  - The error reaches about the tenth digit of the study's range, as when the tare dwarfs the range,
    or when the readings differ by nothing but error.
  - The gauge's own digits go beyond the tenth digit of the range. Long readings then lose digits that
    short ones keep.
- One dropout among long readings, such as a 0, can make a fine gauge coarse, since it widens the range.
- Rounding doesn't restore the gauge's step after a conversion that doesn't come out even, such as
  millimeters to inches, so a flicker of one step may be named. Use the gauge's own unit.

### When you read the verdict and the shares
- If every reading is the same, there's no variation to divide. There are no shares, and the gauge is
  called too coarse.
- An incomplete study gets no shares either, since the formulas assume equal numbers of readings. It
  gets its list of missing combinations, and its chart with the gaps marked.
- An unvarying inspector may copy, round or just be that steady, and the readings can't show which.
  Their zeros lower the share of repetition, so the verdict may be too kind and the margin too small.

### When you read who struggles
- The readings can't tell a usual bias from strays on most parts. If two inspectors disagree on half of
  the parts or more, the wrong parts may be named, or a colleague. A part where either of them scatters
  doesn't count, so it then takes fewer strays. If that leaves a tie, the parts where they agree are
  taken to be right, even if one of them really has a bias.
- With three or four parts, a slip each can get the wrong person named, and renaming an inspector can
  change who.
- "Usually reads higher" can be said of someone who doesn't, on a part where they stray and a colleague
  also scatters or strays. The same goes for "lower".
- Scatter that's too widespread to name anyone counts only as repetition. With 12 equally wild
  combinations of 30, the report says that no inspector stands out.
- A combination that scatters is only said to stray if it's well clear of the colleagues' readings. A
  smaller disagreement there goes unmentioned.
- Someone with too few steady parts for a usual bias is never said to stray, however far off they are.
- Someone who copies their first reading on only some parts isn't unvarying. Nor is anyone if the
  colleagues' repeats vary in half of their combinations or fewer, as when two of three copy. Those
  identical repeats count as noise, so whoever measures may be named for scatter.
- An inspector with no colleague who varies isn't named for scattering equally on every part.

### When you call parts
- The margin only covers the error that the study shows. If the gauge reads everything too high, so
  that it needs calibrating, the calls can be wrong.
- A guard band below the margin calls parts that the measuring can't be sure of, whatever the verdict.
  The headline only warns of that if it's unacceptable.
- Long readings are rounded and limits aren't, so 10.299999999999999 is within a lower limit of 10.3.
  Give the limits as the drawing has them, with no float error of their own.

### When you save the picture
- `--svg` replaces any SVG, whoever drew it. It refuses to replace any other file that has something
  in it.
- The picture needs a file of its own. With `--svg /dev/stdout`, the report follows it and spoils it.

### When the study is large
- A million readings take 5 to 10 seconds and about 1 GB with `--svg`, or twice that if they're of
  250,000 parts. Memory also grows with parts times inspectors, since every combination is drawn or
  listed even if it's empty.

## What's proved, and what's only tested
The rule numbers are those of NOTES.md, which has their full wording.

### What's proved
The compiler proves these things about the calculation, for every study on which it finishes.

- Each reading that was read is filed once, under its own part and inspector, and no part or inspector
  is listed twice (rule 1).
- There are four shares, none is negative, and they total exactly 100. A complete study only has no
  shares if its total variance is zero (rule 2).
- A study gets a verdict if it's complete, and never otherwise. Given its parts and inspectors, that
  depends only on how many readings each combination has. An incomplete study's gaps are exactly the
  combinations that don't have the number of readings that NOTES.md expects, each listed once (rule 3).
- The verdict is "too coarse" exactly when the repeats are identical in over half of the combinations
  (rule 4). Any other verdict follows the thresholds exactly. They're 10% and 30% of the tolerance if
  there are both limits, and otherwise 1% and 9% of the variance.
- Every part is called if the study is complete, there's a limit and the gauge isn't too coarse.
  Otherwise none is (rules 3 and 4).
- Whatever the guard band, a good part has no reading outside the limits, and one that's too low or too
  high has all of them beyond that limit (rule 10). Given its average, each part gets exactly the call
  that NOTES.md defines.
- With the same study and limits, any guard band or none gives the same verdict, variances, shares,
  margin and struggles (rule 11). The headline that's chosen never says "trust only the clear calls" if
  the band is below the margin.
- The inspectors who are found to be unvarying are exactly those who meet the definition above.
- No variance is negative. Adding, subtracting, multiplying, dividing and comparing sizes are exact.
- Rounding off float error drops no reading, and changes nothing but its value. Rounding a number to a
  whole one gives the nearest, with halves away from zero.

Numbers are kept as fractions, and reduced by a library's greatest common divisor, which isn't proved.
That it divides exactly is checked on every call. That it's the greatest, which is what makes equal
numbers identical, is only tested.

### What's only tested
Most of the tests use generated studies, and read the report and the SVG back as a person would.

**Reading the sheet and the options is only tested.** If every row has all of its cells, then wherever
the ditto marks are, every row is read or the sheet is refused (rule 1). A blank row is read as a blank
(rule 3). Equal numbers count as identical however they're written, as with 1.0 and 1.00 (rule 4).

**Choosing which readings to round, and where, is only tested.** Net weights that were worked out in
floats get the report and the picture that tidy ones get (rule 9). The proofs see the rounded values,
so a reading of 5.0000000000001 can count as within an upper limit of 5.

**The formulas for the variances and the averages are only tested,** though the shares, the verdict and
the calls all rest on them. The variances are checked against the hand method and a textbook example
(rule 5), and each share is within a tenth of the exact one. Another unit, zero point or order of the
rows changes no share, verdict, call or struggle, if no reading is rounded (rule 6).

**Finding who struggles is only tested** (rules 7 and 8).
- Faults are found when they're planted in studies of 2 to 10 parts, and 2 to 5 inspectors and repeats.
- False alarms are counted in 2,000 fair studies of each of seven shapes, with normal noise, and neither
  kind may occur in more than 1.75% of them. The same holds in seven shapes where some inspectors copy,
  and real struggles are still found beside them.
- With scatter and strays crowded into 3,000 small studies, only real differences are reported, at
  their real size. A combination that scatters is compared just when it's clear of the colleagues.
- A usual bias doesn't change who is named, where or by how much, apart from the exceptions in NOTES.md.
- Each sentence about an average fits the plain difference from the colleagues on that part.

**What's printed, drawn and saved is only tested, and so is the exit code.** Each reading gets one dot,
at its value and above its names. Each bar is as long as its share, and each gap, call, limit and shade
is in its place. Limits change no share, struggle or exit code, and nothing in an incomplete study's
report. A guard band changes nothing that's shown for a coarse gauge or an incomplete study. The
picture never replaces the readings, whether they're named, redirected or piped (rule 12).

Rules 1, 7 and 9 can fail in the ways that "Limits" describes.

## Changing the program
The modules are in src/. `main` has `sheet` read the rows, `study` group them and `analysis` judge
them, and then `report` and `picture` show the result. The rules that every analysis is proved to follow
are in analysis_claims.stet.

Each rule's tests are beside the module that carries it out, except that guard bands have
guard_band.tests. The shared helpers are in `fixtures`, `planted`, `running`, `drawing` and `by_hand`.
A change has to pass `stet prove --thorough`, and then `stet test --thorough --scripts`.
