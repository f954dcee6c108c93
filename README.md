# Where the variation comes from

Checks whether measurements can be trusted, before anyone rejects parts on the strength of them.
Several inspectors measure the same parts several times (a crossed gauge R&R study), and this
command divides the variation among parts, inspectors, their interaction and plain repetition.

    stet build
    tmp/main samples/shafts.csv --svg tmp/shafts.svg

prints

    Where the variation comes from: 10 parts, 3 inspectors, 90 readings

    Marginal: don't rely on the measuring for close calls.
    Measuring accounts for 6.9% of the variance (gauge R&R is 26.3% of the standard
    deviation). Up to 1% of the variance is acceptable, and up to 9% is marginal.

    Source        Share  Std dev
    Parts         93.1%  0.03610  real differences between parts
    Inspectors     1.8%  0.00509  some read higher than others
    Interaction    2.9%  0.00636  disagreement on particular parts
    Repetition     2.2%  0.00554  noise in the gauge
    Total        100.0%  0.03742

    Ben reads part 4 higher than the others, by 0.0375 beyond any usual bias.
    Chloe's repeats on part 8 scatter widely, over a range of 0.047.

The SVG has a dot for every reading, nested by part and inspector over a tiered axis, with each
part's averages linked. It flags struggles and missing readings, and has a bar for each share. In a
browser, point at a dot to see its line in the file. Also try samples/coarse.csv and
samples/incomplete.csv.

## Input
A UTF-8 CSV file, or standard input, with a row for each reading, in any order. The first row names
the columns `part`, `inspector` (or `operator` or `appraiser`) and `reading` (or `value` or
`measurement`). Other columns are ignored. Commas, tabs, bars and semicolons all work as separators,
and with semicolons so does a decimal comma.

A complete study has at least two parts and two inspectors, and the same number of readings, at
least two, for each combination. Choose parts that span normal production, since the gauge is judged
against their spread. NOTES.md has the rules for the verdict and for who struggles.

The exit code is 0 for any verdict, 1 for an incomplete study, 2 for bad input or options, and 3 if
the output couldn't be written.

## What's proved, and what's tested
Proved, for calls that return:
- Grouping puts each reading once under its own part and inspector.
- There are four shares, none is negative, and they total exactly 100, unless the total variance is
  zero, when there are none. That no variance is negative is checked on every call.
- The list of gaps has every combination that has the wrong number of readings, and no others.
- A study only gets a verdict if all combinations have the same number of readings, at least two.
- If no inspector's repeats on any part differ, the only possible verdict is "too coarse".

Only tested:
- Reading the CSV, the exact arithmetic (such as that 1.0 equals 1.00), and choosing how many
  readings a combination should have.
- The variances, against the hand method on generated studies and against a textbook example.
- The other limits on the verdict, and finding who struggles, by planted faults and simulated fair
  studies.
- The report and the SVG. Tests read them back, to add up the printed shares and to locate each dot
  by the axes.

A million readings take about 5 seconds and 1 GB with `--svg`. Memory also grows with parts times
inspectors, since every combination is drawn or listed even if it's empty.
