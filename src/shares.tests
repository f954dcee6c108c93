// The shares total one hundred, and each is right wherever it appears.
import server/scenarios
import ./by_hand { scaled_variances }
import ./fixtures { Mix, csv_of_grid, plain_rows_of, shuffled }
import ./fraction { whole }
import ./running { output_for, report_on, tenths_in, with_tool }

fn shares_of(sizes: [u16; 4]) -> List<Percent>? {
  of(Variances {
    parts: whole(sizes[0]),
    inspectors: whole(sizes[1]),
    interaction: whole(sizes[2]),
    repetition: whole(sizes[3]),
  })
}

expect shares_of([0, 0, 0, 0]) is none
expect shares_of([1, 0, 1, 1]) == [33.4, 0.0, 33.3, 33.3]

test "each share is within a tenth of the exact one" (sizes: [u16; 4]) {
  total = sizes.sum(size => Int(size))
  shares = shares_of(sizes) else {
    expect total == 0
    return
  }

  for at, share in shares {
    expect (share.units * total - 1000 * Int(sizes[at])).abs() < total
  }
}

test "the shares total one hundred as they're printed" (mix: Mix, spread: u8) {
  grid = mix.grid(2 * Int(spread), spread)
  text = report_on(plain_rows_of(grid))
  values = grid.flat_map(row => row.flat_map(cell => cell))
  if values.min() == values.max() {
    expect not text.contains("%") and text.contains("Too coarse")
    return
  }

  var tenths = 0
  for line in text.lines() {
    if line.words().list() is ["Parts" | "Inspectors" | "Interaction" | "Repetition", share, ..] {
      tenths += tenths_in(share)
    }
  }

  expect tenths == 1000
}

fn deviation_in(row: Str) -> F64 { row.words().get(2)?.to_float() else panic("not a number") }

test "the report and the picture give each source the same, right share" (mix: Mix) with scenarios {
  grid = mix.grid(each(0, 5, 100))
  variances = scaled_variances(grid)
  total = variances.sum()

  with_tool(() => {
    output = output_for(shuffled(csv_of_grid(grid), mix.seed))
    bars = output.picture.bars()
    if total == 0 {
      expect bars.is_empty() and not output.report.contains("%")
      return
    }

    expect bars.map(bar => bar.label) == ["Parts", "Inspectors", "Interaction", "Repetition"]
    rows = output.section(2)
    for at, bar in bars {
      tenths = tenths_in(bar.share)
      expect tenths >= 0 and (tenths * total - 1000 * variances[at]).abs() < total
      expect (bar.percent_of_track - F64(tenths) / 10.0).abs() < 0.01
      expect rows[at + 1].starts_with("{bar.label} {bar.share} ")
      of_deviation = deviation_in(rows[at + 1]) / deviation_in(rows[5])
      expect (of_deviation - (F64(variances[at]) / F64(total)).sqrt()).abs() < 0.0011
    }

    expect bars.sum(bar => tenths_in(bar.share)) == 1000
    expect rows.size == 6 and rows[5].starts_with("Total 100.0% ")
    if output.report.cut_text("Measuring accounts for ").1 is some(rest) {
      expect tenths_in(rest.cut(' ').0) == bars[1..].sum(bar => tenths_in(bar.share))
    }
  })
}
