// The verdict follows the thresholds, and a coarse gauge is never praised.
import server/scenarios { CommandResult, run_command }
import ./analysis { analyze }
import ./by_hand { is_too_coarse, scaled_variances, squared_margin }
import ./fixtures { Bounds, Mix, csv_of, csv_of_grid, no_limits, rows_of, shuffled, study_of }
import ./running { output_for, report_on, with_tool }

fn verdict_on(rows: [Text]) -> Verdict? { analyze(study_of(rows), no_limits()).findings()?.verdict }

expect verdict_on(["10 11 | 10 11", "90 91 | 91 90"]) == :acceptable
expect verdict_on(fixtures.textbook) == :marginal
expect verdict_on(["10 11 | 50 51", "20 21 | 60 61"]) == :unacceptable
expect verdict_on(["10 11 | 10 11", "90 91 | 91"]) is none

test "identical repeats are never praised, whatever else varies" {
  expect verdict_on(["5 5 | 5 5", "5 5 | 5 5"]) == :too_coarse
  expect verdict_on(["1 1.0 | 1 1.00", "900 9e2 | 900 900"]) == :too_coarse
  expect verdict_on(["1 1 | 7 7", "2 2 | 9 9"]) == :too_coarse
}

test "at least half of the cells have to vary" {
  expect verdict_on(["1 2 | 1 1", "900 900 | 900 900"]) == :too_coarse
  expect verdict_on(["1 2 | 1 1", "900 900 | 900 901"]) == :acceptable
}

fn verdict_at(millionths: Int) -> Verdict {
  variances = Variances {
    parts: fraction.whole(1_000_000 - millionths),
    inspectors: fraction.whole(1),
    interaction: fraction.whole(1),
    repetition: fraction.whole(millionths - 2),
  }

  judge(variances, 0, 30, no_limits())
}

test "a share that's exactly at a limit meets it" {
  expect verdict_at(10_000) == :acceptable
  expect verdict_at(10_001) == :marginal
  expect verdict_at(90_000) == :marginal
  expect verdict_at(90_001) == :unacceptable
}

test "one number written in several ways leaves no variation to divide" with scenarios {
  csv = csv_of(["5 5.0 | 5.00 5e0", "5 5 | 5.0 5"]).replace(",", "\t")
  with_tool(() => {
    expect run_command("", input: csv) == CommandResult {
      exit_code: 0,
      stdout: """
        Where the variation comes from: 2 parts, 2 inspectors, 8 readings

        Too coarse: the gauge's repeatability is unknown.
        Every reading is the same, so there is no variation to divide. Use a finer
        gauge.

        No inspector stands out on any particular part.

        """,
    }
  })
}

test "a coarse gauge's zero for repetition is explained" {
  text = report_on(["1 1 | 1 1", "3 3 | 3 3"])
  expect text.contains("Too coarse") and text.contains("identical in 4 of 4")
  expect text.contains("Repetition     0.0%    0.000  hidden by the coarse gauge")
  expect not text.lower_ascii().contains("acceptable")
}

expect report_on(["1 1 | 7 7", "2 2 | 9 9"]).contains("unacceptable")

test "the report and the picture give the verdict that the readings call for" (mix: Mix)
    with scenarios {
  grid = mix.grid(each(5, 20, 100))
  variances = scaled_variances(grid)
  (measuring, total) = (variances[1..].sum(), variances.sum())
  cells = grid.flat_map(row => row)
  flat = cells.count(cell => cell.min() == cell.max())

  with_tool(() => {
    output = output_for(csv_of_grid(grid))
    is_coarse = flat > cells.size - flat
    expect output.exit_code == 0
    if is_coarse {
      expect output.headline("too_coarse") == "Too coarse: the gauge's repeatability is unknown."
      expect total == 0 or output.section(1)[1].contains("identical in {flat} of {cells.size} ")
    } else if 100 * measuring > 9 * total {
      expect output.headline("unacceptable")
        == "Unacceptable: fix the measuring before rejecting any parts."
    } else if 100 * measuring > total {
      expect output.headline("marginal") == "Marginal: don't rely on the measuring for close calls."
    } else {
      expect output.headline("acceptable")
        == "Acceptable: the measuring can tell these parts apart."
    }

    for text in [output.report, output.picture.words()] {
      expect text.contains("hidden by the coarse gauge") == (is_coarse and total > 0)
      expect text.contains("noise in the gauge") == not is_coarse
      expect text.contains("already") == (is_coarse and 100 * measuring > 9 * total)
      expect not is_coarse
        or not text.lower_ascii().replace("unacceptable", "").contains("acceptable")
    }
  })
}

test "the verdict is judged before the shares are rounded" with scenarios {
  (second_part, tone, share) = each(
    ("10 11", "acceptable", "1.0%"),
    ("9.9 10.9", "marginal", "1.0%"),
    ("3.18 4.18", "marginal", "9.0%"),
    ("3.179 4.179", "unacceptable", "9.0%"),
  )

  with_tool(() => {
    output = output_for(csv_of(["0 1 | 0 1", "{second_part} | {second_part}"]))
    expect output.headline(tone).lower_ascii().starts_with(tone)
    expect output.report.contains("Measuring accounts for {share} of")
  })
}

test "the unit, the zero point and the order of the rows change no verdict or share" (
  mix: Mix,
  factor: i8,
  zero_point: i32,
  exponent: i8,
) with scenarios {
  if factor == 0 { return }
  grid = mix.grid(20)
  moved = csv_of(rows_of(grid, value => "{value * factor + zero_point}e{exponent}"))

  with_tool(() => {
    (before, after) = (output_for(csv_of_grid(grid)), output_for(shuffled(moved, mix.seed)))
    expect after.section(1) == before.section(1)
    expect after.picture.bars() == before.picture.bars()
  })
}

test "a gauge that takes half of the tolerance is unacceptable, however the parts spread" {
  rows: List<Text> = [
    "24.801 24.812 | 24.795 24.809",
    "24.953 24.941 | 24.948 24.960",
    "25.004 24.992 | 25.001 25.011",
    "25.031 25.042 | 25.044 25.033",
    "25.195 25.207 | 25.210 25.198",
  ]
  text = report_on(rows, lower: "24.95", upper: "25.05")
  expect text == """
    Where the variation comes from: 5 parts, 2 inspectors, 20 readings

    Unacceptable: fix the measuring, and trust only the clear calls.
    Gauge R&R takes 50.7% of the tolerance. Up to 10% is acceptable, and up to 30%
    is marginal. Measuring accounts for 0.3% of the variance (gauge R&R is 5.8% of
    the standard deviation).

    Source        Share  Std dev
    Parts         99.7%   0.1442  real differences between parts
    Inspectors     0.0%   0.0015  some read higher than others
    Interaction    0.0%   0.0000  disagreement on particular parts
    Repetition     0.3%   0.0083  noise in the gauge
    Total        100.0%   0.1444

    No inspector stands out on any particular part.

    Limits: 24.95 to 25.05. A reading can be off by 0.0253.

    Part  Average  Call
    P1    24.8043  too low
    P2    24.9505  in doubt
    P3    25.0020  good
    P4    25.0375  in doubt
    P5    25.2025  too high

    """
}

test "a fine gauge is acceptable on a uniform lot" {
  rows: List<Text> = [
    "-0.002 -0.001 | -0.003 -0.001",
    "0.001 0.002 | 0.000 0.002",
    "0.003 0.005 | 0.004 0.003",
  ]
  text = report_on(rows, lower: "-0.050", upper: "0.050")
  expect text == """
    Where the variation comes from: 3 parts, 2 inspectors, 12 readings

    Acceptable: the measuring can tell good parts from bad.
    Gauge R&R takes 7.1% of the tolerance. Up to 10% is acceptable, and up to 30% is
    marginal. Measuring accounts for 15.4% of the variance (gauge R&R is 39.2% of
    the standard deviation).

    Source        Share   Std dev
    Parts         84.6%  0.002754  real differences between parts
    Inspectors     1.4%  0.000354  some read higher than others
    Interaction    0.0%  0.000000  disagreement on particular parts
    Repetition    14.0%  0.001118  noise in the gauge
    Total        100.0%  0.002993

    No inspector stands out on any particular part.

    Limits: -0.050 to 0.050. A reading can be off by 0.00352.

    Part   Average  Call
    P1    -0.00175  good
    P2     0.00125  good
    P3     0.00375  good

    """
}

test "the tolerance is judged exactly, and its share is rounded up" with scenarios {
  // The standard deviation of measuring is 1.
  csv = csv_of(["-1 0 1 | -1 0 1", "4 5 6 | 4 5 6"])
  (upper, tone, share) = each(
    ("1e324", "acceptable", "0.1"),
    ("60", "acceptable", "10.0"),
    ("59.9999999999999999999999999999", "marginal", "10.1"),
    ("20", "marginal", "30.0"),
    ("19.9999999999999999999999999999", "unacceptable", "30.1"),
    ("7e-20", "unacceptable", "8571428571428571428571.5"),
  )

  with_tool(() => {
    output = output_for(csv, "--lower -0 --upper {upper}")
    expect output.headline(tone).lower_ascii().starts_with(tone)
    expect output.section(1)[1].starts_with("Gauge R&R takes {share}% of the tolerance.")
  })
}

test "both limits set the verdict, one doesn't, and neither changes a share or a struggle" (
  mix: Mix,
  bounds: Bounds,
) with scenarios {
  grid = mix.grid(each(5, 100))
  (square, scale) = squared_margin(grid)
  var tenths = 0
  while (tenths * bounds.width).pow(2) * scale < 2000 * 2000 * square { tenths += 1 }

  with_tool(() => {
    (plain, output) =
      (output_for(csv_of_grid(grid)), output_for(csv_of_grid(grid), bounds.options()))
    expect output.exit_code == 0 and output.picture.bars() == plain.picture.bars()
    for at in 2..plain.report.split_text("\n\n").size {
      expect output.section(at) == plain.section(at)
    }

    (before, verdict) = (plain.section(1).join(" "), output.section(1).join(" "))
    expect output.picture.words().contains(verdict)
    already = " The measuring error that does show is already unacceptable."
    unacceptable = "Unacceptable: fix the measuring, and trust only the clear calls."
    if bounds.given != :both {
      expect verdict == before.replace(
        "Unacceptable: fix the measuring before rejecting any parts.",
        unacceptable,
      )
    } else if is_too_coarse(grid) {
      expect verdict == "{before.trim_suffix(already)}{if tenths > 300 { already } else { "" }}"
    } else {
      (tone, headline) = match tenths {
        0..=100 => ("acceptable", "Acceptable: the measuring can tell good parts from bad.")
        101..=300 => ("marginal", "Marginal: don't rely on the measuring for close calls.")
        else => ("unacceptable", unacceptable)
      }

      expect output.headline(tone) == headline
      expect verdict
        == "{headline} Gauge R&R takes {tenths / 10}.{tenths % 10}% of the tolerance. "
          + "Up to 10% is acceptable, and up to 30% is marginal. "
          + plain.section(1)[1..].join(" ").cut_text(" Up to 1%").0
    }
  })
}
