import ./fixtures { Mix, rows_of, study_of, study_of_grid }
import ./fraction { whole }

const nothing = Variances { parts: zero, inspectors: zero, interaction: zero, repetition: zero }

test "a single source gets all of the variance" {
  expect divide(study_of(["1 1 | 1 1", "3 3 | 3 3"])) == Variances { ..nothing, parts: whole(2) }
  expect divide(study_of(["1 1 | 3 3", "1 1 | 3 3"]))
    == Variances { ..nothing, inspectors: whole(2) }
  expect divide(study_of(["1 1 | 3 3", "3 3 | 1 1"]))
    == Variances { ..nothing, interaction: whole(4) }
  expect divide(study_of(["1 3 | 1 3", "1 3 | 1 3"]))
    == Variances { ..nothing, repetition: whole(2) }
}

test "identical readings leave no rounding error to pass for variance" {
  expect divide(study_of(List.filled(3, "0.1 0.1 0.1 | 0.1 0.10 0.1"))) == nothing
}

// Its mean squares are 9.81799, 1.58363, 0.01994 and 0.04598.
test "the textbook example" {
  variances = divide(study_of(fixtures.textbook))
  expect Source.all.map(source => variances.of(source).to_fixed(4)).join(" ")
    == "1.0887 0.0521 0.0000 0.0460"
}

test "agrees with the hand method, which squares totals" (mix: Mix, spread: u8) {
  grid = mix.grid(2 * Int(spread), spread)
  (p, o, r) = (F64(mix.parts), F64(mix.inspectors), F64(mix.repeats))
  cells = grid.flat_map(row => row)
  correction = F64(cells.sum(cell => cell.sum()).pow(2)) / (p * o * r)
  inspector_totals = List.filled_by(mix.inspectors, at => grid.sum(row => row[at].sum()))

  parts = F64(grid.sum(row => row.sum(cell => cell.sum()).pow(2))) / (o * r) - correction
  inspectors = F64(inspector_totals.sum(total => total * total)) / (p * r) - correction
  between = F64(cells.sum(cell => cell.sum().pow(2))) / r - correction
  overall = F64(cells.sum(cell => cell.sum(value => value * value))) - correction
  interaction = (between - parts - inspectors) / ((p - 1.0) * (o - 1.0))
  noise = (overall - between) / (p * o * (r - 1.0))
  expected = [
    (parts / (p - 1.0) - interaction) / (o * r),
    (inspectors / (o - 1.0) - interaction) / (p * r),
    (interaction - noise) / r,
    noise,
  ]

  variances = divide(study_of_grid(grid))
  for at, source in Source.all {
    expect variances.of(source).to_float() is some(found)
      and (found - max(expected[at], 0.0)).abs() < 1e-6
  }
}

test "the zero point doesn't matter, and the unit scales each source alike" (mix: Mix, spread: u8) {
  grid = mix.grid(2 * Int(spread), spread)
  plain = divide(study_of_grid(grid))
  moved = divide(study_of(rows_of(grid, value => "{value + 10.pow(18)}e-3")))
  for source in Source.all { expect moved.of(source).times(1_000_000) == plain.of(source) }
}
