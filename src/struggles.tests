import ./fixtures { csv_of, rows_of, shuffled }
import ./planted { Faults, Shape }
import ./sheet

// Gives each struggle under its names, with its amount in the unit of the original readings.
fn named_struggles(csv: Str, unit: Fraction) -> Map<(Text, Text), (Kind, Fraction, Bool)> {
  study = Study.of(sheet.parse(csv))
  Map.of(find(study), struggle => {
    amount = struggle.amount.div(if struggle.kind == :scatters { unit.abs() } else { unit })
    names = (copy study.parts[struggle.part], copy study.inspectors[struggle.inspector])
    (names, (struggle.kind, amount, struggle.is_closer))
  })
}

test "the unit, the zero point and the order of the rows change no struggle" (
  shape: Shape,
  faults: Faults,
  factor: i8,
  zero_point: i32,
  exponent: i8,
) {
  if factor == 0 { return }
  grid = shape.troubled_grid(faults)

  // The coarse gauge's steps hide most of the noise.
  step = each(1, 40)
  plain = csv_of(rows_of(grid, value => "{value.floor_div(step)}"))
  moved = csv_of(rows_of(grid, value => "{value.floor_div(step) * factor + zero_point}e{exponent}"))
  unit = fraction.power_of_ten(exponent).times(factor)
  expect named_struggles(shuffled(moved, shape.seed), unit)
    == named_struggles(plain, fraction.whole(1))
}
