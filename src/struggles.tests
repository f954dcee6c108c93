// What holds for struggles of every kind. Each kind is tested beside the module that finds it.
import random
import server/scenarios
import ./fixtures { Grid, csv_of, csv_of_grid, rows_of, shuffled }
import ./planted { Faults, Shape }
import ./running { output_for, with_tool }
import ./sheet
import ./svg

// Gives each struggle under its names, with its amount in the unit of the original readings.
fn named_struggles(csv: Str, unit: Fraction) -> Map<(Text, Text), (Kind, Fraction, Bool)> {
  study = Study.of(sheet.parse(csv))
  Map.of(find(study), struggle => {
    amount = struggle.amount.div(if struggle.kind == :scatters { unit.abs() } else { unit })
    names = (copy study.parts[struggle.part], copy study.inspectors[struggle.inspector])
    (names, (struggle.kind, amount, struggle.is_closer))
  })
}

test "the unit, the zero point and the order of the rows change no struggle" (
  shape: Shape,
  faults: Faults,
  factor: i8,
  zero_point: i32,
  exponent: i8,
) {
  if factor == 0 { return }
  grid = shape.troubled_grid(faults)

  // The coarse gauge's steps hide most of the noise.
  step = each(1, 40)
  plain = csv_of(rows_of(grid, value => "{value.floor_div(step)}"))
  moved = csv_of(rows_of(grid, value => "{value.floor_div(step) * factor + zero_point}e{exponent}"))
  unit = fraction.power_of_ten(exponent).times(factor)
  expect named_struggles(shuffled(moved, shape.seed), unit)
    == named_struggles(plain, fraction.whole(1))
}

test "the report and the picture point out the same struggles, under the right names" (seed: u64)
    with scenarios {
  // There are enough parts to wrap the chart.
  var grid: Grid = List.filled_by(20, part => List.filled(3, [100 * part, 100 * part + 1]))
  var rng = random.new(seed)
  parts = rng.sample(List.filled_by(grid.size, part => part), 3)
  var expected = Map<Text, Text>()
  for at, part in parts {
    inspector = rng.below(3)
    (who, which) = (["Ana", "Ben", "Cy"][inspector], "part P{part + 1}")
    (first, second, sentence) = [
      (50, 50, "{who} reads {which} higher than the others, by 50 beyond any usual bias."),
      (-70, -70, "{who} reads {which} lower than the others, by 70 beyond any usual bias."),
      (0, 89, "{who}'s repeats on {which} scatter widely, over a range of 90."),
    ][at]
    grid[part][inspector][0] += first
    grid[part][inspector][1] += second
    expected["P{part + 1} {who}"] = sentence
  }

  with_tool(() => {
    output = output_for(shuffled(csv_of_grid(grid), seed))
    (printed, flags, notes) =
      (output.section(3), output.picture.flags("struggle"), output.picture.numbered_notes())
    expect printed.sorted() == expected.values().sorted() and flags.size == 3 and notes.size == 3
    for at, flag in flags {
      (names, number) = flag.cut_last(' ')
      expect number == "{at + 1}"
        and expected.get(names) == printed[at]
        and notes.get("{at + 1}") == printed[at]
    }
  })
}

test "a combination that scatters and strays has both sentences, and both numbers" with scenarios {
  // There are enough parts for the narrowest columns, and for numbers of two digits.
  var grid: Grid = List.filled(36, List.filled(3, [0, 1]))
  var flags = List<Text>(), sentences = List<Text>()
  for part in 1..=6 {
    grid[part - 1][1] = [495, 506]
    flags.push("P{part} Ben {2 * part - 1}, {2 * part}")
    sentences.push("Ben's repeats on part P{part} scatter widely, over a range of 11.")
    sentences.push("Ben reads part P{part} higher than the others, by 500 beyond any usual bias.")
  }

  with_tool(() => {
    output = output_for(csv_of_grid(grid))
    expect output.section(3) == sentences and output.picture.flags("struggle") == flags
    notes = output.picture.numbered_notes()
    expect List.filled_by(notes.size, at => notes["{at + 1}"]) == sentences
    for shade in output.picture.elements("shade struggle") {
      expect shade.number("width") >= svg.text_width("11, 12")
    }
  })
}
