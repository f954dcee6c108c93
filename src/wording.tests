// Each struggle gets a sentence that fits it, and equal averages are never said to differ.
import random
import server/scenarios
import ./analysis { analyze }
import ./fixtures { Count, Grid, csv_of_grid, no_limits, study_of_grid }
import ./running { findings_on, output_for, report_on, with_tool }

test "each kind of struggle has its sentence" {
  expect report_on(fixtures.textbook)
    .ends_with("Ben's repeats on part P4 scatter widely, over a range of 1.02.\n")
  expect report_on(["1 2 | 1 2 | 1 2", "5 6 | 5 6 | 5 6", "200 201 | 200 201 | 100 101"])
    .ends_with("Cy reads part P3 lower than the others, by 100 beyond any usual bias.\n")
  expect report_on(["1 2 | 1 2", "5 6 | 5 6", "30 31 | 10 11"])
    .contains("Ana reads part P3 higher than a colleague, by 20 beyond any usual bias. Either")
}

test "an inspector who is off on most parts isn't said to differ on the rest" {
  expect findings_on([
    "100 101 | 120 121 | 100 101",
    "150 151 | 170 171 | 150 151",
    "200 201 | 220 221 | 200 201",
    "250 251 | 250 251 | 250 251",
    "300 301 | 300 301 | 300 301",
  ])
    == [
      "Ben usually reads higher than the others, but is closer on part P4.",
      "Ben usually reads higher than the others, but is closer on part P5.",
    ]
}

test "two inspectors aren't said to differ on the one part where they agree" {
  expect findings_on(["100 101 | 120 121", "150 151 | 170 171", "200 201 | 200 201"]) == [
    "Ana usually reads lower than a colleague, but is closer on part P3.",
    "Ben usually reads higher than a colleague, but is closer on part P3.",
  ]
}

test "an inspector is only closer if the plain difference is less than half of the amount" {
  (readings, sentence) = each(
    ("260 261", "Ben reads part P4 lower than the others, by 20 beyond any usual bias."),
    ("259.9 260.9", "Ben usually reads higher than the others, but is closer on part P4."),
    ("220.1 221.1", "Ben usually reads higher than the others, but is closer on part P4."),
    ("220 221", "Ben reads part P4 lower than the others, by 60 beyond any usual bias."),
  )
  expect findings_on([
    "100 101 | 130 131 | 100 101",
    "150 151 | 180 181 | 150 151",
    "200 201 | 230 231 | 200 201",
    "250 251 | {readings} | 250 251",
    "300 301 | 330 331 | 300 301",
  ]) == [sentence]
}

// Each inspector is some way off on each part, and often just as far off as on other parts.
fn offset_grid(parts: Size, inspectors: Size, seed: u64) -> Grid {
  var rng = random.new(seed)
  biases = List.filled_by(inspectors, _ => rng.between(-3, 3))
  List.filled_by(parts, part => biases.map(bias => {
    level = 1000 * part + 20 * if rng.below(3) == 0 { rng.between(-3, 3) } else { bias }
    [level - 1, level + 1]
  }))
}

test "nobody is said to read a part higher or lower if all of its averages are equal" (
  parts: Count,
  inspectors: Count,
  is_wild: [Bool; 5],
  seed: u64,
) with scenarios {
  var grid = offset_grid(parts, inspectors, seed)
  grid.push(List.filled_by(inspectors, at => if is_wild[at] { [-900, 900] } else { [-1, 1] }))

  with_tool(() => {
    output = output_for(csv_of_grid(grid))
    for text in [output.section(3).join(" "), output.picture.words()] {
      expect not text.contains("reads part P{grid.size} ")
    }
  })
}

test "each sentence about an average fits the plain difference from the colleagues" (
  parts: Count,
  inspectors: Count,
  seed: u64,
) with scenarios {
  var grid = offset_grid(parts + 2, inspectors, seed)
  grid[0][0][0] += each(0, 9000)  // An inspector with a wild reading isn't compared on that part.
  study = study_of_grid(grid)
  found = analyze(study, no_limits()).findings()?.struggles else panic("the study is complete")

  with_tool(() => {
    output = output_for(csv_of_grid(grid))
    (printed, notes) = (output.section(3).join(" "), output.picture.numbered_notes())
    for at, struggle in found {
      if struggle.kind == :scatters { continue }
      var others = List<Int>()
      for inspector, cell in grid[struggle.part] {
        is_steady = cell[1] - cell[0] == 2
        if inspector != struggle.inspector and is_steady { others.push(cell.sum() / 2) }
      }

      others.sort()
      twice_median = others[(others.size - 1) / 2] + others[others.size / 2]
      twice_difference = grid[struggle.part][struggle.inspector].sum() - twice_median
      amount = struggle.amount.to_float() else panic("the amount is small")
      (who, part) = (study.inspectors[struggle.inspector], study.parts[struggle.part])
      whom = if struggle.kind == :strays { "the others" } else { "a colleague" }
      (here, usually) = if amount > 0.0 { ("higher", "lower") } else { ("lower", "higher") }
      expected = if F64(twice_difference.abs()) < amount.abs() {
        "{who} usually reads {usually} than {whom}, but is closer on part {part}."
      } else {
        size =
          struggle.amount.abs().to_fixed(struggle.amount.places_for(3)).without_trailing_zeros()
        "{who} reads part {part} {here} than {whom}, by {size} beyond any usual bias."
      }

      expect printed.contains(expected) and notes["{at + 1}"].starts_with(expected)
    }
  })
}
