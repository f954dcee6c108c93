import ./fixtures { csv_of, shuffled }
import ./sheet

test "of equally steady inspectors, the same one is the reference in any order of the rows" (
  seed: u64,
) {
  study = Study.of(sheet.parse(shuffled(csv_of(["1 2 | 1 2 | 1 2", "1 2 | 1 2 | 1 2"]), seed)))
  expect study.inspectors[steadiest_inspector(study, Scatter.of(study))] == "Ana"
}
