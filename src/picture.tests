import ./analysis { analyze }
import ./fixtures { no_limits, study_of }

fn picture_of(rows: [Text]) -> Text {
  study = study_of(rows)
  draw(study, analyze(study, no_limits()))
}

test "each bar is as long as the share beside it" {
  lines = picture_of(fixtures.textbook).lines()
  (source, length, share) = each(
    ("parts", "641.9", "91.7%"),
    ("inspectors", "30.8", "4.4%"),
    ("interaction", "0", "0.0%"),
    ("repetition", "27.3", "3.9%"),
  )
  at = lines.find_where(line => line.contains("class='bar {source}'")) else panic("there's no bar")
  expect lines[at].contains("width='{length}'") and lines[at + 1].contains(">{share}<")
}

test "the picture doesn't praise a coarse gauge" {
  image = picture_of(["1 1 | 1 1", "3 3 | 3 3"])
  expect image.contains(">Too coarse") and image.contains(">hidden by the coarse gauge<")
}

test "a study with no shares has its dots and no bars" {
  image = picture_of(["5 5 | 5 5", each("5 5 | 5 5", "5 | 6 7 8")])
  expect image.count("<circle") == 8 and not image.contains("class='bar")
}

test "a struggle is flagged in the chart, and explained under the same number" {
  image = picture_of(fixtures.textbook)
  expect image.count("class='shade struggle'") == 1
  expect image.lines().count(line => line.contains("class='flag") and line.contains(">1<")) == 2
  expect image.contains("repeats on part P4 scatter widely")
}

test "each gap is flagged with its count of readings" {
  image = picture_of(["1 2 3 | 1 2 3", "1 2 | "])
  expect image.count("class='shade incomplete'") == 2
  expect image.contains(">2/3<") and image.contains(">0/3<")
}
