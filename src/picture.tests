import server/scenarios
import ./analysis { analyze }
import ./fixtures { csv_of, fine_csv, no_limits, study_of }
import ./running { output_for, with_tool }

fn picture_of(rows: [Text]) -> Text {
  study = study_of(rows)
  draw(study, analyze(study, no_limits()))
}

test "each bar is as long as the share beside it" {
  lines = picture_of(fixtures.textbook).lines()
  (source, length, share) = each(
    ("parts", "641.9", "91.7%"),
    ("inspectors", "30.8", "4.4%"),
    ("interaction", "0", "0.0%"),
    ("repetition", "27.3", "3.9%"),
  )
  at = lines.find_where(line => line.contains("class='bar {source}'")) else panic("there's no bar")
  expect lines[at].contains("width='{length}'") and lines[at + 1].contains(">{share}<")
}

test "the picture doesn't praise a coarse gauge" {
  image = picture_of(["1 1 | 1 1", "3 3 | 3 3"])
  expect image.contains(">Too coarse") and image.contains(">hidden by the coarse gauge<")
}

test "a study with no shares has its dots and no bars" {
  image = picture_of(["5 5 | 5 5", each("5 5 | 5 5", "5 | 6 7 8")])
  expect image.count("<circle") == 8 and not image.contains("class='bar")
}

test "a struggle is flagged in the chart, and explained under the same number" {
  image = picture_of(fixtures.textbook)
  expect image.count("class='shade struggle'") == 1
  expect image.lines().count(line => line.contains("class='flag") and line.contains(">1<")) == 2
  expect image.contains("repeats on part P4 scatter widely")
}

test "each gap is flagged with its count of readings" {
  image = picture_of(["1 2 3 | 1 2 3", "1 2 | "])
  expect image.count("class='shade incomplete'") == 2
  expect image.contains(">2/3<") and image.contains(">0/3<")
}

test "the margin or the guard band is shaded around each limit, on every row, within the plot"
    with scenarios {
  // The margin is 3, and the readings run from -1 to 30.
  csv = csv_of(List.filled_by(30, at => List.filled(2, "{at - 1} {at} {at + 1}").join("|")))
  (options, bands) = each(
    ("--lower 5 --upper 20", "2 to 8, 17 to 23"),
    ("--lower -2.8 --upper 33", "-5 to 0, 30 to 35"),
    ("--lower 5 --upper 62", "2 to 8"),
    ("--lower 5 --upper 20 --guard 1", "4 to 6, 19 to 21"),
    ("--lower 5 --upper 20 --guard 12", "-5 to 17, 8 to 32"),
    ("--lower 5 --upper 20 --guard 1e-324", "5 to 5, 20 to 20"),
    ("--lower 5 --upper 20 --guard 1e324", "-5 to 35, -5 to 35"),
    ("--lower 5 --upper 62 --guard 40", "-5 to 35"),
    ("--lower 5 --upper 20 --guard 0", ""),
  )

  with_tool(() => {
    output = output_for(csv, options)
    rows = output.picture.chart_rows()
    expect rows.size > 1 and output.picture.calls() == output.calls() and output.calls().size == 30
    for row in rows {
      (shades, frames) = (row.elements("margin'"), row.elements("frame"))
      expect bands
        == shades
          .map(shade => {
            top = shade.number("y")
            "{row.value_at(top + shade.number("height")).round()} to {row.value_at(top).round()}"
          })
          .join(", ")

      for shade in shades {
        expect shade.number("x") == frames[0].number("x")
        expect (shade.number("width") - frames.sum(frame => frame.number("width"))).abs() < 1.0
      }
    }
  })
}

test "the key says what's shaded, and is left out if nothing is" with scenarios {
  (options, key) = each(
    ("--upper 50", "how far a reading can be off "),
    ("--upper 50 --guard 2", "guard band "),
    ("--upper 50 --guard 0", ""),
    ("--upper 50 --guard -0.00", ""),
    ("--upper 500 --guard 2", ""),
  )

  with_tool(() => {
    picture = output_for(fine_csv, options).picture
    expect picture.words().contains("overall average {key}0 ")
    expect picture.elements("key").is_empty() == key.is_empty()
    expect picture.elements("margin'").is_empty() == key.is_empty()
  })
}

test "a coarse or incomplete study's chart gets only the lines" with scenarios {
  (second_part, is_complete) = each(("20 20 | 20 21", true), ("19 20 | 21", false))
  with_tool(() => {
    picture = output_for(csv_of(["10 10 | 10 10", second_part]), "--lower 18 --upper 22").picture
    expect picture.elements("limit'").size == 2
    expect picture.elements("limit-label").map(text => text.label())
      == ["Lower limit 18", "Upper limit 22"]
    expect picture.elements("margin'").is_empty() and picture.elements("call").is_empty()
    expect picture.words().contains("Limits: 18 to 22.") == is_complete
    expect not picture.words().contains("can be off")
  })
}
