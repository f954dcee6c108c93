import ./drawing { Drawing }
import ./fixtures
import ./sheet

fn chart_of(
  study: Study,
  flags: Flags,
  width: F64,
  lower: Text? = none,
  upper: Text? = none,
) -> Block {
  lay_out(study, flags, width, Limits.parse(lower, upper, none), none).draw()
}

fn drawing_of(block: Block) -> Drawing { Drawing { source: svg.document("", block, 0.0) } }

// Returns the rounded values that each line of a class passes through.
fn line_values(chart: Drawing, class: Str) -> List<List<F64>> {
  chart.elements(class).map(line => line.points().map(point => chart.value_at(point.1).round()))
}

type Part = pin | cam | hub
type Inspector = ana | ben | bartholomew_the_younger
data Row { part: Part, inspector: Inspector, value: i8 }

test "every reading is drawn once, at its value, above its own names" (
  first: Row,
  more: List<Row>,
) {
  rows = more + [first]
  lines = rows.map(row => "{row.part.name},{row.inspector.name},{row.value}\n")
  study = Study.of(sheet.parse("part,inspector,reading\n{lines.join("")}"))

  // The narrowest has a row for each part, and the widest has a single row.
  width = each(0.0, 300.0, 400.0 + 70.0 * F64(rows.size))

  var lines_drawn = List<Int>()
  for chart in drawing_of(chart_of(study, Map(), width)).chart_rows() {
    dots = chart.elements("reading")
    for dot in dots {
      line = dot.between("(line ", ")").to_int() else panic("not a line number")
      lines_drawn.push(line)
      (row, x) = (rows[line - 2], dot.number("cx"))
      expect chart.names_under(x) == "{row.part.name} {row.inspector.name}"
      expect (chart.value_at(dot.number("cy")) - F64(row.value)).abs() < 0.1
      expect dots.count(other => (other.number("cx") - x).abs() < 6.5) == 1
    }
  }

  expect lines_drawn.sorted() == List.filled_by(rows.size, at => at + 2)
}

test "the lines pass through the averages" {
  study = fixtures.study_of(["0 0 30 | 20 30 40", "50 60 70 | 80 80 80"])
  chart = drawing_of(chart_of(study, Map(), 600.0))
  expect line_values(chart, "link") == [[10.0, 30.0], [60.0, 80.0]]
  expect line_values(chart, "cell-average").map(line => line[0]) == [10.0, 30.0, 60.0, 80.0]
  expect line_values(chart, "part-average") == [[20.0, 20.0], [70.0, 70.0]]
  expect line_values(chart, "overall-average") == [[45.0, 45.0]]
}

test "a long study wraps, and each row has its own axes" {
  block = chart_of(fixtures.study_of(List.filled(25, "1 2 | 3 4")), Map(), 600.0)
  expect block.width < 600.1 and block.shapes.size == 3
  expect drawing_of(block).elements("reading").size == 100
  for shape in block.shapes {
    row = drawing_of(Block { ..block, shapes: [shape] })
    for dot in row.elements("reading") {
      expect row.name_under("part", dot.number("cx")) == dot.between("Part ", ",")
      expect row.name_under("inspector", dot.number("cx")) == dot.between(", ", ":")
      expect dot.between(": ", " ").to_float() == row.value_at(dot.number("cy")).round()
    }
  }
}

test "a flag stands over its own cell" {
  var flags: Flags = Map()
  flags[(2, 1)] = Flag { class: "struggle", label: "1" }
  chart = drawing_of(chart_of(fixtures.study_of(List.filled(4, "1 2 | 3 4 | 5 6")), flags, 600.0))
  [label] = chart.elements("flag") else panic("not drawn once")
  expect chart.name_under("part", label.number("x")) == "P3"
  expect chart.name_under("inspector", label.number("x")) == "Ben"
}

test "a limit is a labeled line across every row, or if it's far off, a note at that edge" (
  start: i8,
  gap: u8,
) {
  // The readings run from 0 to 40, and the last row is short.
  study = fixtures.study_of(List.filled(13, "0 10 | 30 40"))
  (lower, upper) = each((Int(start), Int(start) + gap + 1), (-40, 80), (-41, 81), (80, 81))
  block = chart_of(study, Map(), 600.0, "{lower}", "{upper}.0")
  rows = drawing_of(block).chart_rows()
  expect block.width < 600.1 and rows.size > 1
  for row in rows {
    (frames, lines) = (row.elements("frame"), row.elements("limit'"))
    right = frames[0].number("x") + frames.sum(frame => frame.number("width"))
    near = [lower, upper].filter(limit => -40 <= limit <= 80)
    expect line_values(row, "limit'") == near.map(limit => List.filled(2, F64(limit)))
    for line in lines {
      expect line.points()[0].0 == frames[0].number("x") and line.points()[1].0 > right
      expect 0.0 < line.points()[0].1 < plot_height
    }

    labels = row.elements("limit-label")
    expect labels.size == 2 and labels[0].number("y") - labels[1].number("y") > 14.0
    for at, (limit, name) in [(lower, "Lower limit {lower}"), (upper, "Upper limit {upper}.0")] {
      (y, text) = if limit > 80 {
        (0.0, "{name}, far above")
      } else if limit < -40 {
        (plot_height, "{name}, far below")
      } else {
        (lines[near.find(limit) else panic("it's near")].points()[0].1, name)
      }

      expect labels[at].label() == text and labels[at].number("x") > right
      expect (labels[at].number("y") - y).abs() < 10.0
    }

    for dot in row.elements("reading") {
      expect row.names_under(dot.number("cx")) == dot.between("Part ", ":").replace(",", "")
      expect dot.between(": ", " ").to_float() == row.value_at(dot.number("cy")).round()
    }

    if near.is_empty() {
      plain = drawing_of(chart_of(study, Map(), 600.0)).chart_rows()[0]
      expect row.elements("tick") == plain.elements("tick")
    }
  }
}

test "if every reading is the same, only a limit at that value is drawn" {
  study = fixtures.study_of(["5 5 | 5 5", "5 5 | 5 5"])
  chart = drawing_of(chart_of(study, Map(), 600.0, "5", each("5.1", "1e324")))
  expect line_values(chart, "limit'") == [[5.0, 5.0]]
  expect chart.elements("limit-label")[1].label().ends_with(", far above")
}
