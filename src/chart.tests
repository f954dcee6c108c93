// These tests read the SVG's text back, and locate each dot as a person would, by the axes.
import ./sheet
import ./fixtures

data Element { source: Text }

fn elements(block: Block, class: Str) -> List<Element> {
  lines = svg.document("", block, 0.0).lines().map(line => Element { source: line })
  lines.filter(line => line.source.contains("class='{class}"))
}

fn Element.between(self, before: Str, after: Str) -> Text {
  rest = @source.cut_text(before).1 else panic("the element lacks that")
  rest.cut_text(after).0
}

fn Element.number(self, name: Str) -> F64 {
  @between(" {name}='", "'").to_float() else panic("not a number")
}

fn Element.label(self) -> Text {
  @between("<text", "<").cut('>').1 else panic("not a text element")
}

fn name_under(block: Block, tier: Str, x: F64) -> Text? {
  boxes = elements(block, "{tier}-tier")
  at = try boxes.find_where(box => box.number("x") < x < box.number("x") + box.number("width"))
  elements(block, "{tier}-name")[at].label()
}

fn value_at(block: Block, y: F64) -> F64 {
  ticks = elements(block, "tick")
    .map(tick => (tick.number("y"), tick.label().to_float() else panic("not a number")))
  ((bottom, lowest), (top, highest)) = (ticks[0], ticks[ticks.size - 1])
  lowest + (highest - lowest) * (y - bottom) / (top - bottom)
}

// Returns the rounded values that each line of a class passes through.
fn line_values(block: Block, class: Str) -> List<List<F64>> {
  elements(block, class).map(line => line.between("points='", "'").words().map(point => {
    y = point.cut(',').1?.to_float() else panic("not a point")
    value_at(block, y).round()
  }))
}

type Part = pin | cam | hub
type Inspector = ana | ben | bartholomew_the_younger
data Row { part: Part, inspector: Inspector, value: i8 }

test "every reading is drawn once, at its value, above its own names" (
  first: Row,
  more: List<Row>,
) {
  rows = more + [first]
  lines = rows.map(row => "{row.part.name},{row.inspector.name},{row.value}\n")
  study = Study.of(sheet.parse("part,inspector,reading\n{lines.join("")}"))

  // This is wide enough for a single row.
  block = draw(study, Map(), 400.0 + 70.0 * F64(rows.size))

  dots = elements(block, "reading")
  expect dots.size == rows.size
  for at, row in rows {
    [dot] =
      dots.filter(drawn => drawn.source.contains("(line {at + 2})")) else panic("not drawn once")
    x = dot.number("cx")
    expect name_under(block, "part", x) == row.part.name
    expect name_under(block, "inspector", x) == row.inspector.name
    expect (value_at(block, dot.number("cy")) - F64(row.value)).abs() < 0.1
    expect dots.count(other => (other.number("cx") - x).abs() < 6.5) == 1
  }
}

test "the lines pass through the averages" {
  block = draw(fixtures.study_of(["0 0 30 | 20 30 40", "50 60 70 | 80 80 80"]), Map(), 600.0)
  expect line_values(block, "link") == [[10.0, 30.0], [60.0, 80.0]]
  expect line_values(block, "cell-average").map(line => line[0]) == [10.0, 30.0, 60.0, 80.0]
  expect line_values(block, "part-average") == [[20.0, 20.0], [70.0, 70.0]]
  expect line_values(block, "overall-average") == [[45.0, 45.0]]
}

test "a long study wraps, and each row has its own axes" {
  block = draw(fixtures.study_of(List.filled(25, "1 2 | 3 4")), Map(), 600.0)
  expect block.width < 600.1 and block.shapes.size == 3
  expect elements(block, "reading").size == 100
  for shape in block.shapes {
    row = Block { ..block, shapes: [shape] }
    for dot in elements(row, "reading") {
      expect name_under(row, "part", dot.number("cx")) == dot.between("Part ", ",")
      expect name_under(row, "inspector", dot.number("cx")) == dot.between(", ", ":")
      expect dot.between(": ", " ").to_float() == value_at(row, dot.number("cy")).round()
    }
  }
}

test "a flag stands over its own cell" {
  var flags: Flags = Map()
  flags[(2, 1)] = Flag { class: "struggle", label: "1" }
  block = draw(fixtures.study_of(List.filled(4, "1 2 | 3 4 | 5 6")), flags, 600.0)
  [label] = elements(block, "flag") else panic("not drawn once")
  expect name_under(block, "part", label.number("x")) == "P3"
  expect name_under(block, "inspector", label.number("x")) == "Ben"
}
