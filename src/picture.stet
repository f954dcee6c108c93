// The whole SVG: the verdict, the chart, and a bar for each source's share.
import markup
import unicode/wrapping
import ./analysis { Analysis, Findings, Shortfall }
import ./anova { Source }
import ./chart { Flag, Flags, Shaded }
import ./shares { Percent }
import ./study { Study }
import ./svg { Block, Rect }
import ./wording

const width = 1120.0
const border = 32.0
const line_height = 20.0

pub fn draw(study: Study, analysis: Analysis) -> Text {
  flags = match analysis {
    :complete(found) => struggle_flags(found)
    :incomplete(shortfall) => gap_flags(shortfall)
  }

  dot_chart = chart.lay_out(study, flags, width, analysis.limits(), analysis.findings()?.calls)
  var blocks: List<Block> = [heading(study), banner(study, analysis)]
  if analysis is :complete(found) and wording.limits_line(found) is some(line) {
    blocks.push(paragraph(line, 0.0, line_height / 2.0))
  }

  blocks.push(legend(dot_chart.shading?.shows))
  blocks.push(dot_chart.draw())
  if analysis is :complete(found) {
    if found.shares is some(percents) { blocks.push(bars(found, percents)) }
    blocks.push(struggle_list(study, found))
  }

  svg.document(wording.title, svg.stack(blocks, line_height), border)
}

// The numbers refer to the list below the chart, where a cell can have two sentences.
fn struggle_flags(found: Findings) -> Flags {
  var flags: Flags = Map()
  for at, struggle in found.struggles {
    cell = (struggle.part, struggle.inspector)
    label = if flags.get(cell) is some(first) { "{first.label}, {at + 1}" } else { "{at + 1}" }
    flags[cell] = Flag { class: "struggle", label }
  }

  flags
}

fn gap_flags(shortfall: Shortfall) -> Flags {
  Map.of(shortfall.gaps, gap => {
    label = "{gap.found}/{shortfall.repeats}"
    ((gap.part, gap.inspector), Flag { class: "incomplete", label })
  })
}

fn heading(study: Study) -> Block {
  shapes: List<Html> = [
    svg.text("title", 0.0, 10.0, wording.title),
    svg.text("prose muted flush-right", width, 13.0, wording.size(study)),
  ]
  Block { width, height: line_height, shapes }
}

fn banner(study: Study, analysis: Analysis) -> Block {
  inset = 18.0
  tone = analysis.findings()?.verdict.name else "incomplete"
  explanation = paragraph(wording.explanation(study, analysis), inset, 42.0)
  area = Rect { left: 0.0, top: 0.0, width, height: 42.0 + explanation.height }
  shapes: List<Html> = [
    svg.rect("wash {tone}", area),
    svg.rect(tone, Rect { ..area, width: 5.0 }),
    svg.text("heading {tone}", inset, 20.0, wording.headline(analysis)),
  ]
  Block { width, height: area.height, shapes: shapes + explanation.shapes }
}

fn paragraph(text: Str, x: F64, y: F64) -> Block {
  lines = wrapping.at_spaces(text, width - 2.0 * x, word => svg.text_width(word))
  shapes =
    List.filled_by(lines.size, at => svg.text("prose", x, y + line_height * F64(at), lines[at]))
  Block { width, height: line_height * F64(lines.size), shapes }
}

fn legend(shading: Shaded?) -> Block {
  (y, key_width) = (10.0, 170.0)
  keys = [
    ("cell-average", "inspector's average"),
    ("part-average", "part's average"),
    ("overall-average", "overall average"),
  ]
  var shapes: List<Html> = [svg.text("heading", 0.0, y, "A dot for every reading")]
  for at, (class, label) in keys {
    x = width - key_width * F64(keys.size - at)
    shapes.push(svg.level_line(class, x, x + 24.0, y))
    shapes.push(svg.text("muted", x + 32.0, y, label))
  }

  if shading is some(shaded) {
    x = width - key_width * F64(keys.size) - shaded.key_width
    swatch = Rect { left: x, top: y - 6.0, width: 24.0, height: 12.0 }
    shapes.push(svg.rect("key {chart.shading_class}", swatch))
    shapes.push(svg.text("muted", x + 32.0, y, shaded.label))
  }

  Block { width, height: 24.0, shapes }
}

fn bars(found: Findings, percents: [Percent]) -> Block {
  (left, full_width, row_height) = (340.0, 700.0, 28.0)
  var shapes: List<Html> = [svg.text("heading", 0.0, 18.0, "Each source's share of the variance")]
  var top = 38.0
  for at, source in Source.all {
    track = Rect { left, top, width: full_width, height: line_height }
    length = full_width * F64(percents[at].units) / F64(shares.hundred.units)
    y = track.middle().y
    shapes.append([
      svg.text("prose strong", 0.0, y, source.label),
      svg.text("prose muted", 96.0, y, wording.meaning(source, found)),
      svg.rect("track", track),
      svg.rect("bar {source.name}", Rect { ..track, width: length }),
      svg.text("prose strong flush-right", width, y, "{percents[at]}%"),
    ])
    top += row_height
  }

  Block { width, height: top, shapes }
}

fn struggle_list(study: Study, found: Findings) -> Block {
  y = line_height / 2.0
  title = svg.text("heading", 0.0, y, "Who struggles with which parts")
  var blocks: List<Block> = [Block { width, height: line_height, shapes: [title] }]
  for inspector in found.unvarying {
    blocks.push(paragraph(wording.unvarying_sentence(study, inspector), 0.0, y))
  }

  if found.struggles.is_empty() { blocks.push(paragraph(wording.no_struggles, 0.0, y)) }

  badge = Rect { left: 0.0, top: 2.0, width: 28.0, height: 16.0 }
  for at, struggle in found.struggles {
    var entry = paragraph(wording.struggle_sentence(study, struggle), badge.right() + 10.0, y)
    entry.shapes.push(svg.rect("struggle", badge))
    entry.shapes.push(svg.text("flag centered", badge.middle().x, y, "{at + 1}"))
    blocks.push(entry)
  }

  svg.stack(blocks, 6.0)
}
