// The nested dot chart. Each part has a panel, in which each inspector has a column of dots.
import markup
import ./calls { Call, Calls }
import ./fraction { Fraction }
import ./limits { GivenNumber, Limits }
import ./scale { Scale }
import ./statistics { extremes, mean }
import ./study { Study }
import ./svg { Block, Point, Rect }

const plot_height = 340.0
const tier_height = 28.0
const flag_height = 16.0
const padding = 6.0
const narrowest_column = 28.0

// Repeats stand side by side, so that equal readings don't hide each other.
const dot_spacing = 7.0

// style.html has this many colors for inspectors.
const color_count = 6

// Only a chart with limits carries these styles.
const limit_style: Html = embed "limit_style.html"

// A guard band is shaded in the margin's style.
pub const shading_class = "margin"

// Shades a cell's column, and puts a short label on top of it.
pub data Flag { class: Text, label: Text }

// The keys are the positions of a part and an inspector.
pub type Flags = Map<(Size, Size), Flag>

// The labels go on opposite sides of their lines, so that they don't overlap if the limits are
// close.
table Side | title: Str    | label_drop: F64 {
  lower    | "Lower limit" | 9.0
  upper    | "Upper limit" | -9.0
}

type Place = on_scale | far_above | far_below
type LimitMark { side: Side, limit: GivenNumber, place: Place }

// What the shading around a limit stands for. Its key in the legend needs room for its label.
pub table Shaded | label: Str                     | key_width: F64 {
  margin         | "how far a reading can be off" | 260.0
  guard_band     | "guard band"                   | 170.0
}

// `reach` is how far it goes on each side of a limit.
pub data Shading { shows: Shaded, reach: Fraction }

pub type Chart {
  study: read Study,
  flags: read Flags,
  calls: Calls?,
  scale: Scale,
  limits: List<LimitMark>,
  pub readonly shading: Shading?,
  overall_average: Fraction,
  axis_width: F64,
  gutter_width: F64,  // The room on the right for the limits' labels, where they can't cover a dot.
  column_width: F64,
  name_width: F64,  // The room that the longest inspector's name needs.
  parts_per_row: Int,
}

// Parts that don't fit in `width` go on further rows, on the same scale. The chart is only wider
// than that if a single part is.
pub fn lay_out(study: Study, flags: Flags, width: F64, limits: Limits, calls: Calls?) -> Chart {
  values = study.all_values()
  (lowest, highest) = extremes(values)
  marks = mark_limits(limits, lowest, highest)
  on_scale = marks.filter(mark => mark.place == :on_scale).map(mark => mark.limit.value)
  scale = Scale.around(on_scale + [lowest, highest])
  axis_width = room_for(scale.ticks().map(tick => tick.label) + ["Inspector"])
  gutter_width = if marks.is_empty() { 0.0 } else { room_for(marks.map(mark => mark.label())) }
  available = width - axis_width - gutter_width

  (parts, inspectors) = (study.parts.size, F64(study.inspectors.size))
  most_dots =
    study.map_cells(cell => cell.size).flat_map(row => row).max() else panic("a study has a cell")
  flag_width = room_for(flags.map((_, flag) => copy flag.label)) - padding
  least_column = max(narrowest_column, max(flag_width, F64(most_dots) * dot_spacing + padding))
  call_width = if calls is none { 0.0 } else { room_for(Call.all.map(call => "{call.label}")) }
  least_panel = max(least_column * inspectors, max(room_for(study.parts), call_width))
  row_count = parts.ceil_div((available / least_panel).floor().to_int_clamped(1, parts))
  parts_per_row = parts.ceil_div(row_count)

  Chart {
    study,
    flags,
    calls,
    scale,
    limits: marks,
    shading: if on_scale.is_empty() { none } else { shading_for(limits, calls) },
    overall_average: mean(values),
    axis_width,
    gutter_width,
    column_width: max(least_panel, available / F64(parts_per_row)) / inspectors,
    name_width: room_for(study.inspectors),
    parts_per_row,
  }
}

// Stretching the scale to a limit that's further off than the readings' range would squash the
// dots.
fn mark_limits(limits: Limits, lowest: Fraction, highest: Fraction) -> List<LimitMark> {
  range = highest.sub(lowest)
  var marks = List<LimitMark>()
  for (side, given) in [(Side.lower, limits.lower), (Side.upper, limits.upper)] {
    limit = given else continue
    place: Place = if limit.value.exceeds(highest.add(range)) {
      :far_above
    } else if lowest.sub(range).exceeds(limit.value) {
      :far_below
    } else {
      :on_scale
    }

    marks.push(LimitMark { side, limit, place })
  }

  marks
}

// What's shaded is the distance that the calls go by. Returns none if there are no calls, or it's a
// guard band of zero.
fn shading_for(limits: Limits, calls: Calls?) -> Shading? {
  margin = try calls?.margin
  band = limits.guard_band else return Shading { shows: :margin, reach: margin.size() }
  if band.value == fraction.zero { return none }
  Shading { shows: :guard_band, reach: band.value }
}

fn LimitMark.label(self) -> Text {
  name = "{@side.title} {@limit.written}"
  match @place {
    :on_scale => name
    :far_above => "{name}, far above"
    :far_below => "{name}, far below"
  }
}

fn room_for(labels: [Text]) -> F64 {
  var widest = 0.0
  for label in labels { widest = max(widest, svg.text_width(label)) }
  widest + padding
}

pub fn Chart.draw(self) -> Block {
  parts = @study.parts.size
  var rows = List<Block>()
  for first in 0..parts by @parts_per_row {
    rows.push(@row(first, min(first + @parts_per_row, parts)))
  }

  var block = svg.stack(rows, 2.0 * flag_height)
  if not @limits.is_empty() { block.shapes.push(limit_style) }
  block
}

fn Chart.y(self, value: Fraction) -> F64 { (1.0 - @scale.position(value)) * plot_height }

fn Chart.turns_names(self) -> Bool { @name_width > @column_width }

fn Chart.inspector_tier_height(self) -> F64 {
  if @turns_names() { @name_width + padding } else { tier_height }
}

fn Chart.part_tier_top(self) -> F64 { plot_height + @inspector_tier_height() }

fn Chart.call_tier_top(self) -> F64 { @part_tier_top() + tier_height }

fn Chart.row_height(self) -> F64 {
  @call_tier_top() + if @calls is none { 0.0 } else { tier_height }
}

fn Chart.row(self, first_part: Size, end_part: Size) -> Block {
  panel_width = @column_width * F64(@study.inspectors.size)
  right = @axis_width + panel_width * F64(end_part - first_part)
  var shapes = @shades(right) + @axis(right)
  for part in first_part..end_part {
    left = @axis_width + panel_width * F64(part - first_part)
    shapes.append(@panel(part, Rect { left, top: 0.0, width: panel_width, height: plot_height }))
  }

  for mark in @limits { shapes.append(@limit_shapes(mark, right)) }
  Block { width: right + @gutter_width, height: @row_height(), shapes }
}

// Shades both sides of each limit that's drawn, as far as the plot's edge. A guard band can be too
// wide for a float, so it's cut off there first.
fn Chart.shades(self, right: F64) -> List<Html> {
  reach = @shading?.reach else return []
  @limits.filter(mark => mark.place == :on_scale).map(mark => {
    top = @y(@scale.nearest(mark.limit.value.add(reach)))
    bottom = @y(@scale.nearest(mark.limit.value.sub(reach)))
    svg.rect(shading_class, Rect {
      left: @axis_width,
      top,
      width: right - @axis_width,
      height: bottom - top,
    })
  })
}

fn Chart.limit_shapes(self, mark: LimitMark, right: F64) -> List<Html> {
  y = match mark.place {
    :on_scale => @y(mark.limit.value)
    :far_above => 0.0
    :far_below => plot_height
  }

  label = svg.text("limit-label", right + padding, y + mark.side.label_drop, mark.label())
  if mark.place != :on_scale { return [label] }
  [svg.level_line("limit", @axis_width, right + @gutter_width, y), label]
}

fn Chart.axis(self, right: F64) -> List<Html> {
  label_x = @axis_width - padding
  var shapes = List<Html>()
  for tick in @scale.ticks() {
    shapes.push(svg.level_line("grid", @axis_width, right, @y(tick.value)))
    shapes.push(svg.text("tick muted flush-right", label_x, @y(tick.value), tick.label))
  }

  if @calls is not none {
    shapes.push(svg.text("flush-right", label_x, @call_tier_top() + tier_height / 2.0, "Call"))
  }

  shapes + [
    svg.level_line("overall-average", @axis_width, right, @y(@overall_average)),
    svg.text("flush-right", label_x, plot_height + @inspector_tier_height() / 2.0, "Inspector"),
    svg.text("strong flush-right", label_x, @part_tier_top() + tier_height / 2.0, "Part"),
  ]
}

fn Chart.panel(self, part: Size, area: Rect) -> List<Html> {
  part_tier = Rect { ..area, top: @part_tier_top(), height: tier_height }
  var backdrop = tier_box("part", part_tier, @study.parts[part], false)
  if @calls is some(calls) {
    backdrop.append(call_box(Rect { ..part_tier, top: @call_tier_top() }, calls.parts[part].call))
  }

  var marks = List<Html>(), averages = List<Point>(), part_values = List<Fraction>()
  for inspector, name in @study.inspectors {
    column = Rect { ..area, left: area.left + @column_width * F64(inspector), width: @column_width }
    tier = Rect { ..column, top: plot_height, height: @inspector_tier_height() }
    backdrop.append(tier_box("inspector", tier, name, @turns_names()))
    if @flags.get((part, inspector)) is some(flag) {
      backdrop.append(flag.shapes(Rect { ..column, height: @part_tier_top() }))
    }

    values = @study.values(part, inspector)
    if values.is_empty() { continue }
    marks.append(@cell(part, inspector, column.middle().x))
    averages.push(Point { x: column.middle().x, y: @y(mean(values)) })
    part_values.append(values)
  }

  backdrop.push(svg.rect("frame", Rect { ..area, height: @part_tier_top() + tier_height }))
  if not part_values.is_empty() {
    backdrop.push(svg.level_line("part-average", area.left, area.right(), @y(mean(part_values))))
    backdrop.push(svg.line("link", averages))
  }

  backdrop + marks
}

// The label stands above the plot, where it can't cover a dot.
fn Flag.shapes(self, column: Rect) -> List<Html> {
  tab = Rect { ..column, top: -flag_height, height: flag_height }
  Point { x, y } = tab.middle()
  [
    svg.rect("shade {@class}", column),
    svg.rect(@class, tab),
    svg.text("flag centered", x, y, @label),
  ]
}

fn tier_box(tier: Str, area: Rect, name: Str, is_turned: Bool) -> List<Html> {
  Point { x, y } = area.middle()
  class = "{tier}-name centered"
  label = if is_turned { svg.turned_text(class, x, y, name) } else { svg.text(class, x, y, name) }
  [svg.rect("{tier}-tier", area), label]
}

fn call_box(area: Rect, call: Call) -> List<Html> {
  Point { x, y } = area.middle()
  [svg.rect("call-tier", area), svg.text("call-name centered {call.name}", x, y, call.label)]
}

fn Chart.cell(self, part: Size, inspector: Size, center: F64) -> List<Html> {
  color = "color-{inspector % color_count}"
  values = @study.values(part, inspector)
  (lowest, highest) = extremes(values)
  width = F64(values.size) * dot_spacing
  left = center - width / 2.0
  top = @y(highest) - dot_spacing / 2.0
  height = @y(lowest) - @y(highest) + dot_spacing

  var shapes: List<Html> = [
    svg.rect("range {color}", Rect { left, top, width, height }),
    svg.level_line("cell-average", left, left + width, @y(mean(values))),
  ]
  for repeat, reading in @study.cell(part, inspector) {
    x = left + (F64(repeat) + 0.5) * dot_spacing
    tooltip = "Part {reading.part}, {reading.inspector}: {reading.written} (line {reading.line})"
    shapes.push(svg.dot("reading {color}", x, @y(reading.value), tooltip))
  }

  shapes
}
