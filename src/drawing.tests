// Reads an SVG's text back for the other tests, and locates each mark as a person would, by the
// axes.

// A whole picture, or some of its lines.
pub data Drawing { source: Text }

pub data Element { source: Text }

// Finds the elements whose list of classes starts with `class`.
pub fn Drawing.elements(self, class: Str) -> List<Element> {
  lines = @source.lines().filter(line => line.contains("class='{class}"))
  lines.map(line => Element { source: line })
}

// Returns all of the text that's shown.
pub fn Drawing.words(self) -> Text {
  @elements("")
    .filter(element => element.source.contains("<text"))
    .map(text => text.label())
    .join(" ")
}

// Returns all that's seen without pointing at anything.
pub fn Drawing.without_tooltips(self) -> List<Text> {
  @source.lines().map(line => line.cut_text("<title>").0)
}

// Each group has its own origin.
fn Drawing.groups(self) -> List<Drawing> {
  @source.split_text("<g transform='translate(").map(group => Drawing { source: group })
}

fn Drawing.is_chart_row(self) -> Bool { @source.contains("class='part-tier") }

// Each row of the chart has its own axes.
pub fn Drawing.chart_rows(self) -> List<Drawing> { @groups().filter(group => group.is_chart_row()) }

pub fn Drawing.name_under(self, tier: Str, x: F64) -> Text? {
  boxes = @elements("{tier}-tier")
  box = try boxes.first_where(drawn => drawn.spans(x))
  @elements("{tier}-name").first_where(name => box.spans(name.number("x")))?.label()
}

// Returns the names of the part and the inspector, as in "P3 Ben".
pub fn Drawing.names_under(self, x: F64) -> Text {
  "{@name_under("part", x) else "nothing"} {@name_under("inspector", x) else "nobody"}"
}

// Returns each part's name and the call under it, as in "P3 too low".
pub fn Drawing.calls(self) -> List<Text> {
  @chart_rows().flat_map(row => row.elements("call-name").map(call => {
    "{row.name_under("part", call.number("x")) else "nothing"} {call.label()}"
  }))
}

// Returns the names under each shaded column, and the label on top of it, as in "P3 Ben 1/2".
pub fn Drawing.flags(self, class: Str) -> List<Text> {
  @chart_rows().flat_map(row => row.elements("shade {class}").map(shade => {
    [flag] = row.elements("flag").filter(label => shade.spans(label.number("x")))
      else panic("a column has one label")
    "{row.names_under(flag.number("x"))} {flag.label()}"
  }))
}

// A bar is read with the label to its left, the track behind it and the share to its right.
pub data Bar { label: Text, percent_of_track: F64, share: Text }

pub fn Drawing.bars(self) -> List<Bar> {
  @groups().flat_map(group => group.elements("bar ").map(bar => group.read_bar(bar)))
}

fn Drawing.read_bar(self, bar: Element) -> Bar {
  (left, top) = (bar.number("x"), bar.number("y"))
  beside =
    @elements("prose strong").filter(text => top < text.number("y") < top + bar.number("height"))
  [label, share] =
    beside.sorted_by(text => text.number("x")) else panic("a bar has a label and a share")
  track = @elements("track")
      .first_where(rect => rect.number("x") == left and rect.number("y") == top)
    else panic("a bar has a track")
  percent_of_track = 100.0 * bar.number("width") / track.number("width")
  Bar { label: label.label(), percent_of_track, share: share.label() }
}

// Returns the first line of each sentence below the chart, by the number beside it.
pub fn Drawing.numbered_notes(self) -> Map<Text, Text> {
  notes =
    @groups().filter(group => not group.is_chart_row() and not group.elements("flag").is_empty())
  Map.of(notes, note => (note.elements("flag")[0].label(), note.elements("prose")[0].label()))
}

pub fn Drawing.value_at(self, y: F64) -> F64 {
  ticks = @elements("tick")
    .map(tick => (tick.number("y"), tick.label().to_float() else panic("not a number")))
  ((bottom, lowest), (top, highest)) = (ticks[0], ticks[ticks.size - 1])
  lowest + (highest - lowest) * (y - bottom) / (top - bottom)
}

pub fn Element.between(self, before: Str, after: Str) -> Text {
  rest = @source.cut_text(before).1 else panic("the element lacks that")
  rest.cut_text(after).0
}

pub fn Element.number(self, name: Str) -> F64 {
  @between(" {name}='", "'").to_float() else panic("not a number")
}

// Returns the x and the y of each point on a line.
pub fn Element.points(self) -> List<(F64, F64)> {
  @between("points='", "'").words().map(point => {
    [x, y] = point.split(',').filter_map(number => number.to_float()) else panic("not a point")
    (x, y)
  })
}

pub fn Element.label(self) -> Text {
  content = @between("<text", "<").cut('>').1 else panic("not a text element")
  content.replace("&#39;", "'").replace("&amp;", "&")
}

fn Element.spans(self, x: F64) -> Bool { @number("x") < x < @number("x") + @number("width") }
