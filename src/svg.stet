// The few SVG shapes that the picture is made of. Their classes are defined in style.html.
import markup
import unicode

const style: Html = embed "style.html"

pub data Point { x: F64, y: F64 }

pub data Rect { left: F64, top: F64, width: F64, height: F64 }

pub fn Rect.right(self) -> F64 { @left + @width }

pub fn Rect.middle(self) -> Point { Point { x: @left + @width / 2.0, y: @top + @height / 2.0 } }

// Shapes that are drawn from an origin of their own, and the room that they need.
pub data Block { width: F64, height: F64, shapes: List<Html> }

// Text is fitted without knowing the viewer's font, so this errs on the wide side for most names.
pub fn text_width(content: Str) -> F64 { F64(unicode.display_width(content)) * 7.5 }

fn number(value: F64) -> Text { value.to_fixed(1).without_trailing_zeros() }

// The text is centered on `y`. That's done by `dy`, since many viewers ignore dominant-baseline.
pub fn text(class: Str, x: F64, y: F64, content: Str) -> Html {
  "<text class='{class}' dy='.35em' x='{number(x)}' y='{number(y)}'>{content}</text>\n"
}

// Text that reads from the bottom up.
pub fn turned_text(class: Str, x: F64, y: F64, content: Str) -> Html {
  "<g transform='rotate(-90 {number(x)} {number(y)})'>{text(class, x, y, content)}</g>\n"
}

pub fn rect(class: Str, area: Rect) -> Html {
  (x, y, width, height) =
    (number(area.left), number(area.top), number(area.width), number(area.height))
  "<rect class='{class}' x='{x}' y='{y}' width='{width}' height='{height}'/>\n"
}

pub fn line(class: Str, points: [Point]) -> Html {
  path = points.map(point => "{number(point.x)},{number(point.y)}").join(" ")
  "<polyline class='{class}' points='{path}'/>\n"
}

pub fn level_line(class: Str, left: F64, right: F64, y: F64) -> Html {
  line(class, [Point { x: left, y }, Point { x: right, y }])
}

pub fn dot(class: Str, x: F64, y: F64, tooltip: Str) -> Html {
  "<circle class='{class}' cx='{number(x)}' cy='{number(y)}' r='3.4'><title>{tooltip}</title></circle>\n"
}

// Puts the blocks one below another.
pub fn stack(blocks: [Block], gap: F64) -> Block {
  var stacked = Block { width: 0.0, height: 0.0, shapes: [] }
  for at, block in blocks {
    if at > 0 { stacked.height += gap }
    stacked.shapes.push(
      "<g transform='translate(0 {number(stacked.height)})'>\n{block.shapes}</g>\n"
    )
    stacked.width = max(stacked.width, block.width)
    stacked.height += block.height
  }

  stacked
}

pub fn document(title: Str, content: Block, border: F64) -> Text {
  (width, height) = (number(content.width + 2.0 * border), number(content.height + 2.0 * border))
  page: Html = """
    <svg xmlns='http://www.w3.org/2000/svg' width='{width}' height='{height}' viewBox='0 0 {width} {height}'>
    <title>{title}</title>
    {style}<rect class='paper' width='100%' height='100%'/>
    <g transform='translate({number(border)} {number(border)})'>
    {content.shapes}</g>
    </svg>

    """
  page.xml()
}
