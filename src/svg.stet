// The shapes that the chart is built from, and the page that it's laid out on.
import markup
import unicode

// Everything is drawn between these two margins.
pub const left = 76.0
pub const right = 1056.0
const page_width = 1100

pub const ink = "#1f2933"
pub const muted = "#5f6c7b"
pub const faint = "#e1e5ea"

pub data Point { x: F64, y: F64 }

pub type Anchor = start | middle | end

pub data Font {
  size: F64 = 13.0,
  color: Text = ink,
  is_bold: Bool = false,
  anchor: Anchor = :start,
}

pub data Pen { color: Text, width: F64 = 1.0, is_dashed: Bool = false }

// A strip of the page. Its body is drawn as if its top were at y = 0.
pub data Block { height: F64, body: Html }

fn number(value: F64) -> Text { value.to_fixed(1) }

fn coordinates(points: [Point]) -> Text {
  points.map(point => "{number(point.x)},{number(point.y)}").join(" ")
}

// A generous guess, since the viewer chooses the font.
pub fn text_width(words: Str, font: Font = Font {}) -> F64 {
  F64(unicode.display_width(words)) * font.size * if font.is_bold { 0.6 } else { 0.54 }
}

pub fn text(x: F64, y: F64, words: Str, font: Font = Font {}) -> Html {
  weight = if font.is_bold { 700 } else { 400 }
  """
    <text x="{number(x)}" y="{number(y)}" font-size="{number(font.size)}" font-weight="{weight}" fill="{font.color}" text-anchor="{font.anchor.name}">{words}</text>

    """
}

pub fn curve(points: [Point], pen: Pen) -> Html {
  dashes = if pen.is_dashed { "5 4" } else { "none" }
  """
    <polyline points="{coordinates(points)}" fill="none" stroke="{pen.color}" stroke-width="{number(pen.width)}" stroke-dasharray="{dashes}" stroke-linejoin="round"/>

    """
}

pub fn line(x1: F64, y1: F64, x2: F64, y2: F64, pen: Pen) -> Html {
  curve([Point { x: x1, y: y1 }, Point { x: x2, y: y2 }], pen)
}

pub fn area(points: [Point], color: Str, opacity: F64 = 1.0) -> Html {
  "<polygon points=\"{coordinates(points)}\" fill=\"{color}\" fill-opacity=\"{opacity}\"/>\n"
}

pub fn box(x1: F64, y1: F64, x2: F64, y2: F64, color: Str, opacity: F64 = 1.0) -> Html {
  corners = [(x1, y1), (x2, y1), (x2, y2), (x1, y2)]
  area(corners.map(((x, y)) => Point { x, y }), color, opacity)
}

pub fn dot(center: Point, fill: Str, outline: Str) -> Html {
  """
    <circle cx="{number(center.x)}" cy="{number(center.y)}" r="4.5" fill="{fill}" stroke="{outline}" stroke-width="1.5"/>

    """
}

// Stacks the blocks down a white page.
pub fn document(title: Str, blocks: [Block]) -> Text {
  var groups = List<Html>(), height = 0.0
  for block in blocks {
    groups.push("<g transform=\"translate(0 {number(height)})\">\n{block.body}</g>\n")
    height += block.height
  }

  page: Html = """
    <svg xmlns="http://www.w3.org/2000/svg" width="{page_width}" height="{number(height)}" viewBox="0 0 {page_width} {number(height)}" font-family="Helvetica, Arial, sans-serif">
    <title>{title}</title>
    <rect width="100%" height="100%" fill="white"/>
    {groups}</svg>

    """
  page.xml()
}
