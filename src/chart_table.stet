// Draws a table in the chart: its title, its headings, and each row under a rule.
import markup
import ./plot
import ./svg { Anchor, Block, Font, Pen }

// `offset` is how far from the left margin the column's words are anchored.
pub data Heading { words: Text, offset: F64, anchor: Anchor }

pub fn starts_at(words: Str, offset: F64) -> Heading { Heading { words, offset, anchor: :start } }

pub fn ends_at(words: Str, offset: F64) -> Heading { Heading { words, offset, anchor: :end } }

pub data Cell { words: Text, font: Font }

// It has a cell for each heading.
pub data Line { cells: List<Cell>, rule_color: Text = svg.faint }

const header_y = 54.0
const row_height = 26.0

pub fn draw<T>(title: Str, headings: [Heading], rows: [T], line_for: fn(T) -> Line) -> Block {
  var parts: List<Html> = [plot.heading(title)]
  for heading in headings {
    parts.push(heading.write(header_y, heading.words, Font { color: svg.muted }))
  }

  var y = header_y
  for row in rows {
    line = line_for(row)
    parts.push(svg.line(svg.left, y + 8.0, svg.right, y + 8.0, Pen { color: line.rule_color }))
    y += row_height
    for at, cell in line.cells { parts.push(headings[at].write(y, cell.words, cell.font)) }
  }

  Block { height: y + 28.0, body: Html.join(parts) }
}

fn Heading.write(self, y: F64, words: Str, font: Font) -> Html {
  svg.text(svg.left + @offset, y, words, Font { ..font, anchor: @anchor })
}
