// The frame that both panels draw in: time runs across, and depth hangs down from a waterline.
import markup
import ./axes { Axis }
import ./svg { Font, Pen, Point }

pub data Plot { time: Axis, depth: Axis, top: F64, bottom: F64 }

pub fn Plot.x(self, moment: F64) -> F64 { @time.place(moment, svg.left, svg.right) }

pub fn Plot.y(self, depth: F64) -> F64 { @depth.place(depth, @top, @bottom) }

pub fn Plot.point(self, moment: F64, depth: F64) -> Point { Point { x: @x(moment), y: @y(depth) } }

// Joins both ends of a curve to the waterline, to make an area of it.
pub fn Plot.hang(self, curve: [Point]) -> List<Point> {
  var outline = copy curve
  outline.push(Point { x: curve[curve.size - 1].x, y: @top })
  outline.push(Point { x: curve[0].x, y: @top })
  outline
}

pub fn Plot.grid(self) -> Html {
  pen = Pen { color: svg.faint }
  font = Font { size: 12.0, color: svg.muted, anchor: :end }
  var parts = List<Html>()
  for tick in @depth.ticks {
    y = @y(tick.value)
    parts.push(svg.line(svg.left, y, svg.right, y, pen))
    parts.push(svg.text(svg.left - 8.0, y + 4.0, tick.label, font))
  }

  for tick in @time.ticks {
    x = @x(tick.value)
    parts.push(svg.line(x, @bottom, x, @bottom + 5.0, Pen { color: svg.muted }))
    parts.push(svg.text(x, @bottom + 20.0, tick.label, Font { ..font, anchor: :middle }))
  }

  Html.join(parts)
}

pub fn Plot.waterline(self) -> Html {
  svg.line(svg.left, @top, svg.right, @top, Pen { color: svg.ink, width: 1.2 })
}

pub fn heading(words: Str) -> Html {
  svg.text(svg.left, 24.0, words, Font { size: 17.0, is_bold: true })
}
