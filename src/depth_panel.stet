// The first panel: depth below the last peak, by date.
import markup
import ./axes
import ./episodes { Episode }
import ./history { History }
import ./plot { Plot }
import ./svg { Block, Font, Pen, Point }

const loss_color = "#7d8fa3"
const value_color = "#f3e6c8"
const value_pen = Pen { color: "#94762f" }

pub fn draw(history: History) -> Block {
  value_depths = history.value_depths()
  deepest = (value_depths + history.drawdowns.depths).max() else panic("a fund has valuations")
  frame = Plot {
    time: axes.calendar(history.date(0), history.date(history.last())),
    depth: axes.depth(deepest),
    top: 72.0,
    bottom: 372.0,
  }

  value_curve = trace_depths(frame, history, value_depths, 0, history.last())
  var parts: List<Html> = [
    plot.heading("Depth below the last peak"),
    legend(),
    svg.area(frame.hang(value_curve), value_color),
    frame.grid(),
  ]

  for episode in history.drawdowns.episodes {
    parts.push(episode_area(frame, history, episode, loss_color))
  }

  parts.push(svg.curve(value_curve, value_pen))
  parts.push(frame.waterline())
  Block { height: frame.bottom + 44.0, body: Html.join(parts) }
}

fn trace_depths(frame: Plot, history: History, depths: [F64], from: Size, to: Size) -> List<Point> {
  List.filled_by(
    to - from + 1,
    at => frame.point(axes.day(history.date(from + at)), depths[from + at]),
  )
}

fn episode_area(frame: Plot, history: History, episode: Episode, color: Str) -> Html {
  curve = trace_depths(frame, history, history.drawdowns.depths, episode.peak, history.end(episode))
  svg.area(frame.hang(curve), color, 0.85)
}

fn legend() -> Html {
  font = Font { color: svg.muted }
  second = svg.left + 290.0
  Html.join([
    svg.box(svg.left, 37.0, svg.left + 24.0, 49.0, loss_color, 0.85),
    svg.text(svg.left + 32.0, 48.0, "Investment loss, excluding payments", font),
    svg.box(second, 37.0, second + 24.0, 49.0, value_color),
    svg.line(second, 49.0, second + 24.0, 49.0, value_pen),
    svg.text(
      second + 32.0,
      48.0,
      "Fall in the fund's value. Any gap between the two comes from money paid out or in.",
      font,
    ),
  ])
}
