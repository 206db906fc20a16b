// The first panel: depth below the last peak, by date.
import markup
import ./axes { Axis }
import ./episodes { Episode }
import ./history { History }
import ./lanes { Extent }
import ./percent
import ./plot { Plot }
import ./svg { Block, Font, Pen, Point }
import ./time_words
import ./worst { Ranked }

const loss_color = "#7d8fa3"
const value_color = "#f3e6c8"
const value_pen = Pen { color: "#94762f" }
const name_font = Font { size: 14.0, is_bold: true }

const lane_height = 46.0
const plot_height = 300.0

// What's written above one of the worst episodes, over a bar that spans it.
data Label { name: Text, outcome: Text, bar: Extent, words: Extent }

pub fn draw(history: History, worst: [Ranked]) -> Block {
  opening = history.opening
  calendar = axes.calendar(history.date(opening), history.date(history.last()))
  labels = worst.map(ranked => label_for(ranked, history, calendar))
  label_lanes = lanes.assign(labels.map(label => label.extent()))
  top = 72.0 + F64(lanes.count(label_lanes)) * lane_height
  value_depths = history.value_depths()
  deepest = (value_depths[opening..] + history.drawdowns.depths[opening..]).max()
    else panic("a period has valuations")
  frame = Plot { time: calendar, depth: axes.depth(deepest), top, bottom: top + plot_height }
  value_curve = trace_depths(frame, history, value_depths, opening, history.last())
  var parts: List<Html> = [
    plot.heading("Depth below the last peak"),
    legend(),
    svg.area(frame.hang(value_curve), value_color),
    frame.grid(),
  ]

  for episode in history.episodes() {
    color = worst.first_where(ranked => ranked.episode == episode)?.color else loss_color
    parts.push(episode_area(frame, history, episode, color))
  }

  loss_curve = trace_depths(frame, history, history.drawdowns.depths, opening, history.last())
  parts.push(value_line(value_curve, loss_curve))
  parts.push(frame.waterline())
  for at, ranked in worst {
    parts.push(labels[at].draw(frame, label_lanes[at], ranked.color))
    if ranked.episode.low < opening { continue }
    low = frame.point(axes.day(history.date(ranked.episode.low)), ranked.episode.depth)
    parts.push(svg.dot(low, ranked.color, "white"))
  }

  Block { height: frame.bottom + 44.0, body: Html.join(parts) }
}

fn trace_depths(frame: Plot, history: History, depths: [F64], from: Size, to: Size) -> List<Point> {
  List.filled_by(
    to - from + 1,
    at => frame.point(axes.day(history.date(from + at)), depths[from + at]),
  )
}

// Where contributions hide a loss, the line runs inside a colored area, so it has a white edge
// there.
fn value_line(value: [Point], loss: [Point]) -> Html {
  // With several points to a pixel, a full-width line would blot out the areas.
  pen = if value.size > 2000 { Pen { ..value_pen, width: 0.3 } } else { value_pen }
  edge = Pen { color: "white", width: pen.width * 4.0 }
  edges = stretches_inside(value, loss).map(stretch => svg.curve(stretch, edge))
  Html.join(edges + [svg.curve(value, pen)])
}

// Each run of steps that start or end with the value at least a pixel above the loss.
fn stretches_inside(value: [Point], loss: [Point]) -> List<List<Point>> {
  is_inside = List.filled_by(value.size, at => loss[at].y - value[at].y >= 1.0)
  var stretches = List<List<Point>>()
  for at in 1..value.size {
    if not is_inside[at - 1] and not is_inside[at] { continue }
    if at > 1 and is_inside[at - 1] and edit stretches.last() is some(stretch) {
      stretch.push(value[at])
    } else {
      stretches.push([value[at - 1], value[at]])
    }
  }

  stretches
}

fn episode_area(frame: Plot, history: History, episode: Episode, color: Str) -> Html {
  depths = history.drawdowns.depths
  curve = trace_depths(frame, history, depths, history.start(episode), history.end(episode))
  svg.area(frame.hang(curve), color, 0.85)
}

fn label_for(ranked: Ranked, history: History, calendar: Axis) -> Label {
  episode = ranked.episode
  remark = if episode.low < history.opening { " (low came earlier)" } else { "" }
  name = "#{ranked.rank}: {percent.of_depth(history.left(episode.low))}{remark}"
  outcome = time_words.outcome(history.days_to_recover(episode))
  bar = Extent {
    left: calendar.place(axes.day(history.date(history.start(episode))), svg.left, svg.right),
    right: calendar.place(axes.day(history.date(history.end(episode))), svg.left, svg.right),
  }

  width = max(svg.text_width(name, name_font), svg.text_width(outcome))
  Label { name, outcome, bar, words: lanes.around(bar.middle(), width) }
}

fn Label.extent(self) -> Extent {
  Extent { left: min(@bar.left, @words.left), right: max(@bar.right, @words.right) }
}

fn Label.draw(self, frame: Plot, lane: Size, color: Str) -> Html {
  y = frame.top - 7.0 - F64(lane) * lane_height
  font = Font { color, anchor: :middle }
  Html.join([
    svg.box(@bar.left, y, @bar.right, frame.bottom, color, 0.06),
    svg.line(@bar.left, y, @bar.right, y, Pen { color, width: 3.0 }),
    svg.text(@words.middle(), y - 23.0, @name, Font { ..name_font, color, anchor: :middle }),
    svg.text(@words.middle(), y - 8.0, @outcome, font),
  ])
}

fn legend() -> Html {
  font = Font { color: svg.muted }
  second = svg.left + 290.0
  Html.join([
    svg.box(svg.left, 37.0, svg.left + 24.0, 49.0, loss_color, 0.85),
    svg.text(svg.left + 32.0, 48.0, "Investment loss, excluding payments", font),
    svg.box(second, 37.0, second + 24.0, 49.0, value_color),
    svg.line(second, 49.0, second + 24.0, 49.0, value_pen),
    svg.text(
      second + 32.0,
      48.0,
      "Fall in the fund's value. Any gap between the two comes from money paid out or in.",
      font,
    ),
  ])
}
