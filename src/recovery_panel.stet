// The second panel: the worst episodes, lined up from their starts.
import markup
import time { Date }
import ./axes
import ./benchmark { Benchmark, Comparison }
import ./date_words
import ./history { History }
import ./lanes
import ./percent
import ./plot { Plot }
import ./svg { Block, Font, Pen, Point }
import ./time_words
import ./track { Track }
import ./worst { Ranked }

const row_height = 21.0
const lane_height = 16.0
const plot_height = 260.0

data Course { name: Text, color: Text, start: Date, fund: Track, comparison: Comparison? }

pub fn draw(history: History, worst: [Ranked], benchmark: Benchmark?) -> Block {
  require not worst.is_empty()

  courses = worst.map(ranked => course_for(ranked, history, benchmark))
  tracks =
    courses.map(course => course.fund) + courses.filter_map(course => course.comparison?.track)
  longest = tracks.map(each => each.end().days).max() else panic("there's an episode")
  deepest = tracks.map(each => each.deepest().depth).max() else panic("there's an episode")
  elapsed = axes.elapsed(longest)

  // Each recovery is tagged above the point where it reaches the waterline.
  recovered = courses.filter(course => course.fund.days_to_recover is not none)
  tags = recovered.map(course => {
    lanes.around(elapsed.place(F64(course.fund.end().days), svg.left, svg.right), 12.0)
  })

  tag_lanes = lanes.assign(tags)
  top = 52.0 + F64(courses.size) * row_height + F64(lanes.count(tag_lanes)) * lane_height
  frame = Plot { time: elapsed, depth: axes.depth(deepest), top, bottom: top + plot_height }
  var parts: List<Html> = [
    plot.heading("The recoveries, lined up from their peaks"),
    frame.grid(),
    frame.waterline(),
  ]

  // The worst is drawn last, so that it's on top.
  for at, course in reverse courses {
    y = 48.0 + F64(at) * row_height
    parts.push(course.key(y))
    if benchmark is not none { parts.push(course.draw_benchmark(frame, y)) }
    parts.push(draw_track(frame, course.fund, course.pen()))
  }

  for at, course in recovered {
    y = top - 10.0 - F64(tag_lanes[at]) * lane_height
    parts.push(svg.text(tags[at].middle(), y, course.name, Font {
      ..course.font(),
      anchor: :middle,
    }))
  }

  for course in courses {
    if course.fund.days_to_recover is none { parts.push(course.unfinished_tag(frame)) }
  }

  Block { height: frame.bottom + 44.0, body: Html.join(parts) }
}

fn course_for(ranked: Ranked, history: History, benchmark: Benchmark?) -> Course {
  start = history.date(ranked.episode.peak)
  low = history.date(ranked.episode.low)
  end = history.date(history.end(ranked.episode))
  Course {
    name: "#{ranked.rank}",
    color: ranked.color,
    start,
    fund: track.of_fund(history, ranked.episode),
    comparison: if benchmark is some(supplied) { supplied.compare(start, low, end) } else { none },
  }
}

fn Course.pen(self) -> Pen { Pen { color: @color, width: 2.4 } }

fn Course.font(self) -> Font { Font { color: @color, is_bold: true } }

// The line ends in a solid dot if it recovered, and a hollow one if it didn't.
fn draw_track(frame: Plot, track: Track, pen: Pen) -> Html {
  curve = track.samples.map(sample => frame.point(F64(sample.days), sample.depth))
  fill = if track.days_to_recover is none { "white" } else { pen.color }
  Html.join([svg.curve(curve, pen), svg.dot(curve[curve.size - 1], fill, pen.color)])
}

fn Course.unfinished_tag(self, frame: Plot) -> Html {
  end = frame.point(F64(@fund.end().days), @fund.end().depth)
  svg.text(end.x + 9.0, end.y + 4.5, @name, @font())
}

fn Course.key(self, y: F64) -> Html {
  fund = "Fund: {percent.of_depth(@fund.left)}, {time_words.outcome(@fund.days_to_recover)}"
  Html.join([
    svg.text(svg.left, y, "{@name} from {date_words.full(@start)}", @font()),
    key_entry(svg.left + 170.0, y, @pen(), fund),
  ])
}

// Draws its line in the plot, and its entry in the key at `y`.
fn Course.draw_benchmark(self, frame: Plot, y: F64) -> Html {
  pen = Pen { color: @color, width: 1.4, is_dashed: true }
  x = svg.left + 480.0
  comparison = @comparison else return key_entry(x, y, pen, "Benchmark: no data for these dates")
  entry = key_entry(x, y, pen, describe(comparison, @start))
  if not comparison.track.has_fall() { return entry }
  Html.join([entry, draw_track(frame, comparison.track, pen)])
}

// It gives the benchmark's own dates, since they may not be the fund's.
fn describe(comparison: Comparison, start: Date) -> Text {
  since = if comparison.from == start { "" } else { " from {date_words.full(comparison.from)}" }
  until = date_words.full(comparison.to)
  if not comparison.track.has_fall() {
    return "Benchmark{since}: never below its start up to {until}"
  }

  days = comparison.track.days_to_recover
  outcome = if days is none { "not recovered by {until}" } else { time_words.outcome(days) }
  "Benchmark{since}: {percent.of_depth(comparison.track.left)}, {outcome}"
}

fn key_entry(x: F64, y: F64, pen: Pen, words: Str) -> Html {
  Html.join([svg.line(x, y - 4.5, x + 24.0, y - 4.5, pen), svg.text(x + 32.0, y, words)])
}
