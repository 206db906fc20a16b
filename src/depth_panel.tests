// These tests read the first panel back from the SVG, and compare it with the model of a market.
import ./chart
import ./market { Close, Closes, Market }
import ./picture { Mark, Panel, Reading, Scales, is_near, only }
import ./worst

data Drawn { model: Market, labeled: List<Episode>, panel: Panel, scales: Scales }

fn Drawn.new(model: Market, count: worst.Count) -> Drawn {
  panel = picture.panel(chart.render("", model.history(), none, count), "Depth below the last peak")
  Drawn { model, labeled: model.worst(count), panel, scales: panel.scales(picture.read_date) }
}

fn Drawn.time(self, at: Int) -> F64 { picture.day_of(@model.date(at)) }

fn Drawn.readings(self, depths: [F64], from: Int, to: Int) -> List<Reading> {
  List.filled_by(to - from + 1, at => Reading { time: @time(from + at), depth: depths[from + at] })
}

// The outline of the area between a curve and the waterline.
fn filled(curve: [Reading]) -> List<Reading> {
  ends = [curve[curve.size - 1], curve[0]]
  curve + ends.map(end => Reading { ..end, depth: 0.0 })
}

fn Drawn.start(self, episode: Episode) -> Int { max(episode.peak, @model.opening) }

fn Drawn.areas(self) -> List<Mark> { @scales.plotted(@panel.all("polygon")) }

fn Drawn.key(self, tag: Str, words: Str) -> Mark { @panel.swatch(tag, @panel.text(words)) }

fn Drawn.label(self, at: Int) -> Mark { @panel.text("#{at + 1}: ") }

// The value's area comes first, so that it's behind the episodes.
fn Drawn.expect_value(self) {
  curve = @readings(market.depths(@model.values()), @model.opening, @model.last())
  area = @areas()[0]
  expect @scales.shows(area, filled(curve))
  expect area.fill == @key("polygon", "Fall in the fund").fill and area.opacity == 1.0

  stroke = @key("polyline", "Fall in the fund").stroke
  lines = @scales.plotted(@panel.all("polyline")).filter(line => line.stroke == stroke)
  expect @scales.shows(only(lines), curve)
}

// The value's line has a white edge on just the steps with an end inside an episode's area. The
// edge is painted over the areas, and under the line.
fn Drawn.expect_edges(self) {
  stroke = @key("polyline", "Fall in the fund").stroke
  line = only(@scales.plotted(@panel.all("polyline")).filter(each => each.stroke == stroke))
  edges = @panel.all("polyline").filter(each => each.stroke == "white")
  for edge in edges {
    expect edge.size >= line.size + 2.0
    expect @areas().all(area => @order(area) < @order(edge)) and @order(edge) < @order(line)
  }

  losses = market.depths(@model.prices())[@model.opening..]
  for at in 1..line.spots.size {
    step = line.spots[at - 1..=at]
    has_edge = edges.any(edge => step.all(spot => edge.spots.has(spot)))
    inside = max(@scales.y(losses[at - 1]) - step[0].y, @scales.y(losses[at]) - step[1].y)
    expect is_near(inside, 1.0) or has_edge == (inside > 1.0)
  }
}

fn Drawn.order(self, mark: Mark) -> Int { @panel.marks.find(mark) else panic("it's drawn") }

// Every episode is filled in, in its label's color if it has one, and nothing else is.
fn Drawn.expect_episodes(self) {
  depths = market.depths(@model.prices())
  areas = @areas()
  expect areas.size == 1 + @model.episodes().size
  for at, episode in @model.episodes() {
    area = areas[at + 1]
    key = @labeled.find(episode).map(rank => @label(rank)) else @key("polygon", "Investment loss")
    expect @scales.shows(area, filled(@readings(depths, @start(episode), @model.end(episode))))
    expect area.fill == key.fill and area.opacity > 0.5
  }
}

// A label gives the depth and the outcome, over a bar that spans the episode. A dot marks the low,
// or else the label says that it came before the period.
fn Drawn.expect_labels(self) {
  expect @panel.marks.count(mark => mark.words.starts_with("#")) == @labeled.size
  for at, episode in @labeled {
    color = @label(at).fill
    texts = @panel.all("text").filter(text => text.fill == color)
    is_earlier = episode.low < @model.opening
    expect texts.map(text => text.words) == [
      "#{at + 1}: {market.depth_words(episode.depth)}{if is_earlier { " (low came earlier)" } else { "" }}",
      time_words.outcome(@model.days_to_recover(episode)),
    ]

    bar = only(@panel.all("polyline").filter(line => line.stroke == color)).spots
    expect is_near(bar[0].x, @scales.x(@time(@start(episode))))
    expect is_near(bar[1].x, @scales.x(@time(@model.end(episode))))
    reach = if is_earlier { 140.0 } else { 80.0 }  // The remark makes a label wider.
    expect texts.all(text => bar[0].x - reach < text.spot().x < bar[1].x + reach)
    expect texts.all(text => bar[0].y - 30.0 < text.spot().y < bar[0].y)

    // The band under the bar is faint, since it's painted over the areas.
    band = only(@panel.all("polygon").filter(box => box.fill == color and box.spot() == bar[0]))
    expect band.opacity < 0.2

    dots = @panel.all("circle").filter(circle => circle.fill == color)
    low = Reading { time: @time(episode.low), depth: episode.depth }
    expect if is_earlier { dots.is_empty() } else { @scales.shows(only(dots), [low]) }
  }
}

fn expect_drawn(model: Market, count: worst.Count) {
  drawn = Drawn(model, count)
  expect drawn.scales.are_even()
  drawn.expect_value()
  drawn.expect_edges()
  drawn.expect_episodes()
  drawn.expect_labels()
}

test "the first panel shows the sample's value, episodes and labels" {
  expect_drawn(market.sample(), each(1, 3, 6))
}

test "it shows those of any market" (
  first: Close,
  second: Close,
  rest: Closes,
  count: worst.Count,
) {
  expect_drawn(Market(first, second, rest), count)
}

test "it shows just the period, wherever that opens" {
  expect_drawn(each(market.sample().periods()), 3)
}

test "it does so in any market" (first: Close, second: Close, rest: Closes, pick: u8) {
  periods = Market(first, second, rest).periods()
  model = periods[Int(pick) % periods.size]
  expect_drawn(model, 6)
  picture.expect_legible(chart.render("", model.history(), none, 6))
}

test "a deeper fall before the period doesn't stretch the depth axis" {
  closes = [6, 1, 5, 5, 6].map(price => Close { price })
  panel = Drawn(Market { closes, opening: 2 }, 1).panel
  expect panel.marks.last_where(mark => mark.anchor == "end")?.words == "−20%"
}

test "it shows them on each kind of calendar" {
  gap = each(market.Gap.all)
  closes = market.sample().closes[..each(3, 6, 12)].map(close => Close { ..close, gap })
  expect_drawn(Market { closes }, 3)
}

test "pensions alone are drawn as a fall in value, and never as a loss" {
  model = Market(Close { price: 2, units: 100 }, Close { price: 2, units: 40 }, [])
  drawn = Drawn(model, 3)
  expect drawn.scales.shows(only(drawn.areas()), filled(drawn.readings([0.0, 0.6], 0, 1)))
}
