// These tests read the second panel back from the SVG, and compare it with the model of a market.
import ./benchmark
import ./chart
import ./episodes { Episode }
import ./market { Close, Closes, Market }
import ./picture { Mark, Panel, Reading, Scales, is_near, only }
import ./samples { daily_fund, date }
import ./worst

fn levels_file(model: Market) -> Text {
  var text = "date,level\n"
  for at, close in model.closes {
    if close.level is some(level) { text.add("{model.date(at)},{level}\n") }
  }

  text
}

// The valuations on whose dates the benchmark is quoted.
fn quoted(model: Market) -> List<Int> {
  List.filled_by(model.closes.size, at => Int(at)).filter(at => model.closes[at].level is not none)
}

// What a line should show, and what the key should say of it.
data Line { readings: List<Reading> = [], is_recovered: Bool = false, words: Text }

fn fund_line(model: Market, episode: Episode) -> Line {
  depths = market.depths(model.prices())
  var readings = List<Reading>()
  for at in episode.peak..=model.end(episode) {
    readings.push(Reading { time: F64(model.days(episode.peak, at)), depth: depths[at] })
  }

  outcome = time_words.outcome(model.days_to_recover(episode))
  words = "Fund: {market.depth_words(episode.depth)}, {outcome}"
  Line { readings, is_recovered: episode.recovery is not none, words }
}

// Follows the benchmark's rules in README.md and NOTES.md, a quote at a time.
fn benchmark_line(model: Market, episode: Episode) -> Line {
  no_data = Line { words: "Benchmark: no data for these dates" }
  quotes = quoted(model)
  start = quotes.filter(at => at <= episode.peak).last() else return no_data
  if model.days(start, episode.peak) > 35 { return no_data }
  if not quotes.any(at => at <= episode.low and model.days(at, episode.low) <= 35) {
    return no_data
  }

  if not quotes.any(at => episode.peak < at <= model.end(episode)) { return no_data }

  base: Int = model.closes[start].level else panic("it's quoted")
  var readings: List<Reading> = [Reading { time: 0.0, depth: 0.0 }]
  var deepest = 0.0, until = start, recovered_at: Int? = none
  for at in quotes.filter(at => at > episode.peak) {
    if at > model.end(episode) and readings[readings.size - 1].depth == 0.0 { break }
    level: Int = model.closes[at].level else panic("it's quoted")
    depth = F64(max(base - level, 0)) / F64(base)
    if at > model.end(episode) and depth > deepest {
      until = quotes.filter(quote => quote <= model.end(episode)).last() else panic("there's one")
      readings.retain(reading => reading.time <= F64(model.days(episode.peak, until)))
      break
    }

    readings.push(Reading { time: F64(model.days(episode.peak, at)), depth })
    until = at
    if depth > deepest {
      deepest = depth
      recovered_at = none
    } else if depth == 0.0 and recovered_at is none {
      recovered_at = at
    }
  }

  name = "Benchmark"
    + if start == episode.peak { "" } else { " from {date_words.full(model.date(start))}" }
  last_date = date_words.full(model.date(until))
  if deepest == 0.0 {
    return Line { words: "{name}: never below its start up to {last_date}" }
  }

  fall = "{name}: {market.depth_words(deepest)}"
  recovery = recovered_at
    else return Line { readings, words: "{fall}, not recovered by {last_date}" }
  days = model.days(episode.peak, recovery)
  Line {
    readings: readings.filter(reading => reading.time <= F64(days)),
    is_recovered: true,
    words: "{fall}, {time_words.outcome(days)}",
  }
}

// The line that's drawn like the key's sample has these readings. It ends in a solid dot if it
// recovered, and otherwise in a hollow one.
fn expect_line(panel: Panel, scales: Scales, entry: Mark, expected: Line) {
  expect entry.words == expected.words
  sample = panel.swatch("polyline", entry)
  lines = scales.plotted(panel.all("polyline"))
    .filter(line => line.stroke == sample.stroke and line.is_dashed == sample.is_dashed)
  end = expected.readings.last() else {
    expect lines.is_empty()
    return
  }

  expect scales.shows(only(lines), expected.readings)
  dot = panel.marks[(panel.marks.find(only(lines)) else panic("it's drawn")) + 1]
  expect dot.tag == "circle" and scales.shows(dot, [end]) and dot.stroke == sample.stroke
  expect dot.fill == if expected.is_recovered { sample.stroke } else { "white" }
}

fn expect_drawn(model: Market, count: worst.Count) {
  history = model.history()
  has_benchmark = quoted(model).size >= 2
  var supplied: Benchmark? = none
  if has_benchmark {
    supplied = benchmark.read(levels_file(model), history.fund.valuations)
  }

  page = chart.render("", history, supplied, count)
  picture.expect_legible(page)
  if model.episodes().is_empty() {
    expect not page.contains("The recoveries")
    return
  }

  first_panel = picture.panel(page, "Depth below the last peak")
  panel = picture.panel(page, "The recoveries, lined up from their peaks")
  scales = panel.scales(picture.read_elapsed)
  expect scales.are_even()
  expect panel.marks.count(mark => mark.words.starts_with("Fund")) == model.worst(count).size
  for at, episode in model.worst(count) {
    name = "#{at + 1}"
    color = first_panel.text("{name}: ").fill
    row = panel.row(panel.text("{name} from"))
    expect row[0].words == "{name} from {date_words.full(model.date(episode.peak))}"
    expect row[0].fill == color and row.size == if has_benchmark { 3 } else { 2 }
    expect row[1..].all(entry => panel.swatch("polyline", entry).stroke == color)
    fund = fund_line(model, episode)
    expect_line(panel, scales, row[1], fund)
    if has_benchmark {
      expect_line(panel, scales, row[2], benchmark_line(model, episode))
    }

    // Its number is written by the end of the fund's line.
    tag = only(panel.marks.filter(mark => mark.words == name))
    end = fund.readings[fund.readings.size - 1]
    expect tag.fill == color and (tag.spot().x - scales.x(end.time)).abs() < 10.0
    expect fund.is_recovered or is_near(tag.spot().y - 4.5, scales.y(end.depth))
  }
}

// A level of 0 stands for no quote.
fn sample_beside(levels: [Int]) -> Market {
  var model = market.sample()
  for at, level in levels { model.closes[at].level = market.Price.of(level) }
  model
}

test "the second panel shows the sample's episodes, with or without a benchmark" {
  levels: List<Int> = each(
    [],
    [4, 2, 5, 5, 5, 6, 6, 1, 3, 5, 6, 4],  // It falls further, stays down longer, or doesn't fall.
    [0, 0, 0, 4, 0, 2, 6, 3, 6, 5, 0, 0],  // It starts late, misses a peak's date and stops early.
  )

  expect_drawn(sample_beside(levels), each(1, 6))
}

test "it shows those of any market" (
  first: Close,
  second: Close,
  rest: Closes,
  count: worst.Count,
) {
  expect_drawn(Market(first, second, rest), count)
}

test "it draws a period's episodes whole, even from before its opening" {
  expect_drawn(each(sample_beside([4, 2, 5, 5, 5, 6, 6, 1, 3, 5, 6, 4]).periods()), 6)
}

test "it shows them in days, months or years" {
  gap = each(market.Gap.all)
  closes = sample_beside([6, 5, 4, 3, 2, 1, 1, 2, 3, 4, 5, 6]).closes
  expect_drawn(Market { closes: closes.map(close => Close { ..close, gap }) }, 6)
}

test "a benchmark that recovers long after the fund is followed to the end" {
  expect_drawn(sample_beside([6, 3, 3, 3, 3, 3, 3, 3, 3, 3, 3, 6]), 6)
}

test "one that goes deeper first stops at the level that the fund's recovery uses" {
  expect_drawn(sample_beside([6, 3, each(0, 4), 5, each(2, 3), 6]), 6)
}

type Age = Int where 0 <= it <= 50

// The fund is valued at its peak, its low and its recovery, 60 days apart. The benchmark's levels
// are dated this many days before each.
fn expect_compared_if_recent(ages: [Age; 3], low_level: market.Price) {
  var rows: List<Text> = List.filled(121, ",,")
  for at, value in [2, 1, 2] { rows[60 * at] = "{value},," }
  history = History(daily_fund(rows))
  var levels = "date,level\n"
  for at, age in ages {
    day = date("2020-01-01").plus_days(60 * at - age) else panic("it's near 2020")
    levels.add("{day},{if at == 1 { low_level } else { 3 }}\n")
  }

  page = chart.render("", history, benchmark.read(levels, history.fund.valuations), 1)
  picture.expect_legible(page)
  is_recent = ages[0] <= 35 and ages[1] <= 35
  expect page.contains(">Benchmark: no data for these dates<") == not is_recent
  expect page.contains(": never below its start up to ") == (is_recent and low_level >= 3)
}

test "the key speaks of the benchmark just when it has recent levels for the peak and the low" (
  ages: [Age; 3],
  low_level: market.Price,
) {
  expect_compared_if_recent(ages, low_level)
}

test "each of those may be 35 days old, and no more" {
  expect_compared_if_recent([each(35, 36), each(35, 36), each(0, 36)], each(2, 3))
}
