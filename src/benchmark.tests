import ./fund
import ./history { History }
import ./ledger { Money }
import ./percent { Percent }
import ./samples { daily_fund, date, history_of, january }
import ./track

// The levels are for the days from 1 January 2020, with 0 for a day that has no quote.
fn daily(levels: [Int]) -> Text {
  var text = "date,level\n"
  for at, level in levels {
    if level > 0 { text.add("{january(at + 1)},{level}\n") }
  }

  text
}

fn valued_on(days: [Int]) -> List<Valuation> {
  days.map(day => Valuation { date: january(day), value: 1, paid_in: 0, paid_out: 0 })
}

fn exact(level: Str) -> Ratio { read_level(level) else panic("a test's level is valid") }

// The fund is valued every day, and its episode runs from the 2nd to the 5th, with its low on the
// 3rd.
fn compare(levels: [Int]) -> Comparison? {
  read(daily(levels), valued_on([1, 2, 3, 4, 5, 6, 7, 8]))
    .compare(january(2), january(3), january(5))
}

fn summary(levels: [Int]) -> Text {
  found = compare(levels) else return "no data"
  depths = found.track.samples.map(sample => "{sample.depth}").join(" ")
  outcome = if found.track.days_to_recover is some(days) { "{days} days" } else { "open" }
  "from day {found.from.day}: {depths}, {outcome}"
}

test "it's measured from the fund's peak, and not from its own" {
  expect summary([9, 4, 8, 3, 4, 1]) == "from day 2: 0 0 0.25 0, 3 days"
}

test "it may recover before the fund, or after it" {
  expect summary([4, 4, 2, 4, 3, 3]) == "from day 2: 0 0.5 0, 2 days"
  expect summary([4, 4, 2, 3, 3, 2, 5, 1]) == "from day 2: 0 0.5 0.25 0.25 0.5 0, 5 days"
}

test "if it goes deeper after the fund's recovery and before its own, it stops with the fund" {
  expect summary([4, 4, 3, 3, 3, 2, 5, 1]) == "from day 2: 0 0.25 0.25 0.25, open"
  expect summary([4, 4, 3, 4, 3, 2, 5, 1]) == "from day 2: 0 0.25 0, 2 days"
}

test "a level that the fund's recovery looks ahead to is part of the episode" {
  benchmark =
    read("date,level\n2020-01-01,4\n2020-01-21,2\n2020-01-31,1\n", valued_on([1, 10, 20, 31]))
  expect benchmark.compare(january(1), january(10), january(20)) is some(found)
    and found.track.deepest().depth == 0.5
    and found.to == january(21)
}

test "a bounce before its deepest fall isn't its recovery" {
  expect summary([4, 4, 3, 4, 2, 4]) == "from day 2: 0 0.25 0 0.5 0, 4 days"
}

test "it has no recovery time if it's still down at the fund's last valuation" {
  expect summary([4, 4, 2, 2, 2, 0, 0, 3, 9]) == "from day 2: 0 0.5 0.5 0.5 0.25, open"
}

test "it may not fall at all" {
  expect compare([4, 4, 4, 5, 4, 1]) is some(found)
    and not found.track.has_fall()
    and found.to == january(5)
}

test "a peak with no quote uses the one before it" {
  expect summary([4, 0, 2, 4]) == "from day 1: 0 0.5 0, 2 days"
}

test "an episode that it doesn't cover has no comparison" {
  expect compare([0, 0, 4, 2, 4]) is none
  expect compare([4, 4, 0, 0, 0, 4]) is none
}

test "the level at a peak may be 35 days old, and no more" {
  (quoted_on, is_used) = each(("2019-12-01", true), ("2019-11-30", false))
  benchmark = read("date,level\n{quoted_on},4\n2020-01-10,3\n", valued_on([1, 5, 10]))
  expect (benchmark.compare(january(5), january(10), january(10)) is not none) == is_used
}

test "a fall between two valuations isn't seen" {
  benchmark = read(daily([4, 1, 3, 9, 4]), valued_on([1, 3, 5]))
  expect benchmark.compare(january(1), january(3), january(5)) is some(found)
    and found.track.deepest().depth == 0.25
}

test "Friday's quotes take as long to recover as a fund that's valued on Sundays" {
  fridays = "date,level\n2020-01-03,100\n2020-01-10,90\n2020-01-17,100\n"
  found = read(fridays, valued_on([5, 12, 19])).compare(january(5), january(12), january(19))
  expect found?.track.days_to_recover == 14
}

test "a bad benchmark is refused" {
  valuations = valued_on([1, 2])
  level = each("0", "-1", "", "inf", "NaN", "1e999", "1e-999", "1.2.3", "1e")
  expect read("date,level\n2020-01-01,{level}\n", valuations) fails Mistake { line: 2, .. }
  expect read("{daily([1, 2])}2020-01-01,1\n", valuations) fails Mistake { line: 4, .. }
  expect read(daily([0, 0, 1, 2]), valuations) fails Mistake { line: none, .. }
}

test "a level's notation and length don't change its worth" {
  written =
    each("+96.850", "096.85", "9685e-2", ".9685E+002", "9685.e-2", "96.85{"0".repeat(6000)}")
  expect exact(written).compare(exact("96.85")) == 0
}

test "a level that's short of the start by less than a float can tell hasn't recovered" {
  levels = "date,level\n2020-01-01,100\n2020-01-02,90\n2020-01-03,99.99999999999999999999\n"
  found = read(levels, valued_on([1, 2, 3])).compare(january(1), january(2), january(3))
  expect found is some(comparison) and comparison.track.days_to_recover is none
}

type Level = Int where 1 <= it <= 6
type Levels = List<Level> where it.size <= 28

test "its depth is the worst within the episode, whatever comes before or after" (
  before: Level,
  during: [Level; 4],
  after: [Level; 3],
) {
  var levels: List<Level> = [before]
  levels.extend(during)
  levels.extend(after)
  found = compare(levels.map(level => Int(level))) else panic("it's quoted every day")
  lowest = during.min() else panic("there are four")
  depth = F64(during[0] - lowest) / F64(during[0])
  expect found.track.deepest().depth == depth
  expect found.track.left.part.mul_int(during[0]) == found.track.left.whole.mul_int(lowest)
  expect found.track.samples.all(sample => sample.depth <= depth)
}

fn expect_same_tracks(history: History, levels_text: Str) {
  benchmark = read(levels_text, history.fund.valuations)
  for episode in history.drawdowns.episodes {
    (start, low, end) = (episode.peak, episode.low, history.end(episode))
    found = benchmark.compare(history.date(start), history.date(low), history.date(end))
      else panic("the benchmark covers it")
    own = track.of_fund(history, episode)
    expect found.track.samples == own.samples and found.track.left.compare(own.left) == 0
    expect found.track.days_to_recover == own.days_to_recover
  }
}

test "a fund that holds the benchmark has the same tracks" (rest: Levels) {
  var levels: List<Int> = [3, 2]
  for level in rest { levels.push(level) }
  expect_same_tracks(history_of(levels.map(level => Money(level))), daily(levels))
}

// The fund is valued every third day, at a level that was quoted up to two days before.
type Lag = Int where 0 <= it <= 2
type LaggedLevels = List<(Level, Lag)> where it.size <= 8

test "it has them however long before each valuation the benchmark is quoted" (
  first_lags: (Lag, Lag),
  rest: LaggedLevels,
) {
  var closes: List<(Level, Lag)> = [(3, first_lags.0), (2, first_lags.1)]
  closes.extend(rest)
  var rows = List<Text>(), levels = List<Int>()
  for (level, lag) in closes {
    rows += [",,", ",,", "{level},,"]
    levels += List.filled_by(3, at => if at == 2 - lag { Int(level) } else { 0 })
  }

  expect_same_tracks(History(daily_fund(rows)), daily(levels))
}

fn weekday_before(day: Date) -> Date {
  before = day.plus_days(-1) else panic("it's this century")
  if time.days_between(before.monday(), before) < 5 { before } else { weekday_before(before) }
}

// The month's last weekday may be a holiday.
fn last_working_day(month_end: Date, has_holiday: Bool) -> Date {
  last_weekday = weekday_before(month_end.plus_days(1) else panic("it's this century"))
  if has_holiday { weekday_before(last_weekday) } else { last_weekday }
}

// The calendar repeats after 28 years.
type Month = Int where 0 <= it < 28 * 12
type MonthEnds = List<(Level, Bool)> where it.size <= 24

test "it has them if it's valued on last working days, and quoted at the months' ends" (
  first_month: Month,
  rest: MonthEnds,
) {
  var closes: List<(Level, Bool)> = [(3, false), (2, false)]
  closes.extend(rest)
  var ledger_text = "date,value,contribution,payout\n", levels_text = "date,level\n"
  for at, (level, has_holiday) in closes {
    month_end = date("2000-01-31").plus_months(first_month + at) else panic("it's this century")
    ledger_text.add("{last_working_day(month_end, has_holiday)},{level},,\n")
    levels_text.add("{month_end},{level}\n")
  }

  expect_same_tracks(History(fund.from_days(ledger.read(ledger_text))), levels_text)
}

// The day in January whose level each valuation should use, if any.
fn days_used(valued: [Int], quoted: [Int]) -> List<Int?> {
  valued.map(day => {
    is_covered = quoted.any(quote => day - 7 <= quote <= day)
    just_after = quoted.filter(quote => {
      day < quote <= day + 3 and not valued.any(next => day < next <= quote)
    })

    if not is_covered and just_after.min() is some(quote) { return some(quote) }
    quoted.filter(quote => quote <= day).max()
  })
}

fn expect_days_used(valued: [Int], quoted: [Int]) {
  expected = days_used(valued, quoted)
  text = daily(List.filled_by(31, at => if quoted.has(at + 1) { at + 1 } else { 0 }))
  benchmark = read(text, valued_on(valued)) catch _ {
    expect Set.of(expected.filter_map(day => day)).size < 2
    return
  }

  for at, day in valued {
    seen = benchmark.latest(january(day)).map(position => benchmark.sightings[position])
    expect seen?.quoted_on == expected[at].map(quote => january(quote))
    expect seen?.level == expected[at].map(quote => exact("{quote}"))
  }
}

type January = Int where 1 <= it <= 31
type SomeDays = List<January> where it.size <= 8

test "each valuation uses the level that the rules give, whatever the dates" (
  valued: SomeDays,
  quoted: SomeDays,
) {
  expect_days_used(Set.of(valued.map(day => Int(day))).keys().sorted(), quoted.map(day => Int(day)))
}

test "it does so on either side of each limit" {
  expect_days_used([10, each(11..=15), 31], [each(1..=4), each(11..=14), each(12, 13, 20), 31])
}

test "the last valuation can look three days ahead too" {
  expect_days_used([1, 20], [1, 2, each(21..=24)])
}

// The fund is valued on 10, 12 and 31 January, and the return is from the first of those.
fn return_to(day: Int, quotes: Str) -> Text? {
  levels = quotes.words().map(quote => "2020-01-{quote}\n").join("")
  benchmark = read("date,level\n{levels}", valued_on([10, 12, 31]))
  benchmark.return_between(january(10), january(day)).map(ratio => Percent(ratio, 2).with_sign("-"))
}

test "a return is between the levels that its two valuations use" {
  expect return_to(31, "09,1 10,108 11,1 30,1 31,102.6") == "-5.00"
  expect return_to(31, "01,1 11,100 31,125") == "25.00"
}

test "each of them may be seven days old, and no more" {
  expect return_to(31, "03,100 24,110") == "10.00"
  expect return_to(31, each("02,100 24,110", "03,100 23,110")) is none
}

test "there's no return if a level is missing, or both valuations use one quote" {
  expect return_to(31, "12,100 31,110") is none
  expect return_to(12, each("09,100 31,110", "11,100 31,110")) is none
  expect return_to(12, "09,100 12,100") == "0.00"
}

test "levels of any size have a return" {
  expect return_to(31, "10,1e308 31,5e-324") == "-100.00"
  expect return_to(31, "10,1e-300 31,1e300") is some(digits) and digits.size > 600
}
