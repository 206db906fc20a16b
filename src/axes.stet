// Chooses round ticks for the axes, and maps data to positions on the page.
import time { Date }
import ./date_words
import ./time_words

pub data Tick { value: F64, label: Text }

// The axis runs from `low` to `high`, in the data's own units.
pub data Axis { low: F64, high: F64, ticks: List<Tick> }

// Where `value` falls if the axis is drawn from `start` to `end`.
pub fn Axis.place(self, value: F64, start: F64, end: F64) -> F64 {
  start + (value - @low) / (@high - @low) * (end - start)
}

// Runs from the peak down to a round depth that's at least `deepest`.
pub fn depth(deepest: F64) -> Axis {
  tenths = max((deepest * 1000.0).ceil().to_int() else panic("a depth is from 0 to 1"), 10)
  step = round_step(tenths, 6)
  count = tenths.ceil_div(step)
  ticks = List.filled_by(count + 1, at => {
    label = if at == 0 { "0%" } else { "−{F64(at * step) / 10.0}%" }
    Tick { value: F64(at * step) / 1000.0, label }
  })

  Axis { low: 0.0, high: F64(count * step) / 1000.0, ticks }
}

// The smallest of 1, 2, 5, 10, 20 and so on that covers `span` in at most `most_steps`.
fn round_step(span: Int, most_steps: Int) -> Int {
  var power = 1
  loop {
    for step in [power, 2 * power, 5 * power] {
      if step * most_steps >= span { return step }
    }

    power *= 10
  }
}

// A date's value on a calendar axis.
pub fn day(date: Date) -> F64 { F64(Int(date.day_number())) }

pub fn calendar(first: Date, last: Date) -> Axis {
  require first < last

  days = time.days_between(first, last)
  var ticks = List<Tick>()
  for at, date in first.through(last) {
    if calendar_label(date, at, days) is some(label) {
      ticks.push(Tick { value: day(date), label })
    }
  }

  Axis { low: day(first), high: day(last), ticks }
}

// Returns none unless this date, `offset` days along an axis of `days`, has a tick.
fn calendar_label(date: Date, offset: Int, days: Int) -> Text? {
  if days <= 90 {
    if offset % round_step(days, 9) == 0 { return date_words.full(date) }
  } else if days <= 4 * 365 {
    months = if days <= 365 { 1 } else if days <= 2 * 365 { 3 } else { 6 }
    if date.day == 1 and (date.month - 1) % months == 0 { return date_words.month_and_year(date) }
  } else if date.day == 1 and date.month == 1 and date.year % round_step(days / 365, 15) == 0 {
    return "{date.year}"
  }

  none
}

table Unit | days: F64                 | singular: Str | plural: Str {
  day      | 1.0                       | "day"         | "days"
  month    | time_words.days_per_month | "month"       | "months"
  year     | time_words.days_per_year  | "year"        | "years"
}

// Counts days from a peak, up to a round time that's at least `days`.
pub fn elapsed(days: Int) -> Axis {
  require days > 0

  unit = if days <= 90 { Unit.day } else if days <= 4 * 365 { Unit.month } else { Unit.year }
  span = (F64(days) / unit.days).ceil().to_int() else panic("it's no more than the days")

  // Months read best in parts of a year.
  step = if unit is :month and span > 10 {
    if span > 24 { 6 } else { 3 }
  } else {
    round_step(span, 10)
  }

  count = span.ceil_div(step)
  ticks = List.filled_by(count + 1, at => {
    label = if at == 0 { "Peak" } else { (at * step).with_noun(unit.singular, unit.plural) }
    Tick { value: F64(at * step) * unit.days, label }
  })

  Axis { low: 0.0, high: F64(count * step) * unit.days, ticks }
}
