import ./samples { date }

fn labels(axis: Axis) -> Text { axis.ticks.map(tick => tick.label).join(", ") }

fn depth_labels(deepest: F64) -> Text { labels(depth(deepest)) }

test depth_labels {
  0.0  => "0%, −0.2%, −0.4%, −0.6%, −0.8%, −1%"
  0.31 => "0%, −10%, −20%, −30%, −40%"
  1.0  => "0%, −20%, −40%, −60%, −80%, −100%"
}

test "a depth axis holds its deepest point, and stops at 100%" {
  for step in 0..=4000 {
    deepest = F64(step) / 4000.0
    expect deepest <= depth(deepest).high <= 1.0
  }
}

fn calendar_labels(first: Str, last: Str) -> Text { labels(calendar(date(first), date(last))) }

test calendar_labels {
  "2020-02-28", "2020-03-01" => "28 Feb 2020, 29 Feb 2020, 1 Mar 2020"
  "2019-10-31", "2020-01-31" => "Nov 2019, Dec 2019, Jan 2020"
  "2019-10-31", "2020-12-31" => "Jan 2020, Apr 2020, Jul 2020, Oct 2020"
  "1989-12-31", "2021-06-30" => "1990, 1995, 2000, 2005, 2010, 2015, 2020"
}

fn elapsed_labels(days: Int) -> Text { labels(elapsed(days)) }

test elapsed_labels {
  1    => "Peak, 1 day"
  335  => "Peak, 3 months, 6 months, 9 months, 12 months"
  1500 => "Peak, 1 year, 2 years, 3 years, 4 years, 5 years"
}

test "an axis of elapsed time holds its last day" {
  for days in 1..5000 { expect elapsed(days).high >= F64(days) }
}
