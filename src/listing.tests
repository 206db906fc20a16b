import ./grid { Grid }
import ./market { Close, Closes, Market }
import ./samples { date }

fn expect_listed(model: Market, may_estimate: Bool) {
  var expected = List<Text>()
  for at, episode in model.worst(model.closes.size) {
    recovered = episode.recovery.map(recovery => "{model.date(recovery)}") else ""
    days = model.days_to_recover(episode).map(count => "{count}") else ""
    fall = model.fall(episode)
    expected.push(
      "{at + 1},{model.date(episode.peak)},{model.date(episode.low)},{recovered},{days},"
        + "{(episode.depth * 100.0).to_fixed(2)},"
        + "{fall.investments},{fall.contributions},{fall.payouts},{fall.change}"
        + if may_estimate { ",no" } else { "" }
    )
  }

  listed = render_episodes(model.history(), Style { has_estimated_column: may_estimate })
  expect listed.lines()[1..].join("\n") == expected.join("\n")
}

test "every episode of a market is listed, the worst first" (
  first: Close,
  second: Close,
  rest: Closes,
  may_estimate: Bool,
) {
  for model in Market(first, second, rest).periods() { expect_listed(model, may_estimate) }
}

// The prices are small, so no such change is within a float's error of half a hundredth.
fn percent_change(from: Int, to: Int) -> Text { (F64(to - from) * 100.0 / F64(from)).to_fixed(2) }

fn expect_years_listed(model: Market, month: Int, day: Int) {
  expected = model.years(month, day).map(year => {
    name = year.name.map(number => "{number}") else "total"
    amounts = model.bridge(year.from, year.to)
    price = model.price(year.to)
    top = model.top_price(year.to)
    "{name},{model.date(year.from)},{model.date(year.to)},{model.value(year.from)}.00,"
      + "{amounts.investments},{amounts.contributions},{amounts.payouts},{model.value(year.to)}.00,"
      + "{percent_change(model.price(year.from), price)},,"
      + "{percent_change(top, price).trim_prefix("-")},{percent_change(price, top)}"
  })

  listed = render_years(model.history(), none, YearEnd { month, day })
  expect listed.lines()[1..].join("\n") == expected.join("\n")
}

type DayOfYear = Int where 0 <= it < 366

test "every year of any period is listed, wherever the years end" (
  first: Close,
  second: Close,
  rest: Closes,
  end_day: DayOfYear,
) {
  end = date("2020-01-01").plus_days(end_day) else panic("it's in 2020")
  for model in Market(first, second, rest).periods() {
    expect_years_listed(model, end.month, end.day)
  }
}

test "a valuation on the year's last day is in that year" {
  model = market.sample()
  end = model.date(each(0..=model.last()))
  expect_years_listed(model, end.month, end.day)
}

fn without_money(list: Str) -> Grid {
  values = ["opening_value", "closing_value", "change_in_value"]
  grid.of_list(list).without(values + ["investments", "contributions", "payouts"])
}

test "thousands change nothing but the money" (
  first: Close,
  second: Close,
  rest: Closes,
  may_estimate: Bool,
) {
  end = YearEnd { month: 3, day: 31 }
  in_full = Style { has_estimated_column: may_estimate }
  in_thousands = Style { ..in_full, amounts: :in_thousands }
  for model in Market(first, second, rest).periods() {
    history = model.history()
    expect without_money(render_episodes(history, in_thousands))
      == without_money(render_episodes(history, in_full))
    expect without_money(render_years(history, none, end, in_thousands))
      == without_money(render_years(history, none, end, in_full))
  }
}
