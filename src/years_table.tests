import ./chart
import ./grid
import ./market { Close, Closes, Market }
import ./picture
import ./samples { daily_fund }

fn read_rows(page: Str) -> List<Text> {
  picture.expect_legible(page)
  grid.of_years(page).labeled()
}

fn percent_change(from: Int, to: Int) -> Text {
  "{(F64(to - from) * 100.0 / F64(from)).to_fixed(1).replace("-", "−")}%"
}

fn expect_drawn(model: Market, month: Int, day: Int) {
  expected = model.years(month, day)
  scale = Scale(expected.flat_map(year => {
    moved = model.bridge(year.from, year.to)
    [Money(model.value(year.from)), Money(model.value(year.to))] + moved.amounts()[..3]
  }))

  page = chart.render("", model.history(), none, 3, YearEnd { month, day })
  expect read_rows(page) == expected.map(year => {
    moved = model.bridge(year.from, year.to)
    price = model.price(year.to)
    top = model.top_price(year.to)
    "Year: {year.name.map(number => "{number}") else "Total"}, "
      + "From: {date_words.full(model.date(year.from))}, "
      + "To: {date_words.full(model.date(year.to))}, "
      + "Opening value: {scale.amount(Money(model.value(year.from)))}, "
      + "Investments: {scale.change(moved.investments)}, "
      + "Contributions: {scale.change(moved.contributions)}, "
      + "Pensions paid: {scale.change(-moved.payouts)}, "
      + "Closing value: {scale.amount(Money(model.value(year.to)))}, "
      + "Return: {percent_change(model.price(year.from), price)}, "
      + "Depth: {percent_change(top, price)}, Gain needed: {percent_change(price, top)}"
  })
}

test "each of the sample's figures is under its own heading" {
  expect_drawn(each(market.sample().periods()), 4, 5)
}

test "so are those of any market" (first: Close, second: Close, rest: Closes) {
  expect_drawn(Market(first, second, rest), 1, 31)
}

fn total_row(rows: [Text]) -> Text {
  page = chart.render("", History(daily_fund(rows)), none, 3, YearEnd { month: 1, day: 2 })
  read_rows(page).last() else panic("there's a total")
}

test "a fund with no episodes has the table too, all in one unit" {
  expect total_row(["1200000000,,", "654000000,,546000000"])
    == "Year: Total, From: 1 Jan 2020, To: 2 Jan 2020, Opening value: 1,200.0m, Investments: 0, "
      + "Contributions: 0, Pensions paid: −546.0m, Closing value: 654.0m, Return: 0.0%, "
      + "Depth: 0.0%, Gain needed: 0.0%"
}

test "the largest figures fit their columns" {
  top = "10000000000000000"
  expect total_row(["0.01,,", "{top},,", "{top},,{top}"]).contains("Return: over 9999%")
  expect total_row(["{top},,", "0.01,,"]).ends_with("Depth: −100.0%, Gain needed: over 9999%")
  expect total_row(["{top},,", "{top},{top},"]).ends_with("Depth: −100.0%, Gain needed: n/a")
}
