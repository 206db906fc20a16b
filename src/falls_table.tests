import ./chart
import ./grid
import ./market { Close, Closes, Market }
import ./picture
import ./samples { daily_fund }
import ./worst

test "a row separates the investment loss from the payments" {
  history = History(daily_fund(["9000,,", "8000,100,600", "6000,,500", "7000,,"]))
  ranked = worst.pick(history, 1)[0]
  expect Column.all
      .map(column => column.cell(history, ranked, scale_for(history, [ranked])))
      .join("|")
    == "#1|1 Jan 2020|3 Jan 2020|not yet|−23.3%|−2,000.00|−1,100.00|+100.00|−3,000.00"
}

test "all the rows share a unit" {
  history = History(daily_fund(["9000000,,", "4500000,,", "90000000,81000000,", "9000000,,"]))
  page = chart.render("", history, none, 3)
  expect page.count(">−81.000m<") == 2 and page.count(">−4.500m<") == 2
}

fn expect_drawn(model: Market, count: worst.Count) {
  page = chart.render("", model.history(), none, count)
  panel = picture.panel(page, "What moved the value, from each peak to its low")
  scale = Scale(model.worst(count).flat_map(episode => model.fall(episode).amounts()))
  var expected = List<Text>()
  for at, episode in model.worst(count) {
    rank = "#{at + 1}"
    label = picture.panel(page, "Depth below the last peak").text("{rank}: ")
    expect panel.text(rank).fill == label.fill

    fall = model.fall(episode)
    regained =
      episode.recovery.map(recovery => date_words.full(model.date(recovery))) else "not yet"
    expected.push(
      ": {rank}, "  // The rank's heading is blank.
        + "Peak: {date_words.full(model.date(episode.peak))}, "
        + "Low: {date_words.full(model.date(episode.low))}, "
        + "Peak regained: {regained}, "
        + "Depth: {market.depth_words(episode.depth)}, "
        + "Investments: {scale.change(fall.investments)}, "
        + "Pensions paid: {scale.change(-fall.payouts)}, "
        + "Contributions: {scale.change(fall.contributions)}, "
        + "Change in value: {scale.change(fall.change)}"
    )
  }

  expect grid.of_falls(page).labeled() == expected
}

test "each of the sample's figures is under its own heading" {
  expect_drawn(market.sample(), each(1, 6))
}

test "so are those of any market" (first: Close, second: Close, rest: Closes, count: worst.Count) {
  model = Market(first, second, rest)
  if not model.episodes().is_empty() { expect_drawn(model, count) }
}

test "an episode keeps its whole figures in any period" {
  expect_drawn(each(market.sample().periods()), 6)
}
