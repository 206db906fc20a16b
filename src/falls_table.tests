import ./chart
import ./market { Close, Closes, Market }
import ./picture
import ./samples { daily_fund }
import ./worst

test "a row separates the investment loss from the payments" {
  history = History(daily_fund(["9000,,", "8000,100,600", "6000,,500", "7000,,"]))
  ranked = worst.pick(history, 1)[0]
  expect Column.all.map(column => column.cell(history, ranked)).join("|")
    == "#1|1 Jan 2020|3 Jan 2020|not yet|−23.3%|−2.0k|−1.1k|+100.00|−3.0k"
}

// Reads each cell of the drawn table by the heading that stands over it.
fn expect_drawn(model: Market, count: worst.Count) {
  page = chart.render("", model.history(), none, count)
  panel = picture.panel(page, "What moved the value, from each peak to its low")
  expect panel.marks.count(mark => mark.words.starts_with("#")) == model.worst(count).size
  for at, episode in model.worst(count) {
    rank = panel.text("#{at + 1}")
    expect rank.fill == picture.panel(page, "Depth below the last peak").text("#{at + 1}: ").fill
    cells = panel.row(rank)[1..].map(cell => {
      column = panel.all("text").filter(text => text.spot().x == cell.spot().x)
      heading = column.min_by(text => text.spot().y) else panic("the cell is in it")
      "{heading.words}: {cell.words}"
    })

    fall = model.fall(episode)
    regained = episode.recovery.map(recovery => wording.date(model.date(recovery))) else "not yet"
    expect cells == [
      "Peak: {wording.date(model.date(episode.peak))}",
      "Low: {wording.date(model.date(episode.low))}",
      "Peak regained: {regained}",
      "Depth: {wording.depth(episode.depth)}",
      "Investments: {wording.change(fall.investments)}",
      "Pensions paid: {wording.change(-fall.payouts)}",
      "Contributions: {wording.change(fall.contributions)}",
      "Change in value: {wording.change(fall.change)}",
    ]
  }
}

test "each of the sample's figures is under its own heading" {
  expect_drawn(market.sample(), each(1, 6))
}

test "so are those of any market" (first: Close, second: Close, rest: Closes, count: worst.Count) {
  model = Market(first, second, rest)
  if not model.episodes().is_empty() { expect_drawn(model, count) }
}

test "an episode keeps its whole figures in any period" {
  expect_drawn(each(market.sample().periods()), 6)
}
