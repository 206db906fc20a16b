import ./market { Close, Closes, Market }

fn expect_listed(model: Market, may_estimate: Bool) {
  var expected = List<Text>()
  for at, episode in model.worst(model.closes.size) {
    recovered = episode.recovery.map(recovery => "{model.date(recovery)}") else ""
    days = model.days_to_recover(episode).map(count => "{count}") else ""
    fall = model.fall(episode)
    expected.push(
      "{at + 1},{model.date(episode.peak)},{model.date(episode.low)},{recovered},{days},"
        + "{(episode.depth * 100.0).to_fixed(2)},"
        + "{fall.investments},{fall.contributions},{fall.payouts},{fall.change}"
        + if may_estimate { ",no" } else { "" }
    )
  }

  expect render(model.history(), may_estimate).lines()[1..].join("\n") == expected.join("\n")
}

test "every episode of a market is listed, the worst first" (
  first: Close,
  second: Close,
  rest: Closes,
  may_estimate: Bool,
) {
  for model in Market(first, second, rest).periods() { expect_listed(model, may_estimate) }
}
