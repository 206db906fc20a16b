import ./samples { fraction, history_of }

test "each track starts at day 0, and stops at its recovery or at the last valuation" {
  history = history_of([1, 4, 3, 8, 4])
  start = Sample { days: 0, depth: 0.0 }
  [first, second] = history.drawdowns.episodes.map(episode => of_fund(history, episode))
    else panic("there are two episodes")

  expect first.samples == [start, Sample { days: 1, depth: 0.25 }, Sample { days: 2, depth: 0.0 }]
  expect first.left.compare(fraction(3, 4)) == 0 and first.days_to_recover == 2
  expect second.samples == [start, Sample { days: 1, depth: 0.5 }]
  expect second.left.compare(fraction(1, 2)) == 0 and second.days_to_recover is none
  expect first.deepest().depth == 0.25 and second.deepest().depth == 0.5
}
