import ./samples { history_of }

test "each track starts at day 0, and stops at its recovery or at the last valuation" {
  history = history_of([1, 4, 3, 8, 4])
  start = Sample { days: 0, depth: 0.0 }
  expect history.drawdowns.episodes.map(episode => of_fund(history, episode)) == [
    Track {
      samples: [start, Sample { days: 1, depth: 0.25 }, Sample { days: 2, depth: 0.0 }],
      depth: 0.25,
      days_to_recover: 2,
    },
    Track { samples: [start, Sample { days: 1, depth: 0.5 }], depth: 0.5, days_to_recover: none },
  ]
}
