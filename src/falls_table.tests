import ./samples { daily_fund }
import ./worst

test "a row separates the investment loss from the payments" {
  history = History(daily_fund(["9000,,", "8000,100,600", "6000,,500", "7000,,"]))
  ranked = worst.pick(history, 1)[0]
  expect Column.all.map(column => column.cell(history, ranked)).join("|")
    == "#1|1 Jan 2020|3 Jan 2020|not yet|−23.3%|−2.0k|−1.1k|+100.00|−3.0k"
}
