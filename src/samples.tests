// Helpers that several modules' tests share.
import big { Integer }
import time { Date }
import ./fund { Fund }
import ./history { History }
import ./ledger { Money }
import ./ratio { Ratio }

pub fn date(text: Str) -> Date { Date.parse(text) else panic("a test's date is valid") }

pub fn january(day: Int) -> Date { date("2020-01-{day.zero_pad(2)}") }

pub fn fraction(part: Int, whole: Int) -> Ratio {
  Ratio { part: Integer.from_int(part), whole: Integer.from_int(whole) }
}

// Each row is "value,contribution,payout". They're dated a day apart, from 1 January 2020.
pub fn daily_ledger(rows: [Text]) -> Text {
  var text = "date,value,contribution,payout\n"
  for at, row in rows {
    day = date("2020-01-01").plus_days(at) else panic("a test's ledger is short")
    text.add("{day},{row}\n")
  }

  text
}

pub fn daily_fund(rows: [Text], may_estimate: Bool = false) -> Fund {
  fund.from_days(ledger.read(daily_ledger(rows)), may_estimate)
}

// A fund that has these values on those days, and no payments.
pub fn history_of(values: [Money]) -> History {
  History(daily_fund(values.map(value => "{value},,")))
}
