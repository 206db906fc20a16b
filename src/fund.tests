import random
import ./ledger
import ./samples { daily_fund, date }
import ./sheet { Mistake }

const flat = Growth { before: 1, after: 1 }

test "payments alone leave the index where it was" {
  expect daily_fund(["100,,", "40,,60", "540,500,", "530,5,15"]).growths == [flat, flat, flat]
}

test "a loss shows through a contribution, and a gain through a payout" {
  expect daily_fund(["100,,", "140,50,", "104,,50"]).growths
    == [Growth { before: 10000, after: 9000 }, Growth { before: 14000, after: 15400 }]
}

test "the first day's payments are part of the opening value" {
  expect daily_fund(["100,100,7", "100,,"]).growths == [flat]
}

test "a fund can be paid out in full and started again" {
  expect daily_fund(["100,,", "0,,100", "0,,", "30,30,"]).growths == [flat, flat, flat]
}

test "a fund can lose everything" {
  expect daily_fund(["100,,", "0,,"]).growths == [Growth { before: 10000, after: 0 }]
}

test "a ledger that gives no true return is refused at the line at fault" {
  expect daily_fund([]) fails Mistake { line: none, .. }
  expect daily_fund(["100,,"]) fails Mistake { line: none, .. }
  expect daily_fund(["0,,", "5,,"]) fails Mistake { line: 3, .. }
  expect daily_fund(["100,,", "49.99,50,"]) fails Mistake { line: 3, .. }
  expect daily_fund([",5,", "100,,", "100,,"]) fails Mistake { line: 2, .. }
  expect daily_fund(["100,,", ",,5", "95,,"]) fails Mistake { line: 3, .. }
  expect daily_fund(["100,,", "100,,", ",,5"]) fails Mistake { line: 4, .. }
}

test "an estimate weights each payment by the time that was left" {
  // The average capital is 100 + 20 * 3/4 - 20 * 1/4 = 110, so a loss of 22 is a fifth.
  fund = daily_fund(["100,,", ",20,", ",,", ",,20", "70,,8", "77,,"], may_estimate: true)
  expect fund.growths
    == [Growth { before: 44000, after: 35200 }, Growth { before: 7000, after: 7700 }]
  expect fund.is_estimated
}

test "payments alone leave an estimated index where it was" {
  expect daily_fund(["100,,", ",,100", ",900,", "893,,7"], may_estimate: true).growths == [flat]
}

test "payments may move a fund by a quarter of its value, and not a penny more" {
  (quarter, penny) = each((",25,", ",0.01,"), (",,25", ",,0.01"))
  expect daily_fund(["100,,", quarter, "90,,"], true).is_estimated
  expect daily_fund(["100,,", quarter, penny, penny, "90,,"], true) fails Mistake { line: 4, .. }
}

test "the largest payments are weighed without overflow" {
  most = ledger.max_amount
  expect daily_fund(["{most},,", ",{most},", ",,{most}", "{most - 1},,"], true) fails Mistake {
    line: 3,
    ..,
  }
}

test "a fund that needs no estimate isn't marked as one" {
  expect not daily_fund(["100,,", "90,,5"], may_estimate: true).is_estimated
}

test "even an estimate needs a valuation on each side, and some capital" {
  expect daily_fund([",5,", "100,,", "100,,"], true) fails Mistake { line: 2, .. }
  expect daily_fund(["100,,", "100,,", ",,5"], true) fails Mistake { line: 4, .. }
  expect daily_fund(["100,,", ",,200", "1,,"], true) fails Mistake { line: 4, .. }
}

type Small = Int where 0 <= it <= 9
type Worth = Int where 0 <= it <= 60

// One day of a generated ledger. Money can move whether or not the fund is valued.
data Step { value: Worth?, contributions: (Small, Small), payouts: (Small, Small) }
type Steps = List<Step> where it.size <= 12

fn Step.net(self) -> Int {
  @contributions.0 + @contributions.1 - @payouts.0 - @payouts.1
}

fn Step.has_payment(self) -> Bool { @contributions != (0, 0) or @payouts != (0, 0) }

fn day_at(at: Int) -> Date {
  date("2020-02-25").plus_days(at) else panic("it's soon after")
}

// Each value and each payment has a row of its own, and the rows are shuffled.
fn scattered(steps: [Step], seed: u64) -> Text {
  var rows = List<Text>(), rng = random.new(seed)
  for at, step in steps {
    day = day_at(at)
    if step.value is some(value) { rows.push("{day},{value},,") }
    for amount in [step.contributions.0, step.contributions.1] { rows.push("{day},,{amount},") }
    for amount in [step.payouts.0, step.payouts.1] { rows.push("{day},,,{amount}") }
  }

  rng.shuffle(edit rows)
  "date,value,contribution,payout\n{rows.join("\n")}"
}

// Each return is a gain over a capital. A refusal has the day at fault.
type Verdict = returns(List<(Int, Int)>) | refused(Int)

// The model doesn't weight the payments. It adds up what was invested on each night of an interval.
fn judge(steps: [Step], opening: Int, may_estimate: Bool) -> Verdict {
  var found = List<(Int, Int)>(), invested = opening, capital = 0, nights = 0
  var began_with = opening, is_estimate = false, first_too_far: Int? = none
  for at in 1..steps.size {
    capital += invested
    nights += 1
    invested += steps[at].net()
    value = steps[at].value else {
      if steps[at].has_payment() and not may_estimate { return :refused(at) }
      is_estimate = is_estimate or steps[at].has_payment()
      is_near = 3 * began_with <= 4 * invested <= 5 * began_with
      if not is_near and first_too_far is none { first_too_far = at }
      continue
    }

    gain = (value - invested) * nights
    if gain != 0 and (capital <= 0 or -gain > capital) { return :refused(at) }
    hits_zero = began_with == 0 or value <= steps[at].net() or -gain == capital
    if gain != 0 and is_estimate and hits_zero { return :refused(at) }
    if gain != 0 and first_too_far is some(day) { return :refused(day) }
    found.push(if gain == 0 { (0, 1) } else { (gain, capital) })
    invested = value
    capital = 0
    nights = 0
    began_with = value
    is_estimate = false
    first_too_far = none
  }

  :returns(found)
}

test "rows in any order give the model's returns, or are refused on the day at fault" (
  first: Step,
  between: Steps,
  last: Step,
  ends: (Worth, Worth),
  may_estimate: Bool,
  seed: u64,
) {
  var steps: List<Step> = [Step { ..first, value: ends.0 }]
  steps.extend(between)
  steps.push(Step { ..last, value: ends.1 })
  text = scattered(steps, seed)
  verdict = judge(steps, ends.0, may_estimate)
  fund = from_days(ledger.read(text), may_estimate) catch mistake {
    :refused(at) = verdict else panic("a sound ledger was refused")
    blamed = text.lines()[(mistake.line else panic("it has a line")) - 1]
    value = steps[at].value.map(amount => "{amount},") else ","
    expect blamed.starts_with("{day_at(at)},{value}")
    return
  }

  :returns(expected) = verdict else panic("an unsound ledger was accepted")
  expect fund.growths.size == expected.size
  for at, (gain, capital) in expected {
    growth = fund.growths[at]
    expect (growth.after - growth.before) * capital == growth.before * gain
  }

  expect fund.is_estimated == steps.any(step => step.value is none and step.has_payment())
}

type Flow = Int where -1000 <= it <= 1000

test "payments on any days, with no gain or loss, leave an estimated index flat" (
  days: List<(Flow, Bool)>,
) {
  var rows: List<Text> = ["500,,"], held = 500
  for (wanted, is_valued) in days {
    flow = max(wanted, -held)
    held += flow
    rows.push("{if is_valued { "{held}" } else { "" }},{max(flow, 0)},{max(-flow, 0)}")
  }

  rows.push("{held},,")
  expect daily_fund(rows, may_estimate: true).growths.all(growth => growth == flat)
}

// The fund is valued on the 1st and the 31st, and money moves on one day in between.
fn estimated_month(opening: Int, day: Int, payment: Int, closing_row: Str) -> Fund {
  var rows: List<Text> = List.filled(31, ",,")
  rows[0] = "{opening},,"
  rows[day - 1] = ",{max(payment, 0)},{max(-payment, 0)}"
  rows[30] = closing_row
  daily_fund(rows, may_estimate: true)
}

test "a fund that starts between valuations doesn't have its 2% loss estimated at 20%" {
  expect estimated_month(0, 28, 100, "98,,") fails Mistake { line: 32, .. }
}

test "a fund that's paid out in full doesn't have its 2% gain estimated at 143%" {
  expect estimated_month(100, 2, -102, "0,,") fails Mistake { line: 32, .. }
}

test "a fund that still has money isn't estimated to have lost everything" {
  expect estimated_month(100, 16, 100, "50,,") fails Mistake { line: 32, .. }
}

// Whether some value of the fund, just before its one payment, would make this the true return.
// `held` is what it had at the end, before that day's payments.
fn is_possible(growth: Growth, opening: Int, payment: Int, held: Int) -> Bool {
  if opening == 0 {
    return payment > 0 and growth.after * payment == growth.before * held
  }

  if held == 0 {
    return growth.after * opening == growth.before * max(-payment, 0)
  }

  // Otherwise it was never wiped out, and the change in value overstates the return just when the
  // payment was inward.
  held > 0 and growth.after > 0 and (growth.after * opening < growth.before * held) == (payment > 0)
}

test "an estimate is a return that the fund could really have had" {
  opening = each(0, 1, 2, 3, 4, 8, 16)
  payment = each(-5, -3, -2, -1, 1, 2, 4)
  closing = each(0, 1, 2, 3, 4, 9, 18)
  (paid_in, paid_out) = each((0, 0), (1, 0), (0, 1))
  held = closing - paid_in + paid_out
  fund = estimated_month(
    opening,
    each(2, 16, 30),
    payment,
    "{closing},{paid_in},{paid_out}",
  ) catch _ {
    // Only an empty fund, or a payment that's large beside it, is a reason to refuse.
    expect opening == 0 or held <= max(payment, 0) or 4 * payment.abs() > opening
    return
  }

  growth = fund.growths[0]
  expect if held == opening + payment {
    growth == flat
  } else {
    is_possible(growth, opening, payment, held)
  }
}

type Swing = Int where -40 <= it <= 40
type Swings = List<Swing> where it.size <= 5

// Payments that are made on consecutive days, early or late in the month, in a fund of 100.
test "no payments make a gain or a loss look over a third larger, or over a fifth smaller" (
  first: Swing,
  rest: Swings,
  is_early: Bool,
  gain: Swing,
) {
  var payments: List<Swing> = [first], rows: List<Text> = List.filled(31, ",,"), held = 100
  payments.extend(rest)
  for at, payment in payments {
    rows[at + if is_early { 1 } else { 24 }] = ",{max(payment, 0)},{max(-payment, 0)}"
    held += payment
  }

  rows[0] = "100,,"
  rows[30] = "{held + gain},,"
  fund = daily_fund(rows, may_estimate: true) catch _ {
    expect payments.sum(payment => payment.abs()) > 25
    return
  }

  // Without the payments, the return would be `gain` percent.
  growth = fund.growths[0]
  shown = (growth.after - growth.before).abs() * 100
  plain = growth.before * gain.abs()
  expect 3 * shown <= 4 * plain and 5 * shown >= 4 * plain
}
