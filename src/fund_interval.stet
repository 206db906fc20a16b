// The return from one valuation to the next, and when it may be estimated.
part of fund

// `between` has the days on which money moved with no value, and `last_day` is the closing
// valuation's.
data Interval { opening: Valuation, between: [Day], last_day: Day, closing: Valuation }
  where opening.date < closing.date, last_day.value == closing.value

spec fn Interval.scaled_gain(self) -> Int {
  earned(@opening, @closing) * (@closing.date.day_number() - @opening.date.day_number())
}

spec fn Interval.capital(self) -> Int {
  @opening.value.units * (@closing.date.day_number() - @opening.date.day_number())
    + @between.sum(day => net_payment(day) * days_from(day, @closing.date))
}

spec fn Interval.has_estimate(self) -> Bool {
  @scaled_gain() == 0
    or (@opening.value > 0
      and held_on(@last_day) > 0
      and -@scaled_gain() < @capital()
      and every at in 0..@between.size { @is_within_quarter(at) })
}

spec fn Interval.is_within_quarter(self, at: Int) -> Bool {
  if not 0 <= at < @between.size { return false }
  -@opening.value.units
    <= 4 * @between[..at + 1].sum(day => net_payment(day))
    <= @opening.value.units
}

// The return is exact if no money moved in between, and otherwise it's an estimate.
fn Interval.growth(self) -> Growth {
  if not @between.is_empty() { return @estimate() }
  @modified_dietz() else fail refusals.impossible(@last_day)
}

// The gain over the average capital. Returns none if no return fits: the investments gained from
// nothing, or lost more than there was.
fn Interval.modified_dietz(self) -> Growth? {
  claim if result is some(growth) { follows_investments(growth, @opening, @closing) }
  claim if result is some(growth) and @between.is_empty() { is_exact(growth, @opening, @closing) }
  claim if result is some(growth) { is_ratio(growth, @scaled_gain(), @capital()) }
  claim (result is not none) == has_return(@scaled_gain(), @capital())

  gain = i128(bridge(@opening, @closing).investments.units)
  if gain == 0 { return Growth { before: 1, after: 1 } }
  length = time.days_between(@opening.date, @closing.date)
  before = i128(@opening.value.units) * length + cent_days(@between, @closing.date)
  after = before + gain * length
  if before <= 0 or after < 0 { return none }
  Growth { before, after }
}

// Each payment in, less each payment out, times the days that were left.
fn cent_days(between: [Day], end: Date) -> i128 {
  claim result == between.sum(day => net_payment(day) * days_from(day, end))

  var total: i128 = 0
  for day in between {
    total += i128((day.contribution - day.payout).units) * time.days_between(day.date, end)
  }

  total
}

// Every condition on an estimate is here. If nothing was made or lost, the return is exact anyway.
fn Interval.estimate(self) -> Growth {
  claim succeeds == (has_return(@scaled_gain(), @capital()) and @has_estimate())
  claim if succeeds { result == @modified_dietz() and result.after > 0 }

  growth = @modified_dietz() else fail refusals.beyond_estimating(@last_day, @opening.date)
  if growth.after == growth.before { return growth }

  // Modified Dietz spreads the gain over the whole interval. If the fund was empty at either end,
  // that multiplies the return by days on which nothing was invested. And if there's money left, a
  // total loss is only the method breaking down.
  held = @closing.value - @last_day.contribution + @last_day.payout
  if @opening.value == 0 or held <= 0 or growth.after == 0 {
    fail refusals.beyond_estimating(@last_day, @opening.date)
  }

  // Large payments could magnify a gain enough to end an episode.
  if @find_large_move() is some(at) { fail refusals.too_large(@between[at]) }
  growth
}

// Finds the first day in between by which the payments, in less out, had moved the fund by more
// than a quarter.
fn Interval.find_large_move(self) -> Size? {
  claim if result is some(at) { at < @between.size and not @is_within_quarter(at) }
  claim every at in 0..(result else @between.size) { @is_within_quarter(at) }

  var moved: Money = 0
  for at, day in @between {
    moved += day.contribution - day.payout
    if moved.abs() * 4 > @opening.value { return at }
  }

  none
}
