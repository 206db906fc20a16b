// What the user is told when a ledger can't give true returns, and which line is blamed.
import time { Date }
import ./ledger { Day }
import ./sheet { Mistake }

pub fn too_few_valuations() -> Mistake {
  Mistake { line: none, message: "a return needs at least two valuations" }
}

pub fn outside(day: Day, side: Str) -> Mistake {
  Mistake { line: day.line, message: "money moved on {day.date}, {side} valuation" }
}

pub fn unvalued(day: Day) -> Mistake {
  Mistake {
    line: day.line,
    message: "money moved on {day.date}, which has no value: add one, or pass --estimate",
  }
}

pub fn impossible(day: Day) -> Mistake {
  Mistake {
    line: day.line,
    message: "no return fits this value: it's a gain on nothing, or a loss of more than everything",
  }
}

pub fn beyond_estimating(day: Day, start: Date) -> Mistake {
  Mistake {
    line: day.line,
    message: "the return from {start} to this value can't be estimated: "
      + "add values on the dates between when money moved",
  }
}

pub fn too_large(day: Day) -> Mistake {
  Mistake {
    line: day.line,
    message: "by {day.date}, payments had moved the fund by more than a quarter of its last value, "
      + "which is too much to estimate: add a value on that date",
  }
}
