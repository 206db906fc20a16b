// Exact fractions, for all that's compared or printed: a return, what's left of a peak, or a
// benchmark's level.
import big { Integer }

// It's part / whole, and isn't reduced, so compare two with `compare` and not with `==`.
pub data Ratio { part: Integer, whole: Integer }

pub fn Ratio.one() -> Ratio {
  Ratio { part: Integer.from_int(1), whole: Integer.from_int(1) }
}

pub fn Ratio.times(self, other: Ratio) -> Ratio {
  Ratio { part: @part.mul(other.part), whole: @whole.mul(other.whole) }
}

pub fn Ratio.over(self, other: Ratio) -> Ratio {
  Ratio { part: @part.mul(other.whole), whole: @whole.mul(other.part) }
}

pub spec fn Ratio.is_less(self, other: Ratio) -> Bool {
  @part.value() * other.whole.value() < other.part.value() * @whole.value()
}

pub fn Ratio.compare(self, other: Ratio) -> Int {
  claim (result < 0) == @is_less(other) and (result > 0) == other.is_less(self)

  @part.mul(other.whole).compare(other.part.mul(@whole))
}

pub fn Ratio.is_below_one(self) -> Bool { @part.compare(@whole) < 0 }

// How far it is below one, for drawing. It's rounded only once, so equal depths are equal floats.
pub fn Ratio.shortfall(self) -> F64 {
  @whole.sub(@part).divide_to_float(@whole) else panic("a ratio below one is from 0 to 1")
}
