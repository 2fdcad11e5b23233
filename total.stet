// Adds up costs to about 32 digits, and keeps count of any rounding beyond that. Plain floats would
// lose a cost of 1 beside one of 1e18, and wouldn't say so.

// It stands for high + low, of which high is the nearest float. The true sum is within about
// `error` of that, and is exactly that if `error` is 0. The parts are private so that nothing is
// compared by `high` alone.
pub type Total { high: F64, low: F64, error: F64 }

pub fn Total.new(cost: F64) -> Total { Total { high: cost, low: 0.0, error: 0.0 } }

pub fn Total.plus(self, other: Total) -> Total {
  (highs, left_by_highs) = two_sum(@high, other.high)
  (lows, left_by_lows) = two_sum(@low, other.low)
  (rest, left_by_rest) = two_sum(left_by_highs, lows)
  (high, low) = two_sum(highs, rest)
  Total { high, low, error: @error + other.error + left_by_lows.abs() + left_by_rest.abs() }
}

pub fn Total.minus(self, other: Total) -> Total { @plus(other.negated()) }
pub fn Total.negated(self) -> Total { Total { ..self, high: -@high, low: -@low } }

// The float that's nearest to a + b, and exactly what that leaves over. This is Knuth's TwoSum.
fn two_sum(a: F64, b: F64) -> (F64, F64) {
  sum = a + b
  from_b = sum - a
  (sum, (a - (sum - from_b)) + (b - from_b))
}

pub fn Total.exceeds(self, other: Total) -> Bool {
  @high > other.high or (@high == other.high and @low > other.low)
}

pub fn Total.sort_key(self) -> (F64, F64) { (@high, @low) }

// It takes the larger error, since rounding may have decided which is less.
pub fn Total.least(self, other: Total) -> Total {
  lesser = if @exceeds(other) { other } else { self }
  Total { ..lesser, error: max(@error, other.error) }
}

pub fn greatest_or_zero(totals: [Total]) -> Total {
  var greatest = Total(0.0)
  for total in totals {
    if total.exceeds(greatest) { greatest = total }
  }

  greatest
}

// Whether it was rounded, and isn't so far below 0 that it's negative regardless.
pub fn Total.is_doubtful_gain(self) -> Bool { @error > 0.0 and @high > -2.0 * @error }

// It's less than 2^exponent in size, and at least about half of that.
pub fn Total.exponent(self) -> Int { @high.frexp().1 }

// About how many units of 2^exponent it is, and whether it's exactly that many.
pub fn Total.in_units(self, exponent: Int) -> (i128, Bool) {
  (high, is_high_exact) = scaled(@high, exponent)
  (low, is_low_exact) = scaled(@low, exponent)
  (high + low, is_high_exact and is_low_exact and @error == 0.0)
}

fn scaled(number: F64, exponent: Int) -> (i128, Bool) {
  units = number.ldexp(-exponent)
  whole = units.round_half_even()
  (i128(whole), whole == units and (units == 0.0) == (number == 0.0))
}
