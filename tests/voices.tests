// The costs of README.md's example, for tests.

import tracklink { Costs, NumberSource }

// `continue_cost` is NaN for a pitch of NaN, as it is in README.md. If there's a faulty member,
// that's NaN too: `noise_cost` for a pitch of NaN, or `miss_cost` or `reach` after a pitch of 90.
pub data Voices { faulty: NumberSource? = none, start: F64 = 6.0, end: F64 = 2.0, noise: F64 = 4.0 }

pub const nan = 0.0 / 0.0

pub Voices is Costs {
  fn first_state(self, pitch: F64) -> F64 { pitch }
  fn next_state(self, _last: F64, pitch: F64, _missed: Size) -> F64 { pitch }
  fn start_cost(self, _pitch: F64) -> F64? { @start }

  fn continue_cost(self, last: F64, pitch: F64, _missed: Size) -> F64? {
    leap = (pitch - last).abs()
    if leap > 3.0 { none } else { leap }
  }

  fn miss_cost(self, last: F64, _missed: Size) -> F64 {
    if @faulty == :miss_cost and last == 90.0 { nan } else { 1.0 }
  }

  fn end_cost(self, _last: F64) -> F64 { @end }

  fn noise_cost(self, pitch: F64) -> F64 {
    if @faulty == :noise_cost and pitch.is_nan() { nan } else { @noise }
  }

  fn reach(self, last: F64, _missed: Size) -> (F64, F64) {
    if @faulty == :reach and last == 90.0 { (nan, nan) } else { (-F64.infinity(), F64.infinity()) }
  }
}
