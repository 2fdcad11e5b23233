// The costs of README.md's example, for tests.

import tracklink { Costs, NumberSource, Reading }

// `continue_cost` is NaN for a pitch of NaN, as it is in README.md. If there's a faulty member,
// that's NaN too: `noise_cost` for a pitch of NaN, or `miss_cost` or `reach` after a pitch of 90.
pub data Voices { faulty: NumberSource? = none, start: F64 = 6.0, end: F64 = 2.0, noise: F64 = 4.0 }

pub const nan = 0.0 / 0.0

pub Voices is Costs {
  fn first_state(self, pitch: F64) -> F64 { pitch }
  fn next_state(self, _last: F64, pitch: F64, _missed: Size) -> F64 { pitch }
  fn start_cost(self, _pitch: F64) -> F64? { @start }

  fn continue_cost(self, last: F64, pitch: F64, _missed: Size) -> F64? {
    leap = (pitch - last).abs()
    if leap > 3.0 { none } else { leap }
  }

  fn miss_cost(self, last: F64, _missed: Size) -> F64 {
    if @faulty == :miss_cost and last == 90.0 { nan } else { 1.0 }
  }

  fn end_cost(self, _last: F64) -> F64 { @end }

  fn noise_cost(self, pitch: F64) -> F64 {
    if @faulty == :noise_cost and pitch.is_nan() { nan } else { @noise }
  }

  fn reach(self, last: F64, _missed: Size) -> (F64, F64) {
    if @faulty == :reach and last == 90.0 { (nan, nan) } else { (-F64.infinity(), F64.infinity()) }
  }
}

// Each missed frame costs 1, and a track that stops early pays for its misses or its end.
pub fn Voices.cost_of(self, reading: Reading, frames: [List<F64>]) -> F64 {
  var cost = @noise * F64(reading.noise.size)
  for _, ids in reading.tracks {
    pitches = ids.map(id => frames[id.frame][id.index])
    (first, last) = (ids[0].frame, ids[ids.size - 1].frame)
    missed = last - first + 1 - ids.size
    cost += @start + leaps_in(pitches) + F64(missed)
    cost += min(F64(frames.size - 1 - last), @end)
  }

  cost
}

pub fn leaps_in(pitches: [F64]) -> F64 {
  var total = 0.0
  for at in 1..pitches.size { total += (pitches[at] - pitches[at - 1]).abs() }
  total
}
