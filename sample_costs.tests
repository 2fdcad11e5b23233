// Costs for tests.

import ./costs { Costs }

// Points that move along a line at a steady speed. A link costs the distance from where the track
// was heading. If there's a cost of dividing, the distance from a mother to the middle of her
// daughters is added to it.
pub data Line {
  gate: F64 = 5.0,
  start: F64 = 6.0,
  miss: F64 = 2.0,
  end: F64 = 3.0,
  noise: F64 = 5.0,
  division: F64? = none,
}

pub data Motion { position: F64, speed: F64? }

pub Line is Costs {
  fn first_state(self, position: F64) -> Motion { Motion { position, speed: none } }

  fn next_state(self, motion: Motion, position: F64, missed: Size) -> Motion {
    Motion { position, speed: (position - motion.position) / F64(missed + 1) }
  }

  fn start_cost(self, _position: F64) -> F64? { @start }

  fn continue_cost(self, motion: Motion, position: F64, missed: Size) -> F64? {
    error = (position - motion.position - (motion.speed else 0.0) * F64(missed + 1)).abs()
    if error > @gate { return none }

    // A track with one detection has no heading yet, so it's forgiven more.
    if motion.speed is none { error / 4.0 } else { error }
  }

  fn miss_cost(self, _motion: Motion, _missed: Size) -> F64 { @miss }
  fn end_cost(self, _motion: Motion) -> F64 { @end }
  fn noise_cost(self, _position: F64) -> F64 { @noise }

  fn could_be_daughter(self, mother: Motion, position: F64, _missed: Size) -> Bool {
    @division is not none and (position - mother.position).abs() <= @gate
  }

  fn division_cost(self, mother: Motion, first: F64, second: F64, _missed: Size) -> F64? {
    (try @division) + (mother.position - (first + second) / 2.0).abs()
  }
}
