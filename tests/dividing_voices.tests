// The costs of README.md's example of dividing, for tests.

import tracklink { Costs }
import ./voices { Voices, nan }

pub data Dividing {
  highest_start: F64 = 1000.0,
  may_newborn_divide: Bool = true,
  // Dividing into a pair that has this pitch costs NaN.
  bad_pitch: F64? = none,
  // A newborn's end cost is NaN.
  is_newborn_bad: Bool = false,
}

pub data Voice { last: F64, is_newborn: Bool = false }

const plain = Voices {}

pub Dividing is Costs {
  fn first_state(self, pitch: F64) -> Voice { Voice { last: pitch } }
  fn next_state(self, _voice: Voice, pitch: F64, _missed: Size) -> Voice { Voice { last: pitch } }

  fn start_cost(self, pitch: F64) -> F64? {
    if pitch > @highest_start { none } else { plain.start_cost(pitch) }
  }

  fn continue_cost(self, voice: Voice, pitch: F64, missed: Size) -> F64? {
    plain.continue_cost(voice.last, pitch, missed)
  }

  fn miss_cost(self, voice: Voice, missed: Size) -> F64 { plain.miss_cost(voice.last, missed) }

  fn end_cost(self, voice: Voice) -> F64 {
    if @is_newborn_bad and voice.is_newborn { nan } else { plain.end_cost(voice.last) }
  }

  fn noise_cost(self, pitch: F64) -> F64 { plain.noise_cost(pitch) }

  fn could_be_daughter(self, mother: Voice, pitch: F64, _missed: Size) -> Bool {
    (pitch - mother.last).abs() < 5.0 and (@may_newborn_divide or not mother.is_newborn)
  }

  fn division_cost(self, mother: Voice, first: F64, second: F64, _missed: Size) -> F64? {
    if @bad_pitch == first or @bad_pitch == second { return nan }
    3.0 + (mother.last - (first + second) / 2.0).abs()
  }

  fn daughter_state(self, _mother: Voice, pitch: F64, _missed: Size) -> Voice {
    Voice { last: pitch, is_newborn: true }
  }
}
