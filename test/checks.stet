// What the scripts in this folder share.

import tracklink { Certainty, Costs, Reading, Settings, link }

pub data Failed { check: Text }

// Points on a line, with no link ruled out. Every track is worth far more than its links cost. If
// they divide, no division is ruled out either, and one saves more than a link does, if nothing
// else needs the daughters.
pub data Ungated { noise: F64 = 1000.0, divides: Bool = false }

pub Ungated is Costs {
  fn first_state(self, position: F64) -> F64 { position }
  fn next_state(self, _last: F64, position: F64, _missed: Size) -> F64 { position }
  fn start_cost(self, _position: F64) -> F64? { 500.0 }

  fn continue_cost(self, last: F64, position: F64, _missed: Size) -> F64? {
    (position - last).abs()
  }

  fn miss_cost(self, _last: F64, _missed: Size) -> F64 { 50.0 }
  fn end_cost(self, _last: F64) -> F64 { 100.0 }
  fn noise_cost(self, _position: F64) -> F64 { @noise }
  fn could_be_daughter(self, _last: F64, _position: F64, _missed: Size) -> Bool { @divides }

  fn division_cost(self, last: F64, first: F64, second: F64, _missed: Size) -> F64? {
    200.0 + (first - last).abs() + (second - last).abs()
  }
}

pub fn timed<C: Costs>(
  name: Str,
  frames: [List<C.Detection>],
  take costs: C,
  settings: Settings,
) -> (Reading, Certainty) {
  start = Clock.monotonic()
  answer = link(frames, costs, settings)
  Console.print("{name}: {(Clock.monotonic() - start) / frames.size} a frame, {answer.1.name}")
  answer
}

// Points that stand still at even spacing should each be one track.
pub fn check_row(
  name: Str,
  count: Size,
  spacing: F64,
  costs: Ungated,
  frame_count: Size = 8,
  settings: Settings = Settings {},
) {
  row = List.filled_by(count, at => F64(at) * spacing)
  (reading, _) = timed(name, List.filled(frame_count, row), costs, settings)
  is_right = reading.tracks.size == count
    and reading.tracks.all(
      (_, ids) => ids.size == frame_count and ids.all(id => row[id.index] == row[ids[0].index])
    )
  if not is_right {
    fail Failed { check: "{name}: {reading.tracks.size} tracks" }
  }
}
