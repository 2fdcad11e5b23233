// Runs divisions at real sizes, and where they multiply fastest.

import tracklink { Certainty, Costs, Reading, Settings, link }
import ../demo/cells/dish { Dish }

data Failed { check: Text }

// Points on a line, with no link or division ruled out. A division saves more than a link does, if
// nothing else needs the daughters.
data Ungated {}

Ungated is Costs {
  fn first_state(self, position: F64) -> F64 { position }
  fn next_state(self, _last: F64, position: F64, _missed: Size) -> F64 { position }
  fn start_cost(self, _position: F64) -> F64? { 500.0 }

  fn continue_cost(self, last: F64, position: F64, _missed: Size) -> F64? {
    (position - last).abs()
  }

  fn miss_cost(self, _last: F64, _missed: Size) -> F64 { 50.0 }
  fn end_cost(self, _last: F64) -> F64 { 100.0 }
  fn noise_cost(self, _position: F64) -> F64 { 1000.0 }
  fn could_be_daughter(self, _last: F64, _position: F64, _missed: Size) -> Bool { true }

  fn division_cost(self, last: F64, first: F64, second: F64, _missed: Size) -> F64? {
    200.0 + (first - last).abs() + (second - last).abs()
  }
}

fn timed<C: Costs>(
  name: Str,
  frames: [List<C.Detection>],
  take costs: C,
  settings: Settings,
) -> (Reading, Certainty) {
  start = Clock.monotonic()
  answer = link(frames, costs, settings)
  Console.print("{name}: {(Clock.monotonic() - start) / frames.size} a frame, {answer.1.name}")
  answer
}

fn check_dish(name: Str, dish: Dish, settings: Settings = Settings {}) -> Certainty {
  (reading, certainty) = timed(name, dish.frames, dish.costs, settings)
  marks = dish.mark(reading)
  if marks.found * 100 < marks.real * 85 or marks.wrong * 100 > marks.real * 10 {
    fail Failed { check: "{name}: {marks}" }
  }

  certainty
}

// Points that stand still should each be one track.
fn check_row(
  name: Str,
  count: Size,
  spacing: F64,
  frame_count: Size,
  settings: Settings = Settings {},
) {
  frames = List.filled(frame_count, List.filled_by(count, at => F64(at) * spacing))
  (reading, _) = timed(name, frames, Ungated {}, settings)
  if reading.tracks.size != count or not reading.noise.is_empty() {
    fail Failed { check: "{name}: {reading.tracks.size} tracks" }
  }
}

fn main() {
  if check_dish("1,000 cells", Dish(1000, 20, 3000.0)) != :cheapest {
    fail Failed { check: "1,000 cells weren't solved exactly" }
  }

  _ = check_dish("10,000 cells in a crowd", Dish(10_000, 6, 4000.0))
  _ = check_dish("a long delay", Dish(40, 20, 700.0), Settings { delay: 10 })
  check_row("nothing ruled out", 20, 1.0, 8)
  check_row("the same, with a long delay", 3, 1.0, 12, Settings { delay: 10 })
  check_row("every link and division tied", 100, 0.0, 5)
}
