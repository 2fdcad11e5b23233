// Leaves the short tracks out of readings of a million detections, in under a second each.

import tracklink { Costs, Settings, link }
import ./checks { Failed }

// Points on a line. A track stays where it is, or divides into the points 1 and 2 beyond it.
data Still {}

Still is Costs {
  fn first_state(self, place: F64) -> F64 { place }
  fn next_state(self, _last: F64, place: F64, _missed: Size) -> F64 { place }
  fn position(self, place: F64) -> F64 { place }
  fn reach(self, last: F64, _missed: Size) -> (F64, F64) { (last, last + 2.0) }
  fn start_cost(self, _place: F64) -> F64? { 2.0 }

  fn continue_cost(self, last: F64, place: F64, _missed: Size) -> F64? {
    if place == last { 0.0 } else { none }
  }

  fn miss_cost(self, _last: F64, _missed: Size) -> F64 { 1.0 }
  fn end_cost(self, _last: F64) -> F64 { 0.0 }
  fn noise_cost(self, _place: F64) -> F64 { 4.0 }
  fn could_be_daughter(self, last: F64, place: F64, _missed: Size) -> Bool { place > last }
  fn division_cost(self, _last: F64, _first: F64, _second: F64, _missed: Size) -> F64? { 1.0 }
}

// Every track has this length, so all stay with that least length, and none does with more.
fn check(name: Str, frames: [List<F64>], length: Size, division_count: Size = 0) {
  (first, _) = link(frames, Still {}, Settings { delay: 0, max_missed: 0 })
  count = frames.sum(frame => frame.size)
  if count < 1_000_000 or first.daughters.size != division_count {
    fail Failed { check: "{name}: {count} detections, and {first.daughters.size} divisions" }
  }

  for least_length in [length, length + 1] {
    start = Clock.monotonic()
    long = first.without_short_tracks(least_length)
    time = Clock.monotonic() - start
    Console.print("{name}, with a least length of {least_length}: {time}")

    is_right = if least_length == length {
      long == first
    } else {
      long.tracks.is_empty() and long.daughters.is_empty() and long.noise.size == count
    }

    if not is_right or time >= 1s {
      fail Failed { check: "{name}: {long.tracks.size} tracks stay, after {time}" }
    }
  }
}

fn row(count: Size, shifts: [F64]) -> List<F64> {
  List.filled_by(count, at => F64(at) * 100.0).flat_map(place => shifts.map(shift => place + shift))
}

fn main() {
  check("1,000 long tracks", List.filled(1000, row(1000, [0.0])), 1000)
  check("one track of a million", List.filled(1_000_000, row(1, [0.0])), 1_000_000)
  check("a million tracks of one", List.filled_by(1000, at => row(1000, [F64(at % 2) * 50.0])), 1)

  // A row of mothers, and then one of their daughters.
  families =
    List.filled_by(668, at => row(1000, if at % 2 == 0 { [0.0].list() } else { [1.0, 2.0].list() }))
  check("334,000 families of three", families, 1, 334_000)

  // The second daughter divides again in each frame.
  lineage = List.filled_by(500_000, at => row(1, [F64(2 * at + 1), F64(2 * at + 2)]))
  check("one family of a million", [row(1, [0.0])] + lineage, 1, 500_000)
}
