// Goes on after bad numbers in large frames, in no more than ten times what a clean frame takes.

import tracklink { Tracker }
import ../demo/bubbles { Bubbles, Point }
import ../demo/film { Film }
import ./checks { Failed }

const nan = 0.0 / 0.0

// This is README.md's loop, but it counts what it closes and doesn't log.
fn add_anyway(edit tracker: Tracker<Bubbles>, edit frame: List<Point>) -> Int {
  var closed = 0
  loop {
    _ = tracker.add_frame(frame) catch first {
      var all = tracker.bad_numbers(frame)
      if all.is_empty() { all.push(first) }
      for bad in all {
        match bad.earlier {
          some(earlier) => tracker.close(earlier)
          none => _ = frame.remove(bad.detection.index)
        }
      }

      closed += all.count(bad => bad.earlier is not none)
      continue
    }

    return closed
  }
}

// Puts these points at the end of a film's sixth frame.
fn check(name: Str, film: Film, points: [Point], expected_closed: Int, expected_left_out: Int = 0) {
  var tracker = Tracker<Bubbles>.new(film.costs)
  for frame in film.frames[..5] { _ = tracker.add_frame(frame) }

  var clean = copy tracker
  var start = Clock.monotonic()
  _ = clean.add_frame(film.frames[5])
  clean_time = Clock.monotonic() - start

  var frame = film.frames[5] + points
  start = Clock.monotonic()
  closed = add_anyway(edit tracker, edit frame)
  time = Clock.monotonic() - start
  left_out = film.frames[5].size + points.size - frame.size

  report = "{name}: {closed} closed and {left_out} left out in {time}, against {clean_time}"
  Console.print(report)
  if closed != expected_closed or left_out != expected_left_out or time > clean_time * 10 {
    fail Failed { check: report }
  }
}

fn main() {
  film = Film(10_000, 7, 3000.0)
  check("one NaN among 10,000 bubbles", film, [Point { x: 1500.0, y: nan }], 790)
  check("10,000 NaNs to leave out", film, List.filled(10_000, Point { x: nan, y: 0.0 }), 0, 10_000)

  larger = Film(30_000, 7, 5200.0)
  check("one NaN among 30,000 bubbles", larger, [Point { x: 2600.0, y: nan }], 1230)
}
