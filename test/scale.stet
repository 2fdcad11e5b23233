// Runs the package at real sizes, and on the kinds of input that are hardest for its search.

import tracklink { Certainty, DetectionId, Settings, Tracker }
import ../demo/bubbles { Bubbles }
import ../demo/film { Film }
import ./checks { Failed, Ungated, check_row, timed }

fn check_film(
  name: Str,
  film: Film,
  least_percent_found: Int,
  settings: Settings = Settings {},
) -> Certainty {
  (reading, certainty) = timed(name, film.frames, film.costs, settings)
  marks = film.mark(reading)
  if marks.found * 100 < marks.real * least_percent_found {
    fail Failed { check: "{name}: {marks}" }
  }

  certainty
}

// A heap that moves, and whose tracks take the whole delay to repay their starts.
fn check_unison(name: Str, count: Size) {
  frames = List.filled_by(8, at => List.filled(count, 3.0 * F64(at)))
  (reading, _) = timed(name, frames, Ungated { noise: 150.0 }, Settings {})
  if reading.tracks.size != count or not reading.noise.is_empty() {
    fail Failed { check: "{name}: {reading.tracks.size} tracks" }
  }
}

// Closes every detection so far after the first half of a film, which cuts each track in two there.
fn check_closing(name: Str, film: Film) {
  cut = film.frames.size / 2
  start = Clock.monotonic()
  var tracker = Tracker<Bubbles>.new(film.costs)
  for frame in film.frames[..cut] { _ = tracker.add_frame(frame) }
  for frame, points in film.frames[..cut] {
    for index in 0..points.size { tracker.close(DetectionId { frame, index }) }
  }

  for frame in film.frames[cut..] { _ = tracker.add_frame(frame) }
  Console.print("{name}: {(Clock.monotonic() - start) / film.frames.size} a frame")

  reading = tracker.reading()
  marks = film.mark(reading)
  crossings = reading.tracks.count((_, ids) => ids[0].frame < cut <= ids[ids.size - 1].frame)
  if crossings > 0 or marks.found * 100 < marks.real * 80 {
    fail Failed { check: "{name}: {crossings} tracks cross the cut, with {marks}" }
  }
}

fn main() {
  if check_film("10,000 bubbles", Film(10_000, 10, 3000.0), 97) != :cheapest {
    fail Failed { check: "10,000 bubbles weren't solved exactly" }
  }

  check_closing("50,000 closings", Film(10_000, 10, 3000.0))
  _ = check_film("20,000 frames", Film(10, 20_000, 100.0), 98)
  _ = check_film("a dense crowd", Film(500, 10, 200.0), 80)
  _ = check_film("a long delay", Film(20, 40, 140.0), 98, Settings { delay: 20 })
  check_row("no link ruled out", 50, 1.0, Ungated {})
  check_row("noise all but forbidden", 20, 1.0, Ungated { noise: 1e9 })
  check_row("noise 18 digits above the links", 20, 1.0, Ungated { noise: 1e18 })
  check_row("the same, with more links than a track may keep", 120, 1.0, Ungated { noise: 1e18 })
  check_row("every link tied", 100, 0.0, Ungated {})
  check_unison("a unison of half of max_branches", 100)
}
