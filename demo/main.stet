// Tracks a made-up film of bubbles, and shows what waiting a few frames is worth. bubbles.stet has
// the costs, which are the part to copy for data of your own.

import tracklink { Settings, Tracker, link }
import ./bubbles { Bubbles }
import ./film { Film }

fn main() {
  film = Film(bubble_count: 40, frame_count: 100, side: 200.0)

  Console.print("As the frames arrive:")
  var tracker = Tracker<Bubbles>.new(film.costs, Settings { delay: 3, max_missed: 2 })
  for number, frame in film.frames.first_items(6) {
    certainty = tracker.add_frame(frame)
    settled = tracker.settled
    tentative = tracker.tentative()
    new_count = tentative.tracks.count((id, _) => not settled.tracks.has(id))
    Console.print(
      "  frame {number}: {settled.tracks.size} settled tracks, {new_count} tentative ones, "
        + "{settled.noise.size} detections settled as noise ({certainty.name})"
    )
  }

  Console.print("The whole film:")
  for delay in 1..=4 {
    (reading, certainty) = link(film.frames, film.costs, Settings { delay })
    Console.print("  delay {delay}: {film.mark(reading)} ({certainty.name})")
  }
}
