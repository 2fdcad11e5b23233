// A track is only kept if it's cheaper than noise by the time that its start is settled.

import tracklink { Settings }
import ./tracking { reading_of }
import ./voices { Voices }

test "a track that's unseen at the end is noise once it costs just as much" {
  var frames: List<List<F64>> = [[60.0], [60.0], []]
  reading = reading_of(frames, Voices {}, Settings {})
  expect reading.labels == [[0], [0], []] and Voices {}.cost_of(reading, frames) == 7.0

  frames.push([])
  expect reading_of(frames, Voices {}, Settings {}).labels == [[none], [none], [], []]
}

test "a start has to be more than repaid within the delay" {
  (delay, label) = each<(Size, Size?)>((3, none), (4, none), (5, 0))
  reading = reading_of(List.filled(10, [60.0].list()), Voices { start: 20.0 }, Settings { delay })
  expect reading.labels == List.filled(10, [label].list())
}

test "a lone detection can be a track in the last frame, where it pays nothing for ending" {
  reading = reading_of([[10.0], [20.0], [30.0]], Voices { start: 3.0 }, Settings {})
  expect reading.labels == [[none], [none], [0]]
}
