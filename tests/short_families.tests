// Leaving out short tracks, when some of them are mothers and daughters.

import tracklink { Reading }
import ../sample_ids { id }
import ./dividing_voices { Dividing }
import ./tracking { described, reading_of, tracker_after }

const costs = Dividing {}

fn long_tracks_of(frames: [List<F64>], least_length: Size) -> List<Text> {
  described(reading_of(frames, costs).without_short_tracks(least_length), frames)
}

fn expect_only_noise(reading: Reading, count: Size) {
  expect reading.tracks.is_empty() and reading.noise.size == count
  expect reading.mothers.is_empty() and reading.daughters.is_empty()
}

test "a family of long tracks stays when a short track is left out" {
  frames: List<List<F64>> = List.filled(3, [40.0, 60.0].list())
    + [[60.0].list(), [58.0, 63.0].list()]
    + List.filled(3, [57.0, 64.0].list())
  family: List<Text> = [
    "1: [60, 60, 60, 60] into [2, 3]",
    "2: [58, 57, 57, 57] from 1",
    "3: [63, 64, 64, 64] from 1",
  ]
  expect long_tracks_of(frames, 0) == ["0: [40, 40, 40]"] + family
  expect long_tracks_of(frames, 4) == family
  expect reading_of(frames, costs).without_short_tracks(4).noise == [id(0, 0), id(1, 0), id(2, 0)]
}

test "a short daughter stays with her mother and sister, and goes when they do" {
  frames: List<List<F64>> = [[60.0], [60.0], [60.0], [58.0, 63.0], [57.0, 64.0], [57.0]]
  reading = reading_of(frames, costs)
  expect described(reading, frames)
    == ["0: [60, 60, 60] into [1, 2]", "1: [58, 57, 57] from 0", "2: [63, 64] from 0"]
  expect reading.without_short_tracks(each(2, 3)) == reading
  expect_only_noise(reading.without_short_tracks(4), 8)
}

test "a short mother stays with her daughters" {
  frames: List<List<F64>> = [[60.0], [60.0], [58.0, 63.0], [57.0, 64.0], [57.0, 64.0]]
  expect long_tracks_of(frames, each(2, 3))
    == ["0: [60, 60] into [1, 2]", "1: [58, 57, 57] from 0", "2: [63, 64, 64] from 0"]
}

test "a long track keeps her mother, her sister and her sister's daughters" {
  reading = reading_of([[60.0], [56.0, 64.0], [54.0, 59.0, 64.0], [54.0, 59.0, 64.0]], costs)
  expect reading.tracks.map((_, ids) => ids.size) == [1, 1, 3, 2, 2]
  expect reading.without_short_tracks(3) == reading
  expect_only_noise(reading.without_short_tracks(4), 9)
}

test "a family stays for its longest track, and its lengths aren't added together" {
  frames: List<List<F64>> = List.filled(3, [60.0, 90.0].list())
    + List.filled(3, [60.0].list())
    + List.filled(3, [56.0, 64.0].list())
    + List.filled(5, [56.0].list())
  reading = reading_of(frames, costs)
  expect reading.tracks.map((_, ids) => ids.size) == [6, 3, 8, 3]

  least_length = each(4, 8)
  long = reading.without_short_tracks(least_length)
  expect long.tracks.keys() == [0, 2, 3] and long.daughters[0] == [2, 3]
  expect long.noise == [id(0, 1), id(1, 1), id(2, 1)]
  expect long.without_short_tracks(least_length) == long
  expect_only_noise(reading.without_short_tracks(9), 20)
}

const late_parting: List<List<F64>> =
  List.filled(6, [60.0].list()) + List.filled(3, [56.0, 64.0].list())

test "a tentative division stays, however little of its mother is tentative" {
  tentative = tracker_after(late_parting[..8], costs).tentative()
  expect described(tentative, late_parting)
    == ["0: [60] into [1, 2]", "1: [56, 56] from 0", "2: [64, 64] from 0"]
  expect tentative.without_short_tracks(2) == tentative
  expect_only_noise(tentative.without_short_tracks(3), 5)
}

test "a mother who's only in the settled reading doesn't count as long" {
  tentative = tracker_after(late_parting, costs).tentative()
  expect described(tentative, late_parting) == ["1: [56, 56, 56] from 0", "2: [64, 64, 64] from 0"]
  expect tentative.without_short_tracks(each(0..=3)) == tentative
  expect_only_noise(tentative.without_short_tracks(4), 6)
}

test "a mother who's only in the settled reading joins her daughters into one family" {
  frames: List<List<F64>> = (copy late_parting[..8]) + [[56.0].list()]
  tentative = tracker_after(frames, costs).tentative()
  expect described(tentative, frames) == ["1: [56, 56, 56] from 0", "2: [64, 64] from 0"]
  expect tentative.without_short_tracks(3) == tentative
}
