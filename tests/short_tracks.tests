import ../sample_ids { id }
import ./tracking { add, reading_of, tracker_after }
import ./voices { Voices }

const costs = Voices {}

const film: List<List<F64>> = [
  [60.0, 80.0],
  [61.0, 95.0, 80.0],
  [62.0, 80.0],
  [62.0, 70.0],
  [63.0, 70.0],
  [63.0, 70.0],
  [64.0, 70.0],
]

test "a short track becomes noise, and the others keep their numbers" {
  first = reading_of(film, costs)
  expect first.tracks.map((track, ids) => (track, ids.size)) == [(0, 7), (1, 3), (2, 4)]

  long = first.without_short_tracks(4)
  expect long.tracks.keys() == [0, 2]
  expect long.tracks[0] == first.tracks[0] and long.tracks[2] == first.tracks[2]
  expect long.noise == [id(0, 1), id(1, 1), id(1, 2), id(2, 1)]
  expect long.labels[1] == [0, none, none]
  expect long.without_short_tracks(4) == long
}

test "the reading is equal if no track is short" {
  expect reading_of(film, costs).without_short_tracks(each(0, 1, 3)) == reading_of(film, costs)
  expect reading_of([], costs).without_short_tracks(each(0, 1, 4, 1 << 56)) == reading_of([], costs)
}

test "a track of just the least length stays" {
  expect reading_of(film, costs).without_short_tracks(each(5, 7)).tracks.keys() == [0]

  long = reading_of(film, costs).without_short_tracks(each(8, 1 << 56))
  expect long.tracks.is_empty() and long.noise.size == 15
  expect long.labels == film.map(frame => List<Size?>.filled(frame.size, none))
}

test "missed frames don't count" {
  first = reading_of([[60.0], [60.0], [], [60.0], [60.0]], costs)
  expect first.tracks.size == 1 and first.without_short_tracks(4) == first

  long = first.without_short_tracks(5)
  expect long.tracks.is_empty() and long.noise == [id(0, 0), id(1, 0), id(3, 0), id(4, 0)]
}

test "the tracker keeps its short tracks, which may grow long enough" {
  var tracker = tracker_after(film[..5], costs)
  expect tracker.reading().without_short_tracks(4).tracks.keys() == [0]
  expect tracker.reading().tracks.size == 3

  add(edit tracker, film[5..])
  expect tracker.reading().without_short_tracks(4)
    == reading_of(film, costs).without_short_tracks(4)
}

test "detections outside the reading don't count" {
  tracker = tracker_after(film, costs)
  tentative = tracker.tentative()
  expect tentative.tracks.map((track, ids) => (track, ids.size)) == [(0, 3), (2, 3)]
  expect tentative.without_short_tracks(3) == tentative

  long = tentative.without_short_tracks(4)
  expect long.first_frame == 4 and long.end_frame() == 7 and long.tracks.is_empty()
  expect long.noise == [id(4, 0), id(4, 1), id(5, 0), id(5, 1), id(6, 0), id(6, 1)]

  settled = tracker.settled.without_short_tracks(4)
  expect settled.tracks.keys() == [0]
  expect settled.tracks[0].map(each => film[each.frame][each.index]) == [60.0, 61.0, 62.0, 62.0]
}
