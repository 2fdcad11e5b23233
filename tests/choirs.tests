// Parts that are each sung by several voices, and that meet on one note or pass close by.

import tracklink { Reading, link }
import ./voices { Voices }

// Repeats each pitch for each voice of its part.
fn doubled(count: Size, parts: [List<F64>]) -> List<List<F64>> {
  parts.map(frame => frame.flat_map(pitch => List.filled(count, pitch)))
}

fn cost_of(reading: Reading, frames: [List<F64>], voices: Voices = Voices {}) -> F64 {
  var cost = voices.noise * F64(reading.noise.size)
  for _, ids in reading.tracks {
    pitches = ids.map(id => frames[id.frame][id.index])
    (first, last) = (ids[0].frame, ids[ids.size - 1].frame)
    missed = last - first + 1 - ids.size
    cost += voices.start + leaps_in(pitches) + F64(missed)
    cost += min(F64(frames.size - 1 - last), voices.end)
  }

  cost
}

fn leaps_in(pitches: [F64]) -> F64 {
  var total = 0.0
  for at in 1..pitches.size { total += (pitches[at] - pitches[at - 1]).abs() }
  total
}

// Expects a track for each voice, from the first frame to the last.
fn expect_whole(frames: [List<F64>], cost: F64) {
  (reading, _) = link(frames, Voices {})
  expect reading.tracks.map((_, ids) => ids.size) == List.filled(frames[0].size, frames.size)
  expect cost_of(reading, frames) == cost
}

const meeting: List<List<F64>> = [
  [60.0, 62.0],
  [60.0, 62.0],
  [60.0, 60.0],
  [58.0, 60.0],
  [58.0, 62.0],
  [58.0, 62.0],
]

test "doubled parts that meet on one note and part again stay whole" {
  expect_whole(doubled(3, meeting), 54.0)
  expect_whole(doubled(8, meeting), 144.0)
}

test "doubled parts that meet and then pass close by stay whole" {
  frames = doubled(2, [
    [60.0, 61.0],
    [60.0, 60.0],
    [60.0, 60.0],
    [59.0, 60.0],
    [59.0, 62.0],
    [60.0, 61.0],
    [60.0, 61.0],
    [58.0, 61.0],
    [57.0, 59.0],
  ])
  expect_whole(frames, 46.0)
}

test "doubled parts that begin in unison and meet again stay whole" {
  frames = doubled(2, [
    [60.0, 60.0],
    [58.0, 60.0],
    [56.0, 59.0],
    [56.0, 59.0],
    [55.0, 58.0],
    [55.0, 57.0],
    [55.0, 55.0],
    [53.0, 55.0],
    [53.0, 57.0],
  ])
  expect_whole(frames, 52.0)
}

test "parts of four voices that meet stay whole" {
  frames = doubled(4, [
    [60.0, 62.0],
    [60.0, 62.0],
    [61.0, 63.0],
    [63.0, 63.0],
    [63.0, 65.0],
    [62.0, 65.0],
    [60.0, 63.0],
    [61.0, 63.0],
  ])
  expect_whole(frames, 96.0)
}

test "parts that meet and a unison beside them all stay whole" {
  var frames = doubled(3, meeting)
  for at, edit frame in frames { frame.grow_by(20, 100.0 + 3.0 * F64(at)) }
  expect_whole(frames, 474.0)
}
