// Parts that are each sung by several voices, and that meet on one note or pass close by.

import random
import tracklink { link }
import ./voices { Voices, leaps_in }

const costs = Voices {}

// Repeats each pitch for each voice of its part.
fn doubled(count: Size, parts: [List<F64>]) -> List<List<F64>> {
  parts.map(frame => frame.flat_map(pitch => List.filled(count, pitch)))
}

// Expects a track for each voice, from the first frame to the last.
fn expect_whole(frames: [List<F64>], cost: F64) {
  (reading, _) = link(frames, costs)
  expect reading.tracks.map((_, ids) => ids.size) == List.filled(frames[0].size, frames.size)
  expect costs.cost_of(reading, frames) == cost
}

const meeting: List<List<F64>> = [
  [60.0, 62.0],
  [60.0, 62.0],
  [60.0, 60.0],
  [58.0, 60.0],
  [58.0, 62.0],
  [58.0, 62.0],
]

test "doubled parts that meet on one note and part again stay whole" {
  expect_whole(doubled(3, meeting), 54.0)
  expect_whole(doubled(8, meeting), 144.0)
}

test "doubled parts that meet and then pass close by stay whole" {
  frames = doubled(2, [
    [60.0, 61.0],
    [60.0, 60.0],
    [60.0, 60.0],
    [59.0, 60.0],
    [59.0, 62.0],
    [60.0, 61.0],
    [60.0, 61.0],
    [58.0, 61.0],
    [57.0, 59.0],
  ])
  expect_whole(frames, 46.0)
}

test "doubled parts that begin in unison and meet again stay whole" {
  frames = doubled(2, [
    [60.0, 60.0],
    [58.0, 60.0],
    [56.0, 59.0],
    [56.0, 59.0],
    [55.0, 58.0],
    [55.0, 57.0],
    [55.0, 55.0],
    [53.0, 55.0],
    [53.0, 57.0],
  ])
  expect_whole(frames, 52.0)
}

test "parts of four voices that meet stay whole" {
  frames = doubled(4, [
    [60.0, 62.0],
    [60.0, 62.0],
    [61.0, 63.0],
    [63.0, 63.0],
    [63.0, 65.0],
    [62.0, 65.0],
    [60.0, 63.0],
    [61.0, 63.0],
  ])
  expect_whole(frames, 96.0)
}

test "parts that meet and a unison beside them all stay whole" {
  var frames = doubled(3, meeting)
  for at, edit frame in frames { frame.grow_by(20, 100.0 + 3.0 * F64(at)) }
  expect_whole(frames, 474.0)
}

// The parts' pitches in each frame. They begin at these, and wander.
fn random_song(edit rng: random.Rng, take pitches: List<F64>, length: Size) -> List<List<F64>> {
  moves = [0.0, 0.0, -1.0, 1.0, -2.0, 2.0]
  List.filled_by(length, at => {
    if at > 0 {
      for edit pitch in pitches { pitch += moves[rng.below(moves.size)] }
    }

    copy pitches
  })
}

fn cost_when_shuffled(edit rng: random.Rng, take frames: List<List<F64>>) -> F64 {
  for edit frame in frames { rng.shuffle(edit frame) }
  costs.cost_of(link(frames, costs).0, frames)
}

// Larger choirs take longer, so they sing fewer songs.
test "drawn songs cost hardly more for each voice when their parts are doubled" {
  set_time_limit(240s)
  (count, song_count, margin) = each((2, 40, 0.005), (4, 12, 0.005), (8, 4, 0.01))
  var rng = random.new(count), alone = 0.0, together = 0.0
  for _ in 0..song_count {
    song = random_song(edit rng, [55.0, 60.0, 64.0, 67.0], 30)
    alone += cost_when_shuffled(edit rng, song)
    together += cost_when_shuffled(edit rng, doubled(count, song))
  }

  expect together <= alone * F64(count) * (1.0 + margin)
}

// What it costs if each voice is a whole track, and they never cross. No other whole tracks are
// cheaper.
fn cost_if_whole(frames: [List<F64>]) -> F64 {
  in_order = frames.map(frame => frame.sorted_by(pitch => pitch))
  var cost = 0.0
  for voice in 0..frames[0].size {
    cost += costs.start + leaps_in(in_order.map(frame => frame[voice]))
  }

  cost
}

test "close parts of any sizes cost hardly more than whole tracks would" {
  set_time_limit(240s)
  (part_count, are_even) = (each(2, 3), each(true, false))
  var rng = random.new(part_count), whole = 0.0, found = 0.0
  for _ in 0..30 {
    song = random_song(edit rng, List.filled_by(part_count, at => 60.0 + 2.0 * F64(at)), 10)
    var counts = List.filled_by(part_count, _ => rng.between(1, 5))
    if are_even { counts = List.filled(part_count, counts[0]) }
    frames = song.map(frame => {
      List
        .filled_by(part_count, part => List.filled(counts[part], frame[part]))
        .flat_map(each => each)
    })

    whole += cost_if_whole(frames)
    found += cost_when_shuffled(edit rng, frames)
  }

  expect found <= whole * 1.005
}
