import random
import tracklink { BadNumber, Reading, Settings, link }
import ../sample_costs { Line }
import ./voices { Voices }

// The lengths of the tracks, in a reading that has to have no noise.
fn lengths(reading: Reading) -> List<Size> {
  expect reading.noise.is_empty()
  reading.tracks.map((_, ids) => ids.size)
}

test "voices that rise in unison are each a track" {
  set_time_limit(120s)
  count: Size = each(8, 20, 100)
  frames = List.filled_by(8, at => List.filled(count, 60.0 + 3.0 * F64(at)))
  expect lengths(link(frames, Voices {}).0) == List.filled(count, 8)
}

test "two voices in unison are both kept, with a dear start and a long delay" {
  frames = List.filled(60, [60.0, 60.0].list())
  expect lengths(link(frames, Voices { start: 50.0 }, Settings { delay: 15 }).0) == [60, 60]
}

test "voices in unison are all kept, if it takes them the whole delay to repay a start" {
  frames = List.filled(8, List.filled(20, 60.0))
  expect lengths(link(frames, Voices { start: 14.0 }).0) == List.filled(20, 8)
}

// It moves in steps of a half, so many of its readings are tied, and it rests now and then.
fn random_melody(edit rng: random.Rng) -> List<List<F64>> {
  var pitch = 60.0
  List.filled_by(rng.between(2, 14), _ => {
    pitch += F64(rng.between(-6, 6)) / 2.0
    if rng.chance(0.1) { [] } else { [pitch] }
  })
}

fn random_settings(edit rng: random.Rng, max_branches: Size) -> Settings {
  search_effort = if rng.chance(0.3) { 0 } else { 1000 }
  Settings { delay: rng.between(0, 6), max_missed: rng.between(0, 3), max_branches, search_effort }
}

fn expect_like_one_voice(
  count: Size,
  melody: [List<F64>],
  read: fn([List<F64>]) -> Reading fails BadNumber,
) {
  alone = read(melody)
  if alone.tracks.size != 1 or not alone.noise.is_empty() { return }

  unison = melody.map(frame => frame.flat_map(pitch => List.filled(count, pitch)))
  expect lengths(read(unison)) == List.filled(count, alone.tracks[0].size)
}

test "if one voice is one track, so is each of a unison of up to half of max_branches" (seed: Int) {
  var rng = random.new(seed)
  count = rng.between(1, 6)
  settings = random_settings(edit rng, 2 * count + rng.below(2) * rng.below(40))
  voices = Voices { start: F64(rng.between(0, 14)) }
  expect_like_one_voice(count, random_melody(edit rng), frames => link(frames, voices, settings).0)
}

// With a heading to remember, the history that wins may not be the best at every step. These
// unisons are large enough to reach the limit, since a smaller one may have a cheaper reading.
test "a unison is like one voice, with costs that remember more than the last pitch" {
  var rng = random.new(each(0..200))
  count = rng.between(7, 9)
  settings = random_settings(edit rng, 2 * count + rng.below(20))
  line = Line { start: F64(rng.between(0, 20)), miss: F64(rng.between(0, 3)) }
  expect_like_one_voice(count, random_melody(edit rng), frames => link(frames, line, settings).0)
}
