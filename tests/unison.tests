import tracklink { Reading, Settings, link }
import ./voices { Voices }

// The lengths of the tracks, in a reading that has to have no noise.
fn lengths(reading: Reading) -> List<Size> {
  expect reading.noise.is_empty()
  reading.tracks.map((_, ids) => ids.size)
}

test "voices that rise in unison are each a track" {
  count: Size = each(8, 20)
  frames = List.filled_by(8, at => List.filled(count, 60.0 + 3.0 * F64(at)))
  expect lengths(link(frames, Voices {}).0) == List.filled(count, 8)
}

test "two voices in unison are both kept, with a dear start and a long delay" {
  frames = List.filled(60, [60.0, 60.0].list())
  expect lengths(link(frames, Voices { start: 50.0 }, Settings { delay: 15 }).0) == [60, 60]
}

test "voices in unison are all kept, if it takes them the whole delay to repay a start" {
  frames = List.filled(8, List.filled(20, 60.0))
  expect lengths(link(frames, Voices { start: 14.0 }).0) == List.filled(20, 8)
}
