import random
import tracklink { Reading, Settings, link }
import ../sample_ids { id }
import ./dividing_voices { Dividing }
import ./going_on { add_error_by_error }
import ./tracking { add, described, reading_of, readme_settings, tracker_after }
import ./voices { Voices }

const readme_costs = Dividing {}
const hasty = Settings { ..readme_settings, delay: 1 }
const parting: List<List<F64>> = [[60.0], [60.0], [58.0, 63.0], [57.0, 64.0]]

fn tracks_of(
  frames: [List<F64>],
  costs: Dividing,
  settings: Settings = readme_settings,
) -> List<Text> {
  described(reading_of(frames, costs, settings), frames)
}

test "a track divides, even where its daughters couldn't start" {
  expect tracks_of(parting, Dividing { highest_start: each(1000.0, 60.0) })
    == ["0: [60, 60] into [1, 2]", "1: [58, 57] from 0", "2: [63, 64] from 0"]
}

test "nothing divides with costs that say nothing of it" {
  reading = reading_of(parting, Voices {})
  expect described(reading, parting) == ["0: [60, 60, 58, 57]", "1: [63, 64]"]
}

test "a division is tentative until its daughters' frame is settled" {
  var tracker = tracker_after(parting[..3], readme_costs, hasty)
  expect described(tracker.settled, parting) == ["0: [60, 60]"]
  expect described(tracker.tentative(), parting) == ["1: [58] from 0", "2: [63] from 0"]
  expect tracker.tentative().daughters[0] == [1, 2]

  add(edit tracker, parting[3..])
  expect described(tracker.settled, parting)
    == ["0: [60, 60] into [1, 2]", "1: [58] from 0", "2: [63] from 0"]
  expect described(tracker.tentative(), parting) == ["1: [57]", "2: [64]"]
  expect tracker.tentative().daughters.is_empty()
}

test "a daughter may divide at once, unless her state says that she's too young" {
  frames: List<List<F64>> = [[60.0], [56.0, 64.0], [54.0, 59.0, 64.0], [54.0, 59.0, 64.0]]
  expect tracks_of(frames, readme_costs) == [
    "0: [60] into [1, 2]",
    "1: [56] from 0 into [3, 4]",
    "2: [64, 64, 64] from 0",
    "3: [54, 54] from 1",
    "4: [59, 59] from 1",
  ]
  expect tracks_of(frames, Dividing { may_newborn_divide: false })
    == ["0: [60] into [1, 2]", "1: [56, 54, 54] from 0", "2: [64, 64, 64] from 0", "3: [59, 59]"]
}

test "a division bridges as many missed frames as a link may" {
  var frames: List<List<F64>> = [[60.0], [60.0], [60.0], [], [58.0, 63.0], [58.0, 63.0]]
  expect tracks_of(frames, readme_costs, hasty)
    == ["0: [60, 60, 60] into [1, 2]", "1: [58, 58] from 0", "2: [63, 63] from 0"]

  frames.insert(3, [])
  expect tracks_of(frames, readme_costs, hasty) == ["0: [60, 60, 60]", "1: [58, 58]", "2: [63, 63]"]
}

// That costs 14: 6 to start, 1 for the miss, 3 to divide and 4 for the noise.
test "a division is found a frame late if one daughter is unseen at first" {
  frames: List<List<F64>> =
    List.filled(3, [60.0].list()) + [[56.0].list()] + List.filled(3, [56.0, 64.0].list())
  reading = reading_of(frames, readme_costs)
  expect described(reading, frames)
    == ["0: [60, 60, 60] into [1, 2]", "1: [56, 56, 56] from 0", "2: [64, 64, 64] from 0"]
  expect reading.noise == [id(3, 0)]
}

test "a division may be withdrawn until it's settled" {
  frames: List<List<F64>> = [[60.0], [60.0], [59.0, 62.0], [59.0], [59.0]]
  var tracker = tracker_after(frames[..4], readme_costs)
  expect described(tracker.reading(), frames)
    == ["0: [60, 60] into [1, 2]", "1: [59, 59] from 0", "2: [62] from 0"]

  add(edit tracker, frames[4..])
  expect described(tracker.reading(), frames) == ["0: [60, 60, 59, 59, 59]"]
  expect tracker.reading().noise == [id(2, 1)]

  expect tracks_of(frames, readme_costs, hasty)
    == ["0: [60, 60] into [1, 2]", "1: [59, 59, 59] from 0", "2: [62] from 0"]
}

test "daughters are numbered like any other tracks" {
  frames: List<List<F64>> = [[60.0], [60.0], [57.0, 60.0, 63.0], [57.0, 60.0, 63.0]]
  expect tracks_of(frames, readme_costs)
    == ["0: [60, 60] into [1, 3]", "1: [57, 57] from 0", "2: [60, 60]", "3: [63, 63] from 0"]
}

test "a track can't divide at a closed detection, unless the frame was already added" {
  var tracker = tracker_after(parting[..2], readme_costs)
  tracker.close(id(1, 0))
  add(edit tracker, parting[2..])
  expect described(tracker.reading(), parting)
    == ["0: [60] into [1, 2]", "1: [58, 57] from 0", "2: [63, 64] from 0"]
  expect tracker.reading().noise == [id(1, 0)]

  tracker = tracker_after(parting[..3], readme_costs)
  tracker.close(id(1, 0))
  add(edit tracker, parting[3..])
  expect tracker.reading() == tracker_after(parting, readme_costs).reading()
}

test "a division's bad number names the mother and both daughters, and closing gets past it" {
  frames: List<List<F64>> = [[60.0], [58.0, 63.0], [58.0, 63.0]]
  var tracker = tracker_after(frames[..1], Dividing { bad_pitch: 63.0 })
  before = tracker.reading()
  expect tracker.add_frame(frames[1]) fails bad
    and bad.source == :division_cost
    and bad.detection == id(1, 0)
    and bad.sister == id(1, 1)
    and bad.earlier == id(0, 0)
    and "{bad}"
      == "division_cost returned NaN for detection 0 of frame 1 and detection 1 of frame 1, "
        + "after detection 0 of frame 0"
  expect tracker.reading() == before

  tracker.close(id(0, 0))
  add(edit tracker, frames[1..])
  expect described(tracker.reading(), frames) == ["0: [58, 58]", "1: [63, 63]"]
  expect tracker.reading().noise == [id(0, 0)]
}

test "a division's bad number refuses a later frame too, if another mother could divide so" {
  var tracker = tracker_after([[60.0]], Dividing { bad_pitch: 63.0 })
  tracker.close(id(0, 0))
  add(edit tracker, [[59.0, 63.0]])
  expect tracker.add_frame([59.0, 63.0]) fails bad and bad.earlier == id(1, 0)
}

test "a bad end cost for a newborn names her mother, so she isn't left out" {
  var tracker = tracker_after([[60.0]], Dividing { is_newborn_bad: true })
  var frame: List<F64> = [58.0, 63.0]
  expect tracker.add_frame(frame) fails bad
    and bad.source == :end_cost
    and bad.detection == id(1, 0)
    and bad.earlier == id(0, 0)

  expect add_error_by_error(edit tracker, edit frame) == :cheapest and frame.size == 2
}

// Cells in a row that stand still, and then all divide at once, to this far on either side.
fn row_in_step(count: Size, gap: F64, side: F64, frames_before: Size) -> List<List<F64>> {
  mothers = List.filled_by(count, at => 60.0 + gap * F64(at))
  daughters = mothers.flat_map(place => [place - side, place + side].list()).sorted_by(each => each)
  List.filled(frames_before, mothers) + List.filled(6, daughters)
}

// Whether each cell is one track up to her division, and each daughter is one track after it.
fn has_every_division(reading: Reading, frames: [List<F64>]) -> Bool {
  count = frames[0].size
  reading.tracks.size == 3 * count
    and reading.daughters.size == count
    and reading.noise.is_empty()
    and reading.tracks.all((_, ids) => {
      ids.all(each => frames[each.frame][each.index] == frames[ids[0].frame][ids[0].index])
    })
    and reading.daughters.all((mother, pair) => {
      (first, second) = (reading.tracks[pair[0]][0], reading.tracks[pair[1]][0])
      frames[first.frame][first.index] + frames[second.frame][second.index]
        == 2.0 * frames[0][reading.tracks[mother][0].index]
    })
}

test "twelve neighbors that divide together keep their divisions" {
  set_time_limit(120s)
  frames = row_in_step(12, 4.0, 4.0, 4)
  expect has_every_division(link(frames, readme_costs).0, frames)
}

test "in any row, the defaults find the divisions that a delay of 1 does" {
  set_time_limit(120s)
  var rng = random.new(each(0..6))
  (gap, side) = (F64(rng.between(7, 9)) / 2.0, F64(rng.between(6, 8)) / 2.0)
  var frames = row_in_step(rng.between(6, 12), gap, side, rng.between(2, 6))
  for edit frame in frames { rng.shuffle(edit frame) }

  expect has_every_division(link(frames, readme_costs, Settings { delay: 1 }).0, frames)
  expect has_every_division(link(frames, readme_costs).0, frames)
}

test "ten cells in one place that divide together come back right, as README.md says" {
  set_time_limit(120s)
  daughters = List.filled(10, 56.0) + List.filled(10, 64.0)
  frames = List.filled(4, List.filled(10, 60.0)) + List.filled(4, daughters)
  expect has_every_division(link(frames, readme_costs, readme_settings).0, frames)
}
