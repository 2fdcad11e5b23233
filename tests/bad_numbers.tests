import tracklink { BadNumber, NumberSource, Costs, DetectionId, Settings, Tracker, link }
import ../sample_ids { id }
import ./going_on { add_error_by_error }
import ./tracking { readme_settings }
import ./voices { Voices, nan }

// Each detection can spoil one kind of number.
data Spoiler { source: NumberSource? = none, number: F64 = 0.0 }

fn Spoiler.number_for(self, source: NumberSource, usual: F64) -> F64 {
  if @source == source { @number } else { usual }
}

data Spoilable {}

Spoilable is Costs {
  fn first_state(self, detection: Spoiler) -> Spoiler { detection }
  fn next_state(self, _last: Spoiler, detection: Spoiler, _missed: Size) -> Spoiler { detection }
  fn start_cost(self, detection: Spoiler) -> F64? { detection.number_for(:start_cost, 2.0) }

  fn continue_cost(self, _last: Spoiler, detection: Spoiler, _missed: Size) -> F64? {
    detection.number_for(:continue_cost, 1.0)
  }

  fn miss_cost(self, last: Spoiler, _missed: Size) -> F64 { last.number_for(:miss_cost, 1.0) }
  fn end_cost(self, last: Spoiler) -> F64 { last.number_for(:end_cost, 1.0) }
  fn noise_cost(self, detection: Spoiler) -> F64 { detection.number_for(:noise_cost, 3.0) }
  fn position(self, detection: Spoiler) -> F64 { detection.number_for(:position, 0.0) }

  fn reach(self, last: Spoiler, _missed: Size) -> (F64, F64) {
    (-1.0, last.number_for(:reach, 1.0))
  }

  fn could_be_daughter(self, _mother: Spoiler, _detection: Spoiler, _missed: Size) -> Bool { true }

  fn division_cost(
    self,
    _mother: Spoiler,
    _first: Spoiler,
    second: Spoiler,
    _missed: Size,
  ) -> F64? {
    if second.source == :division_cost { second.number } else { none }
  }
}

const good = Spoiler {}

test "NaN and costs that are out of range are refused, and named" {
  source = each(NumberSource.all)
  number = each(0.0 / 0.0, F64.infinity(), -F64.infinity(), 1.1e100, -1.1e100)
  frames: List<List<Spoiler>> = [[good], [good, Spoiler { source, number }], [good]]
  if source is :position | :reach and not number.is_nan() {
    expect link(frames, Spoilable {}) succeeds
    return
  }

  expect link(frames, Spoilable {}) fails bad
    and bad.source == source
    and (if source is :division_cost { bad.sister } else { bad.detection }) == id(1, 1)
}

test "the largest costs are accepted" {
  large = Spoiler { source: each(NumberSource.all), number: each(1e100, -1e100) }
  expect link([[large, good], [good, large], [large], [], [large]], Spoilable {}) succeeds
}

test "a lone point is one track with 1e18 for \"never\", and with 1e100 that or marked as rounded" {
  huge = each(1e18, 1e100)
  costs = each(Voices { end: huge }, Voices { noise: huge })
  (reading, certainty) = link(List.filled(100, [60.0].list()), costs)
  is_whole = reading.tracks.size == 1 and reading.noise.is_empty()
  if huge == 1e18 {
    expect is_whole and certainty == :cheapest
  } else {
    expect is_whole or certainty == :costs_rounded
  }
}

test "a huge cost leaves no doubt once its frame is settled" {
  var tracker = Tracker<Spoilable>.new(Spoilable {}, Settings { delay: 0 })
  for number in [1e100, 1e20, 3.0] {
    expect tracker.add_frame([Spoiler { source: :noise_cost, number }]) == :cheapest
  }

  expect tracker.settled.tracks.size == 1 and tracker.settled.noise.is_empty()
}

test "after a frame is refused, tracking goes on as if it had never come" {
  bad = Spoiler {
    source: each(:start_cost, :continue_cost, :end_cost, :noise_cost, :division_cost),
    number: 0.0 / 0.0,
  }

  frames: List<List<Spoiler>> = [[good], [good, good], [], [good], [good, good], [good]]
  var tracker = Tracker<Spoilable>.new(Spoilable {})
  for at, frame in frames {
    if at > 0 { expect tracker.add_frame([good, bad]) fails BadNumber { .. } }
    _ = tracker.add_frame(frame)
  }

  expect tracker.reading().labels == link(frames, Spoilable {}).0.labels
}

test "a track's bad number refuses every frame while nothing is closed, and loses nothing" {
  source = each<NumberSource>(:miss_cost, :reach)
  var tracker = Tracker<Spoilable>.new(Spoilable {})
  _ = tracker.add_frame([Spoiler { source, number: 0.0 / 0.0 }])

  frames: List<List<Spoiler>> = [[good], [], []]
  for frame in frames {
    expect tracker.add_frame(frame) fails bad
      and bad.source == source
      and bad.detection == DetectionId { frame: 0, index: 0 }
  }

  expect tracker.reading().labels == [[0]]
}

expect "{BadNumber { source: :noise_cost, detection: DetectionId { frame: 4, index: 2 }, number: F64.infinity() }}"
  == "noise_cost returned Infinity for detection 2 of frame 4, but a cost has to be from -1e100 to 1e100"

test "a link's bad number points to the earlier detection as well as the new one" {
  frames: List<List<F64>> = [[60.0, nan], [61.0], [62.0], [63.0]]
  expect link(frames, Voices {}, readme_settings) fails bad
    and bad.source == :continue_cost
    and bad.detection == id(1, 0)
    and bad.earlier == id(0, 1)
    and "{bad}"
      == "continue_cost returned NaN for detection 0 of frame 1, after detection 1 of frame 0"
}

test "a number that's only about a new detection has no earlier one" {
  frames: List<List<F64>> = [[60.0, nan], [61.0], [62.0], [63.0]]
  expect link(frames, Voices { faulty: :noise_cost }, readme_settings) fails bad
    and bad.source == :noise_cost
    and bad.detection == id(0, 1)
    and bad.earlier is none
}

test "all of a frame's bad numbers can be listed, which closes nothing" {
  var tracker = Tracker<Voices>.new(Voices {}, readme_settings)
  expect tracker.bad_numbers([60.0, nan]).is_empty()

  _ = tracker.add_frame([60.0, 70.0, 80.0])
  tracker.close(id(0, 1))
  expect tracker.bad_numbers([60.0]).is_empty()
  expect tracker.bad_numbers([60.0, nan]).map(bad => (bad.source, bad.earlier, bad.detection))
    == [(:continue_cost, id(0, 0), id(1, 1)), (:continue_cost, id(0, 2), id(1, 1))]
  expect tracker.add_frame([60.0, nan]) fails bad and bad.earlier == id(0, 0)
}

test "detections that are bad by themselves are listed last first, and before any link is tried" {
  var tracker = Tracker<Voices>.new(Voices { faulty: :noise_cost }, readme_settings)
  _ = tracker.add_frame([60.0])
  expect tracker.bad_numbers([nan, 60.0, nan]).map(bad => bad.detection) == [id(1, 2), id(1, 0)]
}

test "the text names a detection once, even if it's the earlier one too" {
  bad = BadNumber { source: :miss_cost, detection: id(4, 2), number: nan, earlier: id(4, 2) }
  expect "{bad}" == "miss_cost returned NaN for detection 2 of frame 4"
}

test "tracking goes on after one bad detection" {
  (costs, bad_pitch) =
    each((Voices {}, nan), (Voices { faulty: :miss_cost }, 90.0), (Voices { faulty: :reach }, 90.0))
  var tracker = Tracker<Voices>.new(costs, readme_settings)
  var frames: List<List<F64>> = [[60.0, bad_pitch], [61.0], [62.0]]
  for edit frame in frames {
    expect add_error_by_error(edit tracker, edit frame) == :cheapest
  }

  expect tracker.reading().labels == [[0, none], [0], [0]]
}
