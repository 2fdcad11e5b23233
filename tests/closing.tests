import random
import tracklink { Costs, DetectionId, Settings, Tracker, UnknownDetection }
import ../sample_ids { id }
import ./tracking { add, tracker_after }
import ./voices { Voices, nan }

test "closing a NaN lets in the frames that it refused" {
  var tracker = tracker_after([[60.0, nan]], Voices {})
  expect tracker.add_frame([61.0]) fails bad and bad.earlier == id(0, 1)

  tracker.close(id(0, 1))
  add(edit tracker, [[61.0], [62.0], [63.0]])
  expect tracker.reading().labels == [[0, none], [0], [0], [0]]
}

test "closing gets past a bad miss_cost or reach, which refuses even an empty frame" {
  costs = Voices { faulty: each(:miss_cost, :reach) }
  var tracker = tracker_after([[60.0, 90.0]], costs)
  frames: List<List<F64>> = [[61.0], []]
  for frame in frames {
    expect tracker.add_frame(frame) fails bad
      and bad.source == costs.faulty
      and bad.detection == id(0, 1)
      and bad.earlier == id(0, 1)
  }

  tracker.close(id(0, 1))
  add(edit tracker, [[61.0], [62.0]])
  expect tracker.reading().labels == [[0, none], [0], [0]]
}

test "a track can go round an open detection that's closed" {
  var tracker = tracker_after([[60.0], [60.0], [60.0]], Voices {})
  tracker.close(id(2, 0))
  add(edit tracker, [[60.0], [60.0], [60.0]])
  expect tracker.reading().labels == [[0], [0], [none], [0], [0], [0]]
}

test "one voice of a unison goes round a closed detection, and the others aren't disturbed" {
  frames = List.filled(6, List.filled(3, 60.0))
  var tracker = tracker_after(frames[..3], Voices {}, Settings {})
  tracker.close(id(2, 0))
  add(edit tracker, frames[3..])

  reading = tracker.reading()
  expect reading.noise == [id(2, 0)]
  expect reading.tracks.map((_, ids) => ids.size).sorted() == [5, 6, 6]
  expect Voices {}.cost_of(reading, frames) == 23.0
}

test "closing a track's last settled detection ends it" {
  var tracker =
    tracker_after([[60.0], [60.0], [60.0], []], Voices {}, Settings { delay: 1, max_missed: 1 })
  expect tracker.settled.tracks[0] == [id(0, 0), id(1, 0), id(2, 0)]

  closings = each(0, 1, 2)
  for _ in 0..closings { tracker.close(id(2, 0)) }
  add(edit tracker, [[60.0], [60.0]])
  later = if closings == 0 { 0 } else { 1 }
  expect tracker.reading().labels == [[0], [0], [0], [], [later], [later]]
}

test "a link to a frame that was already added stays possible" {
  var tracker = tracker_after([[60.0], [61.0]], Voices {})
  tracker.close(id(0, 0))
  add(edit tracker, [[62.0]])
  expect tracker.reading().labels == [[0], [0], [0]]
}

test "a track that stops at a closed detection pays for ending, from the next frame on" {
  var tracker = tracker_after([[60.0], [60.5]], Voices {})
  is_closed = each(true, false)
  if is_closed { tracker.close(id(1, 0)) }
  expect tracker.reading().labels == [[0], [0]]

  add(edit tracker, [[]])
  expect tracker.reading().noise == if is_closed { [id(0, 0), id(1, 0)].list() } else { [] }
}

test "closing a detection that the tracker doesn't have is an error, and changes nothing" {
  var tracker = tracker_after([[60.0, nan]], Voices {})
  expect tracker.add_frame([61.0]) fails bad and bad.detection == id(1, 0)
  for unknown in [id(1, 0), id(0, 2), id(5, 0), id(1 << 56, 1 << 56)] {
    expect tracker.close(unknown) fails error and error.detection == unknown
  }

  tracker.close(id(0, 1))
  add(edit tracker, [[61.0], [62.0], [63.0]])
  expect tracker.reading().labels == [[0, none], [0], [0], [0]]
}

expect "{UnknownDetection { detection: id(5, 0) }}" == "the tracker has no detection 0 of frame 5"

// Detections are their own ids. It's a mistake to ask how a history could go on in a frame from
// the one that's planned for closing its last detection.
data Watchful { closed_at: Map<DetectionId, Int>, divides: Bool }

fn Watchful.expect_open(self, last: DetectionId, missed: Size) {
  expect last.frame + missed + 1 < @closed_at[last]
}

Watchful is Costs {
  fn first_state(self, detection: DetectionId) -> DetectionId { detection }
  fn next_state(self, _last: DetectionId, next: DetectionId, _missed: Size) -> DetectionId { next }
  fn start_cost(self, _detection: DetectionId) -> F64? { 2.0 }
  fn end_cost(self, _last: DetectionId) -> F64 { 1.0 }
  fn noise_cost(self, _detection: DetectionId) -> F64 { 3.0 }

  fn continue_cost(self, last: DetectionId, _detection: DetectionId, missed: Size) -> F64? {
    @expect_open(last, missed)
    1.0
  }

  fn miss_cost(self, last: DetectionId, missed: Size) -> F64 {
    @expect_open(last, missed)
    0.5
  }

  fn reach(self, last: DetectionId, missed: Size) -> (F64, F64) {
    @expect_open(last, missed)
    (0.0, 0.0)
  }

  fn could_be_daughter(self, last: DetectionId, _detection: DetectionId, missed: Size) -> Bool {
    @expect_open(last, missed)
    @divides
  }

  fn division_cost(
    self,
    last: DetectionId,
    _first: DetectionId,
    _second: DetectionId,
    missed: Size,
  ) -> F64? {
    @expect_open(last, missed)
    2.0
  }

  fn daughter_state(self, last: DetectionId, detection: DetectionId, missed: Size) -> DetectionId {
    @expect_open(last, missed)
    detection
  }
}

test "the costs are never asked again about a history that stops at a closed detection" (
  seed: Int,
) {
  var rng = random.new(seed)
  frames = List.filled_by(7, frame => List.filled_by(rng.between(0, 3), index => id(frame, index)))
  closed_at = Map.of(frames.flat_map(frame => frame), one => (one, one.frame + rng.between(1, 5)))
  settings = Settings { delay: rng.between(0, 3), max_missed: rng.between(0, 4) }
  var tracker = Tracker<Watchful>.new(Watchful { closed_at, divides: each(false, true) }, settings)
  for number, frame in frames {
    for detection, at in closed_at {
      if at == number { tracker.close(detection) }
    }

    expect tracker.add_frame(frame) succeeds
  }
}
