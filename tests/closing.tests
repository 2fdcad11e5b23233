import tracklink { Settings, Tracker, UnknownDetection }
import ./voices { Voices, id, nan, readme_settings }

fn add(edit tracker: Tracker<Voices>, frames: [List<F64>]) {
  for frame in frames { expect tracker.add_frame(frame) == :cheapest }
}

fn tracker_after(
  frames: [List<F64>],
  costs: Voices = Voices {},
  settings: Settings = readme_settings,
) -> Tracker<Voices> {
  var tracker = Tracker<Voices>.new(costs, settings)
  add(edit tracker, frames)
  tracker
}

test "closing a NaN lets in the frames that it refused" {
  var tracker = tracker_after([[60.0, nan]])
  expect tracker.add_frame([61.0]) fails bad and bad.earlier == id(0, 1)

  tracker.close(id(0, 1))
  add(edit tracker, [[61.0], [62.0], [63.0]])
  expect tracker.reading().labels == [[0, none], [0], [0], [0]]
}

test "closing gets past a bad miss_cost or reach, which refuses even an empty frame" {
  costs = Voices { faulty: each(:miss_cost, :reach) }
  var tracker = tracker_after([[60.0, 90.0]], costs)
  frames: List<List<F64>> = [[61.0], []]
  for frame in frames {
    expect tracker.add_frame(frame) fails bad
      and bad.source == costs.faulty
      and bad.detection == id(0, 1)
      and bad.earlier == id(0, 1)
  }

  tracker.close(id(0, 1))
  add(edit tracker, [[61.0], [62.0]])
  expect tracker.reading().labels == [[0, none], [0], [0]]
}

test "a track can go round an open detection that's closed" {
  var tracker = tracker_after([[60.0], [60.0], [60.0]])
  tracker.close(id(2, 0))
  add(edit tracker, [[60.0], [60.0], [60.0]])
  expect tracker.reading().labels == [[0], [0], [none], [0], [0], [0]]
}

test "closing a track's last settled detection ends it" {
  var tracker =
    tracker_after([[60.0], [60.0], [60.0], []], settings: Settings { delay: 1, max_missed: 1 })
  expect tracker.settled.tracks[0] == [id(0, 0), id(1, 0), id(2, 0)]

  closings = each(0, 1, 2)
  for _ in 0..closings { tracker.close(id(2, 0)) }
  add(edit tracker, [[60.0], [60.0]])
  later = if closings == 0 { 0 } else { 1 }
  expect tracker.reading().labels == [[0], [0], [0], [], [later], [later]]
}

test "a link to a frame that was already added stays possible" {
  var tracker = tracker_after([[60.0], [61.0]])
  tracker.close(id(0, 0))
  add(edit tracker, [[62.0]])
  expect tracker.reading().labels == [[0], [0], [0]]
}

test "a track that stops at a closed detection pays for ending, from the next frame on" {
  var tracker = tracker_after([[60.0], [60.5]])
  is_closed = each(true, false)
  if is_closed { tracker.close(id(1, 0)) }
  expect tracker.reading().labels == [[0], [0]]

  add(edit tracker, [[]])
  expect tracker.reading().noise == if is_closed { [id(0, 0), id(1, 0)].list() } else { [] }
}

test "closing a detection that the tracker doesn't have is an error, and changes nothing" {
  var tracker = tracker_after([[60.0, nan]])
  expect tracker.add_frame([61.0]) fails bad and bad.detection == id(1, 0)
  for unknown in [id(1, 0), id(0, 2), id(5, 0), id(1 << 56, 1 << 56)] {
    expect tracker.close(unknown) fails error and error.detection == unknown
  }

  tracker.close(id(0, 1))
  add(edit tracker, [[61.0], [62.0], [63.0]])
  expect tracker.reading().labels == [[0, none], [0], [0], [0]]
}

expect "{UnknownDetection { detection: id(5, 0) }}" == "the tracker has no detection 0 of frame 5"
