// Ways for tests to track some frames, each of which has to be marked `:cheapest`.

import tracklink { Costs, Reading, Settings, Tracker, link }

// Those of README.md's examples.
pub const readme_settings = Settings { delay: 3, max_missed: 1 }

pub fn add<C: Costs>(edit tracker: Tracker<C>, frames: [List<C.Detection>]) {
  for frame in frames { expect tracker.add_frame(frame) == :cheapest }
}

pub fn tracker_after<C: Costs>(
  frames: [List<C.Detection>],
  take costs: C,
  settings: Settings = readme_settings,
) -> Tracker<C> {
  var tracker = Tracker<C>.new(costs, settings)
  add(edit tracker, frames)
  tracker
}

pub fn reading_of<C: Costs>(
  frames: [List<C.Detection>],
  take costs: C,
  settings: Settings = readme_settings,
) -> Reading {
  (reading, certainty) = link(frames, costs, settings)
  expect certainty == :cheapest
  reading
}

// Each track's pitches, its mother and its daughters.
pub fn described(reading: Reading, frames: [List<F64>]) -> List<Text> {
  reading.tracks.map((track, ids) => {
    mother = if reading.mothers.get(track) is some(one) { " from {one}" } else { "" }
    daughters = if reading.daughters.get(track) is some(two) { " into {two}" } else { "" }
    "{track}: {ids.map(each => frames[each.frame][each.index])}{mother}{daughters}"
  })
}
