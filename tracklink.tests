import random
import ./sample_costs { Line, Motion }
import ./sample_ids { id }

// The positions along each track.
fn paths(
  frames: [List<F64>],
  settings: Settings = Settings {},
  line: Line = Line {},
) -> List<List<F64>> {
  (reading, certainty) = link(frames, line, settings)
  expect certainty == :cheapest
  reading.tracks.map((_, ids) => ids.map(each => frames[each.frame][each.index]))
}

test "tracks that cross keep their headings, and a stray point is noise" {
  frames: List<List<F64>> = [[0.0, 13.0], [10.0, 3.0], [6.0, 7.0, 90.0], [4.0, 9.0], [12.0, 1.0]]
  expect paths(frames) == [[0.0, 3.0, 6.0, 9.0, 12.0], [13.0, 10.0, 7.0, 4.0, 1.0]]
  expect link(frames, Line {}).0.noise == [id(2, 2)]
}

test "waiting a frame avoids a link that only looks best at first" {
  frames: List<List<F64>> = [[0.0], [-1.0, 4.0], [8.0], [12.0]]
  eager = Line { start: 4.0 }
  expect paths(frames, Settings { delay: 0 }, eager)[0] == [0.0, -1.0]
  expect paths(frames, Settings { delay: 1 }, eager)[0] == [0.0, 4.0, 8.0, 12.0]
}

test "a gap is bridged up to the limit, even if it's longer than the delay" {
  frames: List<List<F64>> = [[0.0], [1.0], [2.0], [], [], [], [6.0], [7.0], [8.0]]
  line = Line { miss: 0.5 }
  delay = each(1, 2, 9)
  expect paths(frames, Settings { delay, max_missed: 3 }, line) == [[0.0, 1.0, 2.0, 6.0, 7.0, 8.0]]
  expect paths(frames, Settings { delay, max_missed: 2 }, line)
    == [[0.0, 1.0, 2.0], [6.0, 7.0, 8.0]]
}

test "a frame is tentative until its delay is over" {
  var tracker = Tracker<Line>.new(Line {}, Settings { delay: 2 })
  _ = tracker.add_frame([0.0, 50.0])
  expect tracker.tentative().noise == [id(0, 0), id(0, 1)]

  _ = tracker.add_frame([1.0])
  expect tracker.settled.end_frame() == 0
  expect tracker.tentative().tracks[0] == [id(0, 0), id(1, 0)]

  _ = tracker.add_frame([2.0])
  expect tracker.settled.tracks[0] == [id(0, 0)] and tracker.settled.noise == [id(0, 1)]
  expect tracker.tentative().tracks[0] == [id(1, 0), id(2, 0)] and tracker.tentative().noise == []
  expect tracker.reading().tracks[0] == [id(0, 0), id(1, 0), id(2, 0)]
}

test "no frames, or empty ones, give no tracks" {
  expect paths([]).is_empty() and paths([[], [], [], [], []]).is_empty()
}

test "the largest settings overflow nothing" {
  most = 1 << 56
  settings = Settings { delay: most, max_missed: most, max_branches: most, search_effort: most }
  expect paths([[0.0, 1.0], [], [0.0]], settings) == [[0.0, 0.0]]
  expect paths([[0.0], [], [-1.0, 1.0]], settings, Line { division: 1.0 }) == [[0.0], [-1.0], [1.0]]
}

test "dropped histories are reported until their frame is settled" {
  var tracker = Tracker<Line>.new(Line {}, Settings { delay: 1, max_missed: 0, max_branches: 2 })
  frames: List<List<F64>> = [[0.0], [0.0, 1.0, 2.0], [], []]
  expect frames.map(frame => tracker.add_frame(frame))
    == [:cheapest, :histories_dropped, :histories_dropped, :cheapest]
  expect link(frames, Line {}, tracker.settings).1 == :histories_dropped
}

test "a search that's cut short is reported" {
  // The best single link, from 4 to 3, leaves nothing in reach of 0.
  frames: List<List<F64>> = [[0.0, 4.0], [3.0, 8.0]]
  expect link(frames, Line {}, Settings { search_effort: 0 }).1 == :search_cut_short
  expect paths(frames) == [[0.0, 3.0], [4.0, 8.0]]
}

test "a search that's cut short doesn't break up tracks that it had right" {
  frames = List.filled(7, List.filled(7, 0.0))
  settings = Settings { delay: 2, max_missed: 0, max_branches: 30, search_effort: 1 }
  (reading, _) = link(frames, Line { start: 4.0 }, settings)
  expect reading.tracks.map((_, ids) => ids.size) == [7, 7, 7, 7, 7, 7, 7]
}

// Every link is tied, and each track has room for all the links of the history that it last chose.
test "points in one place stay whole tracks, however soon the search is cut short" (seed: Int) {
  var rng = random.new(seed)
  count = rng.between(1, 10)
  settings = Settings {
    delay: rng.between(0, 3),
    max_missed: rng.between(0, 2),
    max_branches: 2 * count + rng.below(40),
    search_effort: rng.below(2),
  }

  (reading, _) = link(List.filled(7, List.filled(count, 0.0)), Line { start: 4.0 }, settings)
  expect reading.tracks.map((_, ids) => ids.size) == List.filled(count, 7)
}

// Dividing would save more than a link does, if the mothers weren't rivals for the daughters.
test "divisions don't crowd out the links of points in one place" (seed: Int) {
  var rng = random.new(seed)
  count = rng.between(1, 8)
  settings = Settings {
    delay: rng.between(0, 3),
    max_missed: rng.between(0, 2),
    max_branches: 2 * count + rng.below(20),
    search_effort: rng.below(2),
  }

  line = Line { start: 4.0, division: 4.5 }
  (reading, _) = link(List.filled(6, List.filled(count, 0.0)), line, settings)
  expect reading.tracks.map((_, ids) => ids.size) == List.filled(count, 6)
}

test "dropped divisions are reported until their frame is settled" {
  settings = Settings { delay: 1, max_missed: 0, max_branches: each(5, 6) }
  var tracker = Tracker<Line>.new(Line { division: 1.0 }, settings)
  frames: List<List<F64>> = [[0.0], [0.0, 1.0, 2.0, 3.0], [], []]
  doubt: Certainty = if settings.max_branches == 5 { :histories_dropped } else { :cheapest }
  expect frames.map(frame => tracker.add_frame(frame)) == [:cheapest, doubt, doubt, :cheapest]
}

test "daughters who were chosen each have their own branches" {
  frames: List<List<F64>> = [[0.0], [0.0], [-4.0, 4.0], [-8.0, 8.0], [-12.0, 12.0], [-16.0, 16.0]]
  (reading, _) = link(frames, Line { division: 1.0 }, Settings { max_branches: 1 })
  expect reading.labels == [[0], [0], [1, 2], [1, 2], [1, 2], [1, 2]]
}

test "the most promising daughters go on, although it takes them some frames to pay" {
  frames: List<List<F64>> = [[0.0], [0.0], [-4.0, 4.0], [-8.0, 8.0], [-12.0, 12.0], [-16.0, 16.0]]
  line = Line { start: 9.0, division: 8.0 }
  (reading, _) = link([[0.0].list()] + frames, line, Settings { max_branches: 2 })
  expect reading.daughters[0] == [1, 2] and reading.noise.is_empty()
}

test "a long delay doesn't let the generations multiply the work" {
  frames = List.filled(16, [0.0, 0.5, 1.0].list())
  (reading, certainty) =
    link(frames, Line { division: 4.5 }, Settings { delay: 16, max_branches: 8, search_effort: 10 })
  expect certainty is :histories_dropped | :search_cut_short
  expect reading.tracks.size == 3 and reading.noise.is_empty()
}

test "a long delay doesn't lose a track whose neighbor has the better detections" {
  frames = List.filled_by(30, at => [0.0, 1.0 + 0.2 * F64(at % 2)].list())
  (reading, certainty) = link(frames, Line {}, Settings { delay: 20, max_branches: 8 })
  expect certainty == :histories_dropped
  expect reading.tracks.size == 2 and reading.noise.is_empty()
}

test "a track that's slow to repay its start is found with only one branch" {
  frames: List<List<F64>> = [[0.0], [1.0], [2.0], [3.0], [4.0]]
  (reading, _) = link(frames, Line { start: 12.0 }, Settings { max_branches: 1 })
  expect reading.tracks.size == 1 and reading.noise.is_empty()
}

// Its best history is plain at every step, so there's nothing for more branches to add.
test "a lone point is tracked the same, however few branches are allowed" (seed: Int) {
  var rng = random.new(seed)
  line = Line { start: F64(rng.between(0, 30)) + 0.5, miss: F64(rng.between(0, 3)) }
  frames = List.filled_by(rng.between(1, 10), at => [F64(at)].list())
  ample = Settings { delay: rng.between(0, 6), max_missed: rng.between(0, 3) }
  (reading, certainty) = link(frames, line, ample)
  expect certainty == :cheapest

  few = Settings { ..ample, max_branches: rng.between(1, 3) }
  expect link(frames, line, few).0.labels == reading.labels
}

test "small costs still decide beside a huge one" {
  frames: List<List<F64>> = [[0.0, 3.0], [4.0, 1.0], [2.0, 5.0]]
  line = Line { noise: each(1e12, 1e18, 1e25) }
  expect paths(frames, line: line) == [[0.0, 1.0, 2.0], [3.0, 4.0, 5.0]]
}

test "small costs still decide which histories are kept beside a huge one" {
  frames: List<List<F64>> = [[0.0], [4.0, 3.0, 1.0]]
  line = Line { noise: each(1e12, 1e18, 1e25) }
  expect link(frames, line, Settings { max_branches: 2 }).0.tracks[0] == [id(0, 0), id(1, 2)]
}

test "costs that are too far apart to compare are reported, but don't hide a limit" {
  var frames: List<List<F64>> = [[0.0, 3.0], [4.0, 1.0]]
  settings = Settings { max_branches: 2 }
  expect link(frames, Line { noise: 1e100 }, settings).1 == :costs_rounded

  frames.push([2.0, 5.0])
  expect link(frames, Line { noise: 1e100 }, settings).1 == :histories_dropped
}

test "a huge cost that's never paid leaves no doubt" {
  frames: List<List<F64>> = [[0.1, 3.3], [4.1, 1.2], [2.3, 5.1]]
  expect paths(frames, line: Line { start: 1e100, end: 1e50 }).is_empty()
}

test "rounding is reported even for a track that has no rival" {
  expect link([[0.0]], Line { noise: 1e60, start: 1.0, end: -1e30 }).1 == :costs_rounded
}

// Three misses come to a little less than this noise, but to just as much when they're added as
// floats.
test "the costs of misses are added exactly" {
  noise = 0.1 + 0.1 + 0.1
  line = Line { noise, start: noise, miss: 0.1, end: 0.0 }
  expect paths([[0.0], [], [], [], [0.0]], Settings { delay: 4, max_missed: 3 }, line)
    == [[0.0, 0.0]]
}

// A link costs the square of Line's error, which may be rounded as README.md suggests.
data Squared { is_rounded: Bool, line: Line = Line {} }

Squared is Costs {
  fn first_state(self, position: F64) -> Motion { @line.first_state(position) }

  fn next_state(self, motion: Motion, position: F64, missed: Size) -> Motion {
    @line.next_state(motion, position, missed)
  }

  fn continue_cost(self, motion: Motion, position: F64, missed: Size) -> F64? {
    cost = (try @line.continue_cost(motion, position, missed)).powi(2)
    if @is_rounded { (cost * 1e6).round() / 1e6 } else { cost }
  }

  fn start_cost(self, _position: F64) -> F64? { @line.start }
  fn miss_cost(self, _motion: Motion, _missed: Size) -> F64 { @line.miss }
  fn end_cost(self, _motion: Motion) -> F64 { @line.end }
  fn noise_cost(self, _position: F64) -> F64 { @line.noise }
}

test "the tiny costs of near-perfect predictions are reported, unless they're rounded away" {
  frames = List.filled_by(20, at => [0.1 * F64(at), 1.0 + 0.3 * F64(at)].list())
  expect link(frames, Squared { is_rounded: false }).1 == :costs_rounded
  expect link(frames, Squared { is_rounded: true }).1 == :cheapest
}
