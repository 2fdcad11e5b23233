// Compares the tracker with a model that tries every way of linking the frames. The model works
// from the documented meaning of the costs, and shares no code with the package.

import random
import tracklink { Costs, DetectionId, Reading, Settings, Tracker }

// Costs with no pattern to exploit. Each depends on a track's whole history, some are negative,
// many are tied, and some starts and links are ruled out. A detection and a state are just seeds.
data Arbitrary {}

fn draw(a: Int, b: Int, count: Int) -> Int {
  var rng = random.stream(a, b)
  rng.below(count)
}

Arbitrary is Costs {
  fn first_state(self, detection: Int) -> Int { draw(detection, 0, 1 << 30) }

  fn next_state(self, state: Int, detection: Int, missed: Size) -> Int {
    draw(state + missed, detection, 1 << 30)
  }

  fn start_cost(self, detection: Int) -> F64? {
    if draw(detection, 1, 6) == 0 { none } else { F64(draw(detection, 2, 8) - 1) }
  }

  fn continue_cost(self, state: Int, detection: Int, missed: Size) -> F64? {
    number = draw(state + missed, detection + 1, 10)
    if number > 7 { none } else { F64(number - 3) }
  }

  fn miss_cost(self, state: Int, missed: Size) -> F64 { F64(draw(state, 3 + missed, 5) - 1) }
  fn end_cost(self, state: Int) -> F64 { F64(draw(state, 2, 7) - 1) }
  fn noise_cost(self, detection: Int) -> F64 { F64(draw(detection, 3, 7) - 1) }
  fn position(self, detection: Int) -> F64 { F64(draw(detection, 4, 4)) }

  fn reach(self, state: Int, missed: Size) -> (F64, F64) {
    (F64(draw(state, 100 + missed, 4) - 2), F64(draw(state, 200 + missed, 6) + 1))
  }
}

data Model { frames: List<List<Int>>, max_missed: Size }

// What a track costs as of the last frame, or none if it isn't allowed.
fn Model.track_cost(self, track: [DetectionId]) -> F64? {
  costs = Arbitrary {}
  var total = try costs.start_cost(@detection(track[0]))
  var state = costs.first_state(@detection(track[0])), last_seen = track[0].frame
  for id in track[1..] {
    missed = try Size.of(id.frame - last_seen - 1)
    (low, high) = costs.reach(state, missed)
    if missed > @max_missed or not low <= costs.position(@detection(id)) <= high { return none }
    total += cost_of_misses(state, missed) + try costs.continue_cost(state, @detection(id), missed)
    (state, last_seen) = (costs.next_state(state, @detection(id), missed), id.frame)
  }

  unseen = @frames.size - 1 - last_seen
  ending = costs.end_cost(state)
  total + if unseen > @max_missed { ending } else { min(ending, cost_of_misses(state, unseen)) }
}

fn cost_of_misses(state: Int, count: Int) -> F64 {
  List.filled_by(count, missed => Arbitrary {}.miss_cost(state, missed)).sum()
}

fn Model.detection(self, id: DetectionId) -> Int { @frames[id.frame][id.index] }

fn Model.ids(self) -> List<DetectionId> {
  var ids = List<DetectionId>()
  for frame, detections in @frames {
    for index in 0..detections.size { ids.push(DetectionId { frame, index }) }
  }

  ids
}

fn Model.total_cost(self, tracks: [List<DetectionId>], noise: [DetectionId]) -> F64 {
  tracks.sum(track => @track_cost(track) else F64.infinity())
    + noise.sum(id => Arbitrary {}.noise_cost(@detection(id)))
}

// The least total cost, over every way of adding the undecided detections.
fn Model.least_cost(
  self,
  edit tracks: List<List<DetectionId>>,
  edit noise: List<DetectionId>,
  undecided: [DetectionId],
) -> F64 {
  [id, ..] = undecided else return @total_cost(tracks, noise)

  noise.push(id)
  var least = @least_cost(edit tracks, edit noise, undecided[1..])
  noise.pop()

  tracks.push([])
  for at in 0..tracks.size {
    tracks[at].push(id)
    if @track_cost(tracks[at]) is not none {
      var nonempty = tracks.filter(track => not track.is_empty())
      least = min(least, @least_cost(edit nonempty, edit noise, undecided[1..]))
    }

    tracks[at].pop()
  }

  tracks.pop()
  least
}

fn Model.least_cost_after(self, settled: Reading) -> F64 {
  var tracks = settled.tracks.values(), noise = copy settled.noise
  @least_cost(edit tracks, edit noise, @ids().filter(id => id.frame >= settled.end_frame()))
}

fn Model.expect_rules(self, tracker: Tracker<Arbitrary>, settled_before: Reading) {
  reading = tracker.reading()
  tracks = reading.tracks.values()
  listed = tracks.flat_map(track => track) + reading.noise
  expect listed.sorted_by(id => (id.frame, id.index)) == @ids()
  expect tracks.all(track => @track_cost(track) is not none)
  expect reading.tracks.keys() == List.filled_by(tracks.size, id => Size(id))

  settled = tracker.settled
  expect settled.end_frame() == max(@frames.size - tracker.settings.delay, 0)
  expect settled.labels[..settled_before.labels.size] == settled_before.labels

  tentative = tracker.tentative()
  expect settled.noise + tentative.noise == reading.noise
  for id, track in reading.tracks {
    expect track.filter(each => each.frame < settled.end_frame())
      == (settled.tracks.get(id) else [])
    expect track.filter(each => each.frame >= settled.end_frame())
      == (tentative.tracks.get(id) else [])
  }
}

fn random_frame(edit rng: random.Rng, max_size: Int) -> List<Int> {
  List.filled_by(rng.between(0, max_size), _ => rng.below(1 << 30))
}

test "each frame gives the cheapest reading that agrees with what was settled" {
  settings = Settings { delay: each(0..=3), max_missed: each(0..=3), max_branches: each(2, 200) }
  var rng = random.new(each(0..12) * 100 + settings.delay * 10 + settings.max_missed)
  var tracker = Tracker<Arbitrary>.new(Arbitrary {}, settings)
  var model = Model { frames: [], max_missed: settings.max_missed }
  for _ in 0..8 {
    frame = random_frame(edit rng, if settings.delay < 2 { 3 } else { 2 })
    settled_before = copy tracker.settled
    model.frames.push(frame)
    certainty = tracker.add_frame(frame)
    model.expect_rules(tracker, settled_before)
    if settings.max_branches == 2 and certainty == :histories_dropped { continue }

    expect certainty == :cheapest
    reading = tracker.reading()
    expect model.total_cost(reading.tracks.values(), reading.noise)
      == model.least_cost_after(settled_before)
  }
}

test "the rules hold in a crowd, however low the limits are" {
  settings = Settings {
    delay: each(0, 2),
    max_missed: each(0, 2),
    max_branches: each(0, 1, 5, 200),
    search_effort: each(0, 1, 10),
  }

  var rng = random.new(each(0..3))
  var tracker = Tracker<Arbitrary>.new(Arbitrary {}, settings)
  var model = Model { frames: [], max_missed: settings.max_missed }
  for _ in 0..12 {
    frame = random_frame(edit rng, 8)
    settled_before = copy tracker.settled
    model.frames.push(frame)
    _ = tracker.add_frame(frame)
    model.expect_rules(tracker, settled_before)
  }
}
