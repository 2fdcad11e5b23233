// Compares the tracker with a model that tries every way of linking the frames. The model works
// from the documented meaning of the costs, adds them up exactly, and shares no code with the
// package.

import big { Integer }
import random
import tracklink { Certainty, Costs, DetectionId, Reading, Settings, Tracker, UnknownDetection }

// Costs with no pattern to exploit. Each depends on a track's whole history, some are negative,
// many are tied, and some starts and links are ruled out. A detection and a state are just seeds.
data Arbitrary { sizes: Sizes = :whole }

// Each cost starts as a small whole number, and is then given one of these sizes.
type Sizes =
  | whole
  | times(F64)
  // With any digits after the point.
  | fractions
  // This is added to the cost of noise.
  | dear_noise(F64)
  // This is added to a fifth of all the costs.
  | some_dear(F64)
  // Each is multiplied by its own power of two, with an exponent up to this far from 0.
  | scattered(Int)

fn Arbitrary.sized(self, whole: Int, seed: Int, is_noise: Bool = false) -> F64 {
  cost = F64(whole)
  match @sizes {
    :whole => cost
    :times(factor) => cost * factor
    :fractions => cost + F64(draw(seed, 300, 1000)) / 997.0
    :dear_noise(extra) => if is_noise { cost + extra } else { cost }
    :some_dear(extra) => if draw(seed, 301, 5) == 0 { cost + extra } else { cost }
    :scattered(limit) => cost.ldexp(draw(seed, 302, 2 * limit + 1) - limit)
  }
}

fn draw(a: Int, b: Int, count: Int) -> Int {
  var rng = random.stream(a, b)
  rng.below(count)
}

Arbitrary is Costs {
  fn first_state(self, detection: Int) -> Int { draw(detection, 0, 1 << 30) }

  fn next_state(self, state: Int, detection: Int, missed: Size) -> Int {
    draw(state + missed, detection, 1 << 30)
  }

  fn start_cost(self, detection: Int) -> F64? {
    if draw(detection, 1, 6) == 0 { none } else { @sized(draw(detection, 2, 8) - 1, detection) }
  }

  fn continue_cost(self, state: Int, detection: Int, missed: Size) -> F64? {
    number = draw(state + missed, detection + 1, 10)
    if number > 7 { none } else { @sized(number - 3, state + detection) }
  }

  fn miss_cost(self, state: Int, missed: Size) -> F64 {
    @sized(draw(state, 3 + missed, 5) - 1, state + missed + 1)
  }

  fn end_cost(self, state: Int) -> F64 { @sized(draw(state, 2, 7) - 1, state) }

  fn noise_cost(self, detection: Int) -> F64 {
    @sized(draw(detection, 3, 7) - 1, detection + 1, is_noise: true)
  }

  fn position(self, detection: Int) -> F64 { F64(draw(detection, 4, 4)) }

  fn reach(self, state: Int, missed: Size) -> (F64, F64) {
    (F64(draw(state, 100 + missed, 4) - 2), F64(draw(state, 200 + missed, 6) + 1))
  }
}

data Model {
  frames: List<List<Int>> = [],
  max_missed: Size,
  costs: Arbitrary = Arbitrary {},
  closings: List<Closing> = [],
}

// A detection was closed when there were this many frames.
data Closing { detection: DetectionId, frame_count: Size }

fn Model.was_closed_before(self, detection: DetectionId, frame: Int) -> Bool {
  @closings.any(closing => closing.detection == detection and closing.frame_count <= frame)
}

// A cost as a whole number of units that are small enough for any in these tests.
fn exactly(cost: F64) -> Integer {
  units = cost.ldexp(500)
  expect units == units.floor()
  Integer.from_float(units) else panic("a cost is finite")
}

fn lesser(a: Integer, b: Integer) -> Integer {
  if a.compare(b) <= 0 { a } else { b }
}

// What a track costs as of the last frame, or none if it isn't allowed.
fn Model.track_cost(self, track: [DetectionId]) -> Integer? {
  var total = exactly(try @costs.start_cost(@detection(track[0])))
  var state = @costs.first_state(@detection(track[0])), last = track[0]
  for id in track[1..] {
    if @was_closed_before(last, id.frame) { return none }
    missed = try Size.of(id.frame - last.frame - 1)
    (low, high) = @costs.reach(state, missed)
    if missed > @max_missed or not low <= @costs.position(@detection(id)) <= high { return none }
    link = exactly(try @costs.continue_cost(state, @detection(id), missed))
    total = total.add(@cost_of_misses(state, missed)).add(link)
    (state, last) = (@costs.next_state(state, @detection(id), missed), id)
  }

  unseen = @frames.size - 1 - last.frame
  has_ended = unseen > @max_missed or @was_closed_before(last, @frames.size - 1)
  ending = exactly(@costs.end_cost(state))
  total.add(if has_ended { ending } else { lesser(ending, @cost_of_misses(state, unseen)) })
}

fn Model.cost_of_misses(self, state: Int, count: Int) -> Integer {
  var total = Integer.from_int(0)
  for missed in 0..count { total = total.add(exactly(@costs.miss_cost(state, missed))) }
  total
}

fn Model.detection(self, id: DetectionId) -> Int { @frames[id.frame][id.index] }

fn Model.ids(self) -> List<DetectionId> {
  var ids = List<DetectionId>()
  for frame, detections in @frames {
    for index in 0..detections.size { ids.push(DetectionId { frame, index }) }
  }

  ids
}

fn Model.total_cost(self, tracks: [List<DetectionId>], noise: [DetectionId]) -> Integer {
  var total = Integer.from_int(0)
  for track in tracks {
    total = total.add(@track_cost(track) else panic("a track isn't allowed"))
  }

  for id in noise {
    total = total.add(exactly(@costs.noise_cost(@detection(id))))
  }

  total
}

// The least total cost, over every way of adding the undecided detections.
fn Model.least_cost(
  self,
  edit tracks: List<List<DetectionId>>,
  edit noise: List<DetectionId>,
  undecided: [DetectionId],
) -> Integer {
  [id, ..] = undecided else return @total_cost(tracks, noise)

  noise.push(id)
  var least = @least_cost(edit tracks, edit noise, undecided[1..])
  noise.pop()

  tracks.push([])
  for at in 0..tracks.size {
    tracks[at].push(id)
    if @track_cost(tracks[at]) is not none {
      var nonempty = tracks.filter(track => not track.is_empty())
      least = lesser(least, @least_cost(edit nonempty, edit noise, undecided[1..]))
    }

    tracks[at].pop()
  }

  tracks.pop()
  least
}

fn Model.least_cost_after(self, settled: Reading) -> Integer {
  var tracks = settled.tracks.values(), noise = copy settled.noise
  @least_cost(edit tracks, edit noise, @ids().filter(id => id.frame >= settled.end_frame()))
}

// That's too slow for more than about eight open detections. This is a second way, which lists what
// each track could take, and remembers the least cost for each set of detections that's left. A set
// has a bit for each open detection.
data Choice { taken: Int, cost: Integer }

// Adds a track's choices: to stop as it is, or to take some of the open detections from `first` on.
fn Model.add_choices(
  self,
  edit choices: List<Choice>,
  track: List<DetectionId>,
  taken: Int,
  open: [DetectionId],
  first: Size,
) {
  choices.push(Choice { taken, cost: @track_cost(track) else return })
  for at in first..open.size {
    @add_choices(edit choices, track + [open[at]], taken | (1 << at), open, at + 1)
  }
}

fn Model.least_cost_by_sets(self, settled: Reading) -> Integer {
  open = @ids().filter(id => id.frame >= settled.end_frame())
  var least = Map.of_pairs([(0, @total_cost([], settled.noise))])
  for _, track in settled.tracks {
    var choices = List<Choice>()
    @add_choices(edit choices, track, 0, open, 0)
    least = after_choosing(least, choices, 0)
  }

  for at, id in open {
    var choices: List<Choice> = [Choice { taken: 1 << at, cost: @total_cost([], [id]) }]
    @add_choices(edit choices, [id], 1 << at, open, at + 1)
    least = after_choosing(least, choices, 1 << at)
  }

  least[(1 << open.size) - 1]
}

// The least cost of each set after one of the choices is made, which is skipped if the set already
// has the detection `unless_taken`.
fn after_choosing(
  least: Map<Int, Integer>,
  choices: [Choice],
  unless_taken: Int,
) -> Map<Int, Integer> {
  skipping = [Choice { taken: 0, cost: Integer.from_int(0) }]
  var next = Map<Int, Integer>()
  for taken, cost in least {
    for choice in if (taken & unless_taken) != 0 { skipping[..] } else { choices } {
      if (taken & choice.taken) != 0 { continue }
      total = cost.add(choice.cost)
      edit best = next.get_or_insert(taken | choice.taken, total)
      if total.compare(best) < 0 { best = total }
    }
  }

  next
}

fn Model.expect_rules(self, tracker: Tracker<Arbitrary>, settled_before: Reading) {
  reading = tracker.reading()
  tracks = reading.tracks.values()
  listed = tracks.flat_map(track => track) + reading.noise
  expect listed.sorted_by(id => (id.frame, id.index)) == @ids()
  expect tracks.all(track => @track_cost(track) is not none)
  expect reading.tracks.keys() == List.filled_by(tracks.size, id => Size(id))
  expect tracks.map(track => (track[0].frame, track[0].index)).is_sorted()

  settled = tracker.settled
  expect settled.end_frame() == max(@frames.size - tracker.settings.delay, 0)
  expect settled.labels[..settled_before.labels.size] == settled_before.labels

  tentative = tracker.tentative()
  expect settled.noise + tentative.noise == reading.noise
  for id, track in reading.tracks {
    expect track.filter(each => each.frame < settled.end_frame())
      == (settled.tracks.get(id) else [])
    expect track.filter(each => each.frame >= settled.end_frame())
      == (tentative.tracks.get(id) else [])
  }
}

fn random_frame(edit rng: random.Rng, max_size: Int) -> List<Int> {
  List.filled_by(rng.between(0, max_size), _ => rng.below(1 << 30))
}

// Closes a few recent detections, which may be settled, too old to matter or closed already, and
// tries some that don't exist. None of that may change a reading.
fn Model.close_some(edit self, edit tracker: Tracker<Arbitrary>, edit rng: random.Rng) {
  before = (tracker.settled, tracker.tentative(), tracker.reading())
  for _ in 0..rng.between(0, 5) {
    frame = max(@frames.size - rng.between(0, 5), 0)
    detection = DetectionId { frame, index: rng.below(4) }
    if @ids().has(detection) {
      tracker.close(detection)
      @closings.push(Closing { detection, frame_count: @frames.size })
    } else {
      expect tracker.close(detection) fails UnknownDetection { .. }
    }
  }

  expect (tracker.settled, tracker.tentative(), tracker.reading()) == before
}

test "each frame gives the cheapest reading that agrees with what was settled" {
  settings = Settings { delay: each(0..=3), max_missed: each(0..=3), max_branches: each(2, 200) }
  var rng = random.new(each(0..12) * 100 + settings.delay * 10 + settings.max_missed)
  var tracker = Tracker<Arbitrary>.new(Arbitrary {}, settings)
  var model = Model { frames: [], max_missed: settings.max_missed }
  for _ in 0..8 {
    frame = random_frame(edit rng, if settings.delay < 2 { 3 } else { 2 })
    settled_before = copy tracker.settled
    model.frames.push(frame)
    certainty = tracker.add_frame(frame)
    model.expect_rules(tracker, settled_before)
    if settings.max_branches == 2 and certainty == :histories_dropped { continue }

    expect certainty == :cheapest
    reading = tracker.reading()
    expect model.total_cost(reading.tracks.values(), reading.noise)
      == model.least_cost_after(settled_before)
    expect model.least_cost_by_sets(settled_before)
      == model.total_cost(reading.tracks.values(), reading.noise)
  }
}

test "each frame gives the cheapest reading that respects what was closed" (seed: Int) {
  var rng = random.new(seed)
  settings = Settings { delay: rng.between(0, 3), max_missed: rng.between(0, 3) }
  var tracker = Tracker<Arbitrary>.new(Arbitrary {}, settings)
  var model = Model { max_missed: settings.max_missed }
  for _ in 0..8 {
    model.close_some(edit tracker, edit rng)
    frame = random_frame(edit rng, if settings.delay < 3 { 3 } else { 2 })
    settled_before = copy tracker.settled
    model.frames.push(frame)
    expect tracker.add_frame(frame) == :cheapest
    model.expect_rules(tracker, settled_before)
    reading = tracker.reading()
    expect model.total_cost(reading.tracks.values(), reading.noise)
      == model.least_cost_by_sets(settled_before)
  }
}

// Tracks some frames that leave up to 12 detections open. For each, it gives the certainty and how
// much more than the cheapest reading the tracker's cost.
fn excess_costs(sizes: Sizes, seed: Int, search_effort: Size = 1000) -> List<(Certainty, Integer)> {
  var rng = random.new(seed)
  settings = Settings { delay: rng.between(0, 3), max_missed: rng.between(0, 2), search_effort }
  var model = Model { max_missed: settings.max_missed, costs: Arbitrary { sizes } }
  var tracker = Tracker<Arbitrary>.new(model.costs, settings)
  most = min(12 / (settings.delay + 1), 8)
  List.filled_by(settings.delay + 3, _ => {
    frame = List.filled_by(rng.between(most / 2, most), _ => rng.below(1 << 30))
    settled_before = copy tracker.settled
    model.frames.push(frame)
    certainty = tracker.add_frame(frame)
    model.expect_rules(tracker, settled_before)
    reading = tracker.reading()

    // A new track that's no cheaper than noise is left as noise.
    for id, track in reading.tracks {
      if settled_before.tracks.has(id) or certainty != :cheapest { continue }
      expect model.total_cost([track], []).compare(model.total_cost([], track)) < 0
    }

    cost = model.total_cost(reading.tracks.values(), reading.noise)
    (certainty, cost.sub(model.least_cost_by_sets(settled_before)))
  })
}

test "it's exact in fuller frames, with costs that span up to 28 digits" {
  sizes = each<Sizes>(
    :whole,
    :fractions,
    :times(0.1),
    :times(1e-90),
    :times(1e98),
    :dear_noise(1e12),
    :dear_noise(1e18),
    :dear_noise(1e28),
    :some_dear(1e12),
    :some_dear(-1e15),
    :some_dear(1e28),
    :scattered(45),
  )
  for (certainty, excess) in excess_costs(sizes, each(0..8)) {
    expect certainty == :cheapest and excess.is_zero()
  }
}

test "with costs that are further apart, it's exact or says that it rounded, and is still close" {
  (sizes, largest) = each<(Sizes, F64)>(
    (:dear_noise(1e35), 1e35),
    (:dear_noise(1e100), 1e100),
    (:some_dear(1e100), 1e100),
    (:some_dear(-1e100), 1e100),
    (:scattered(70), 1e22),
    (:scattered(320), 1e97),
  )
  for (certainty, excess) in excess_costs(sizes, each(0..8)) {
    expect excess.is_zero() or certainty == :costs_rounded
    expect excess.compare(exactly(largest * 1e-28)) < 0
  }
}

test "with any costs and effort, a reading that's marked as the cheapest is" (seed: Int) {
  var rng = random.new(seed)
  huge = F64(rng.between(-9, 9)) * 10.0.powi(rng.between(0, 40))
  all_sizes: List<Sizes> = [
    :fractions,
    :dear_noise(huge),
    :some_dear(huge),
    :scattered(rng.below(90)),
  ]
  for (certainty, excess) in excess_costs(all_sizes[rng.below(4)], seed, 1000 * rng.below(2)) {
    expect excess.is_zero() or certainty != :cheapest
  }
}

test "the rules hold in a crowd, however low the limits are" {
  settings = Settings {
    delay: each(0, 2),
    max_missed: each(0, 2),
    max_branches: each(0, 1, 5, 200),
    search_effort: each(0, 1, 10),
  }

  var rng = random.new(each(0..3))
  var tracker = Tracker<Arbitrary>.new(Arbitrary {}, settings)
  var model = Model { frames: [], max_missed: settings.max_missed }
  closes = each(false, true)
  for _ in 0..12 {
    if closes { model.close_some(edit tracker, edit rng) }
    frame = random_frame(edit rng, 8)
    settled_before = copy tracker.settled
    model.frames.push(frame)
    _ = tracker.add_frame(frame)
    model.expect_rules(tracker, settled_before)
  }
}

test "with any limits, a reading is no dearer than the last with the new frame as noise" (
  seed: Int,
) {
  var rng = random.new(seed)
  settings = Settings {
    delay: rng.between(0, 3),
    max_missed: rng.between(0, 2),
    max_branches: rng.between(0, 30),
    search_effort: rng.below(2),
  }

  var tracker = Tracker<Arbitrary>.new(Arbitrary {}, settings)
  var model = Model { max_missed: settings.max_missed }
  closes = each(false, true)
  for number in 0..8 {
    if closes { model.close_some(edit tracker, edit rng) }
    last = tracker.reading()
    frame = random_frame(edit rng, 5)
    model.frames.push(frame)
    _ = tracker.add_frame(frame)

    reading = tracker.reading()
    new_ids = model.ids().filter(id => id.frame == number)
    carried_on = model.total_cost(last.tracks.values(), last.noise + new_ids)
    expect model.total_cost(reading.tracks.values(), reading.noise).compare(carried_on) <= 0
  }
}
