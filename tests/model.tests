// Compares the tracker with a model that tries every way of linking the frames. The model works
// from the documented meaning of the costs, adds them up exactly, and shares no code with the
// package.

import big { Integer }
import random
import tracklink { Certainty, Costs, DetectionId, Reading, Settings, Tracker, UnknownDetection }

// Costs with no pattern to exploit. Each depends on a track's whole history, some are negative,
// many are tied, and some starts, links and divisions are ruled out. A detection and a state are
// just seeds.
data Arbitrary { sizes: Sizes = :whole, divides: Bool = false }

// Each cost starts as a small whole number, and is then given one of these sizes.
type Sizes =
  | whole
  | times(F64)
  // With any digits after the point.
  | fractions
  // This is added to the cost of noise.
  | dear_noise(F64)
  // This is added to a fifth of all the costs.
  | some_dear(F64)
  // Each is multiplied by its own power of two, with an exponent up to this far from 0.
  | scattered(Int)

fn Arbitrary.sized(self, whole: Int, seed: Int, is_noise: Bool = false) -> F64 {
  cost = F64(whole)
  match @sizes {
    :whole => cost
    :times(factor) => cost * factor
    :fractions => cost + F64(draw(seed, 300, 1000)) / 997.0
    :dear_noise(extra) => if is_noise { cost + extra } else { cost }
    :some_dear(extra) => if draw(seed, 301, 5) == 0 { cost + extra } else { cost }
    :scattered(limit) => cost.ldexp(draw(seed, 302, 2 * limit + 1) - limit)
  }
}

fn draw(a: Int, b: Int, count: Int) -> Int {
  var rng = random.stream(a, b)
  rng.below(count)
}

Arbitrary is Costs {
  fn first_state(self, detection: Int) -> Int { draw(detection, 0, 1 << 30) }

  fn next_state(self, state: Int, detection: Int, missed: Size) -> Int {
    draw(state + missed, detection, 1 << 30)
  }

  fn start_cost(self, detection: Int) -> F64? {
    if draw(detection, 1, 6) == 0 { none } else { @sized(draw(detection, 2, 8) - 1, detection) }
  }

  fn continue_cost(self, state: Int, detection: Int, missed: Size) -> F64? {
    number = draw(state + missed, detection + 1, 10)
    if number > 7 { none } else { @sized(number - 3, state + detection) }
  }

  fn miss_cost(self, state: Int, missed: Size) -> F64 {
    @sized(draw(state, 3 + missed, 5) - 1, state + missed + 1)
  }

  fn end_cost(self, state: Int) -> F64 { @sized(draw(state, 2, 7) - 1, state) }

  fn noise_cost(self, detection: Int) -> F64 {
    @sized(draw(detection, 3, 7) - 1, detection + 1, is_noise: true)
  }

  fn position(self, detection: Int) -> F64 { F64(draw(detection, 4, 4)) }

  fn reach(self, state: Int, missed: Size) -> (F64, F64) {
    (F64(draw(state, 100 + missed, 4) - 2), F64(draw(state, 200 + missed, 6) + 1))
  }

  fn could_be_daughter(self, mother: Int, detection: Int, missed: Size) -> Bool {
    @divides and draw(mother + missed, detection + 2, 3) > 0
  }

  fn division_cost(self, mother: Int, first: Int, second: Int, missed: Size) -> F64? {
    seed = mother + missed + first
    number = draw(seed, second + 3, 12)
    if number > 9 { none } else { @sized(number - 3, seed + 2 * second) }
  }

  fn daughter_state(self, mother: Int, detection: Int, missed: Size) -> Int {
    draw(mother + missed, detection + 4, 1 << 30)
  }
}

data Model {
  frames: List<List<Int>> = [],
  max_missed: Size,
  costs: Arbitrary = Arbitrary {},
  closings: List<Closing> = [],
}

// A detection was closed when there were this many frames.
data Closing { detection: DetectionId, frame_count: Size }

fn Model.was_closed_before(self, detection: DetectionId, frame: Int) -> Bool {
  @closings.any(closing => closing.detection == detection and closing.frame_count <= frame)
}

// A cost as a whole number of units that are small enough for any in these tests.
fn exactly(cost: F64) -> Integer {
  units = cost.ldexp(500)
  expect units == units.floor()
  Integer.from_float(units) else panic("a cost is finite")
}

fn lesser(a: Integer, b: Integer) -> Integer {
  if a.compare(b) <= 0 { a } else { b }
}

// A mother is a position in the list of tracks, and comes before her daughters.
data Track { ids: List<DetectionId>, mother: Size? }

fn tracks_of(reading: Reading) -> List<Track> {
  reading.tracks.map((track, ids) => Track { ids, mother: reading.mothers.get(track) })
}

fn daughters_of(tracks: [Track], mother: Size) -> List<Size> {
  List.filled_by(tracks.size, at => Size(at)).filter(at => tracks[at].mother == mother)
}

// Where a track has got to, and what it has cost so far. Each step gives none if it isn't allowed.
data Tip { state: Int, last: DetectionId, cost: Integer }

fn Model.started(self, id: DetectionId) -> Tip? {
  cost = exactly(try @costs.start_cost(@detection(id)))
  Tip { state: @costs.first_state(@detection(id)), last: id, cost }
}

// How many frames are missed, if this detection may come straight after the tip.
fn Model.missed_between(self, tip: Tip, id: DetectionId) -> Size? {
  if @was_closed_before(tip.last, id.frame) { return none }
  missed = try Size.of(id.frame - tip.last.frame - 1)
  (low, high) = @costs.reach(tip.state, missed)
  if missed > @max_missed or not low <= @costs.position(@detection(id)) <= high { return none }
  missed
}

fn Model.continued(self, tip: Tip, id: DetectionId) -> Tip? {
  missed = try @missed_between(tip, id)
  link = exactly(try @costs.continue_cost(tip.state, @detection(id), missed))
  cost = tip.cost.add(@cost_of_misses(tip.state, missed)).add(link)
  Tip { state: @costs.next_state(tip.state, @detection(id), missed), last: id, cost }
}

fn Model.born(self, mother: Tip, id: DetectionId) -> Tip? {
  missed = try @missed_between(mother, id)
  if not @costs.could_be_daughter(mother.state, @detection(id), missed) { return none }
  state = @costs.daughter_state(mother.state, @detection(id), missed)
  Tip { state, last: id, cost: Integer.from_int(0) }
}

fn Model.cost_if_divided(self, tip: Tip, first: DetectionId, second: DetectionId) -> Integer? {
  if first.frame != second.frame or first.index >= second.index { return none }
  missed = try @missed_between(tip, first)
  cost = try @costs.division_cost(tip.state, @detection(first), @detection(second), missed)
  tip.cost.add(@cost_of_misses(tip.state, missed)).add(exactly(cost))
}

fn Model.cost_if_stopped(self, tip: Tip) -> Integer {
  unseen = @frames.size - 1 - tip.last.frame
  has_ended = unseen > @max_missed or @was_closed_before(tip.last, @frames.size - 1)
  ending = exactly(@costs.end_cost(tip.state))
  tip.cost.add(if has_ended { ending } else { lesser(ending, @cost_of_misses(tip.state, unseen)) })
}

fn Model.tip_of(self, tracks: [Track], at: Size) -> Tip? {
  Track { ids, mother } = tracks[at]
  var tip = try match mother {
    some(earlier) => @born(try @tip_of(tracks[..at], earlier), ids[0])
    none => @started(ids[0])
  }

  for id in ids[1..] { tip = try @continued(tip, id) }
  tip
}

// What a track costs as of the last frame, or none if it isn't allowed.
fn Model.track_cost(self, tracks: [Track], at: Size) -> Integer? {
  tip = try @tip_of(tracks, at)
  match daughters_of(tracks, at) {
    [] => @cost_if_stopped(tip)
    [first, second] => @cost_if_divided(tip, tracks[first].ids[0], tracks[second].ids[0])
    else => none
  }
}

fn Model.cost_of_misses(self, state: Int, count: Int) -> Integer {
  var total = Integer.from_int(0)
  for missed in 0..count { total = total.add(exactly(@costs.miss_cost(state, missed))) }
  total
}

fn Model.detection(self, id: DetectionId) -> Int { @frames[id.frame][id.index] }

fn Model.ids(self) -> List<DetectionId> {
  var ids = List<DetectionId>()
  for frame, detections in @frames {
    for index in 0..detections.size { ids.push(DetectionId { frame, index }) }
  }

  ids
}

fn Model.noise_cost(self, noise: [DetectionId]) -> Integer {
  var total = Integer.from_int(0)
  for id in noise {
    total = total.add(exactly(@costs.noise_cost(@detection(id))))
  }

  total
}

fn Model.total_cost(self, tracks: [Track], noise: [DetectionId]) -> Integer? {
  var total = @noise_cost(noise)
  for at in 0..tracks.size { total = total.add(try @track_cost(tracks, at)) }
  total
}

fn Model.cost_of(self, reading: Reading) -> Integer {
  @total_cost(tracks_of(reading), reading.noise) else panic("a track isn't allowed")
}

// How much more a track and its descendants cost than their detections would as noise.
fn Model.excess_over_noise(self, tracks: [Track], at: Size) -> Integer {
  cost = @track_cost(tracks, at) else panic("a track isn't allowed")
  var excess = cost.sub(@noise_cost(tracks[at].ids))
  for daughter in daughters_of(tracks, at) {
    excess = excess.add(@excess_over_noise(tracks, daughter))
  }

  excess
}

// Lowers `least` to the least total cost, over every way of adding the undecided detections.
fn Model.find_least_cost(
  self,
  edit least: Integer?,
  edit tracks: List<Track>,
  edit noise: List<DetectionId>,
  undecided: [DetectionId],
) {
  [id, ..] = undecided else {
    cost = @total_cost(tracks, noise) else return
    least = lesser(cost, least else cost)
    return
  }

  noise.push(id)
  @find_least_cost(edit least, edit tracks, edit noise, undecided[1..])
  noise.pop()

  count = tracks.size
  for at in 0..count {
    if not daughters_of(tracks, at).is_empty() { continue }
    tracks[at].ids.push(id)
    if @tip_of(tracks, at) is not none {
      @find_least_cost(edit least, edit tracks, edit noise, undecided[1..])
    }

    tracks[at].ids.pop()
  }

  for at in 0..=count {
    tracks.push(Track { ids: [id], mother: if at < count { at } else { none } })
    if @tip_of(tracks, count) is not none {
      @find_least_cost(edit least, edit tracks, edit noise, undecided[1..])
    }

    tracks.pop()
  }
}

fn Model.least_cost_after(self, settled: Reading) -> Integer? {
  var least: Integer? = none, tracks = tracks_of(settled), noise = copy settled.noise
  open = @ids().filter(id => id.frame >= settled.end_frame())
  @find_least_cost(edit least, edit tracks, edit noise, open)
  least
}

// That's too slow for more than about eight open detections. This is a second way, which lists what
// each family could take, and remembers the least cost for each set of detections that's left. A
// set has a bit for each open detection.
data Choice { taken: Int, cost: Integer }

// A track's choices: to stop as it is, to go on to an open detection, or to divide into two.
fn Model.choices_after(self, tip: Tip, taken: Int, open: [DetectionId]) -> List<Choice> {
  var choices: List<Choice> = [Choice { taken, cost: @cost_if_stopped(tip) }]
  var daughters = List<(DetectionId, List<Choice>)>()
  for at, id in open {
    if @continued(tip, id) is some(next) {
      choices.append(@choices_after(next, taken | (1 << at), open))
    }

    second_choices = @choices_after(@born(tip, id) else continue, 1 << at, open)
    for (first, first_choices) in daughters {
      mother = Map.of_pairs([(taken, @cost_if_divided(tip, first, id) else continue)])
      for set, cost in after_choosing(after_choosing(mother, first_choices, 0), second_choices, 0) {
        choices.push(Choice { taken: set, cost })
      }
    }

    daughters.push((id, second_choices))
  }

  choices
}

fn Model.least_cost_by_sets(self, settled: Reading) -> Integer {
  open = @ids().filter(id => id.frame >= settled.end_frame())
  tracks = tracks_of(settled)
  var least = Map.of_pairs([(0, @noise_cost(settled.noise))])
  for at in 0..tracks.size {
    choices: List<Choice> = if daughters_of(tracks, at).is_empty() {
      @choices_after(@tip_of(tracks, at) else panic("a track isn't allowed"), 0, open)
    } else {
      [Choice { taken: 0, cost: @track_cost(tracks, at) else panic("a division isn't allowed") }]
    }

    least = after_choosing(least, choices, 0)
  }

  for at, id in open {
    var choices: List<Choice> = [Choice { taken: 1 << at, cost: @noise_cost([id]) }]
    if @started(id) is some(tip) { choices.append(@choices_after(tip, 1 << at, open)) }
    least = after_choosing(least, choices, 1 << at)
  }

  least[(1 << open.size) - 1]
}

// The least cost of each set after one of the choices is made, which is skipped if the set already
// has the detection `unless_taken`.
fn after_choosing(
  least: Map<Int, Integer>,
  choices: [Choice],
  unless_taken: Int,
) -> Map<Int, Integer> {
  skipping = [Choice { taken: 0, cost: Integer.from_int(0) }]
  var next = Map<Int, Integer>()
  for taken, cost in least {
    for choice in if (taken & unless_taken) != 0 { skipping[..] } else { choices } {
      if (taken & choice.taken) != 0 { continue }
      total = cost.add(choice.cost)
      edit best = next.get_or_insert(taken | choice.taken, total)
      if total.compare(best) < 0 { best = total }
    }
  }

  next
}

fn Model.expect_rules(self, tracker: Tracker<Arbitrary>, settled_before: Reading) {
  reading = tracker.reading()
  tracks = reading.tracks.values()
  listed = tracks.flat_map(track => track) + reading.noise
  expect listed.sorted_by(id => (id.frame, id.index)) == @ids()
  expect @total_cost(tracks_of(reading), reading.noise) is not none
  expect reading.tracks.keys() == List.filled_by(tracks.size, id => Size(id))
  expect tracks.map(track => (track[0].frame, track[0].index)).is_sorted()

  settled = tracker.settled
  expect settled.end_frame() == max(@frames.size - tracker.settings.delay, 0)
  expect settled.labels[..settled_before.labels.size] == settled_before.labels

  tentative = tracker.tentative()
  expect settled.noise + tentative.noise == reading.noise
  for id, track in reading.tracks {
    expect track.filter(each => each.frame < settled.end_frame())
      == (settled.tracks.get(id) else [])
    expect track.filter(each => each.frame >= settled.end_frame())
      == (tentative.tracks.get(id) else [])

    // A division is given both ways, by the reading that has the daughters' frame.
    daughters = daughters_of(tracks_of(reading), id)
    expect (reading.daughters.get(id)?.list() else []) == daughters
    are_settled = daughters.any(daughter => settled.tracks.has(daughter))
    (giver, other) = if are_settled { (settled, tentative) } else { (tentative, settled) }
    expect giver.daughters.get(id) == reading.daughters.get(id) and not other.daughters.has(id)
    expect daughters.all(each => giver.mothers.get(each) == id and not other.mothers.has(each))
  }

  expect settled.mothers.size + tentative.mothers.size == reading.mothers.size
  for id, _ in settled_before.tracks {
    expect reading.mothers.get(id) == settled_before.mothers.get(id)
  }
}

fn with_or_without_divisions(sizes: Sizes = :whole) -> Arbitrary {
  Arbitrary { sizes, divides: each(false, true) }
}

fn random_frame(edit rng: random.Rng, max_size: Int) -> List<Int> {
  List.filled_by(rng.between(0, max_size), _ => rng.below(1 << 30))
}

// Closes a few recent detections, which may be settled, too old to matter or closed already, and
// tries some that don't exist. None of that may change a reading.
fn Model.close_some(edit self, edit tracker: Tracker<Arbitrary>, edit rng: random.Rng) {
  before = (tracker.settled, tracker.tentative(), tracker.reading())
  for _ in 0..rng.between(0, 5) {
    frame = max(@frames.size - rng.between(0, 5), 0)
    detection = DetectionId { frame, index: rng.below(4) }
    if @ids().has(detection) {
      tracker.close(detection)
      @closings.push(Closing { detection, frame_count: @frames.size })
    } else {
      expect tracker.close(detection) fails UnknownDetection { .. }
    }
  }

  expect (tracker.settled, tracker.tentative(), tracker.reading()) == before
}

test "each frame gives the cheapest reading that agrees with what was settled" {
  settings = Settings { delay: each(0..=3), max_missed: each(0..=3), max_branches: each(2, 200) }
  var rng = random.new(each(0..12) * 100 + settings.delay * 10 + settings.max_missed)
  var model = Model { max_missed: settings.max_missed, costs: with_or_without_divisions() }
  var tracker = Tracker<Arbitrary>.new(model.costs, settings)
  for _ in 0..8 {
    frame = random_frame(edit rng, if settings.delay < 2 { 3 } else { 2 })
    settled_before = copy tracker.settled
    model.frames.push(frame)
    certainty = tracker.add_frame(frame)
    model.expect_rules(tracker, settled_before)
    if settings.max_branches == 2 and certainty == :histories_dropped { continue }

    expect certainty == :cheapest
    reading = tracker.reading()
    expect model.cost_of(reading) == model.least_cost_after(settled_before)
    expect model.least_cost_by_sets(settled_before) == model.cost_of(reading)
  }
}

test "each frame gives the cheapest reading that respects what was closed" (seed: Int) {
  var rng = random.new(seed)
  settings = Settings { delay: rng.between(0, 3), max_missed: rng.between(0, 3) }
  var model = Model { max_missed: settings.max_missed, costs: with_or_without_divisions() }
  var tracker = Tracker<Arbitrary>.new(model.costs, settings)
  for _ in 0..8 {
    model.close_some(edit tracker, edit rng)
    frame = random_frame(edit rng, if settings.delay < 3 { 3 } else { 2 })
    settled_before = copy tracker.settled
    model.frames.push(frame)
    expect tracker.add_frame(frame) == :cheapest
    model.expect_rules(tracker, settled_before)
    reading = tracker.reading()
    expect model.cost_of(reading) == model.least_cost_by_sets(settled_before)
  }
}

// Tracks some frames that leave up to 12 detections open. For each, it gives the certainty and how
// much more than the cheapest reading the tracker's cost.
fn excess_costs(sizes: Sizes, seed: Int, search_effort: Size = 1000) -> List<(Certainty, Integer)> {
  var rng = random.new(seed)
  settings = Settings { delay: rng.between(0, 3), max_missed: rng.between(0, 2), search_effort }
  var model = Model { max_missed: settings.max_missed, costs: with_or_without_divisions(sizes) }
  var tracker = Tracker<Arbitrary>.new(model.costs, settings)
  most = min(12 / (settings.delay + 1), 8)
  List.filled_by(settings.delay + 3, _ => {
    frame = List.filled_by(rng.between(most / 2, most), _ => rng.below(1 << 30))
    settled_before = copy tracker.settled
    model.frames.push(frame)
    certainty = tracker.add_frame(frame)
    model.expect_rules(tracker, settled_before)
    reading = tracker.reading()

    // A new track or family that's no cheaper than noise is left as noise.
    tracks = tracks_of(reading)
    for id, track in tracks {
      is_new = not settled_before.tracks.has(id) and track.mother is none
      if not is_new or certainty != :cheapest { continue }
      expect model.excess_over_noise(tracks, id).compare(Integer.from_int(0)) < 0
    }

    cost = model.cost_of(reading)
    (certainty, cost.sub(model.least_cost_by_sets(settled_before)))
  })
}

test "it's exact in fuller frames, with costs that span up to 28 digits" {
  sizes = each<Sizes>(
    :whole,
    :fractions,
    :times(0.1),
    :times(1e-90),
    :times(1e98),
    :dear_noise(1e12),
    :dear_noise(1e18),
    :dear_noise(1e28),
    :some_dear(1e12),
    :some_dear(-1e15),
    :some_dear(1e28),
    :scattered(45),
  )
  for (certainty, excess) in excess_costs(sizes, each(0..8)) {
    expect certainty == :cheapest and excess.is_zero()
  }
}

test "with costs that are further apart, it's exact or says that it rounded, and is still close" {
  (sizes, largest) = each<(Sizes, F64)>(
    (:dear_noise(1e35), 1e35),
    (:dear_noise(1e100), 1e100),
    (:some_dear(1e100), 1e100),
    (:some_dear(-1e100), 1e100),
    (:scattered(70), 1e22),
    (:scattered(320), 1e97),
  )
  for (certainty, excess) in excess_costs(sizes, each(0..8)) {
    expect excess.is_zero() or certainty == :costs_rounded
    expect excess.compare(exactly(largest * 1e-28)) < 0
  }
}

test "with any costs and effort, a reading that's marked as the cheapest is" (seed: Int) {
  var rng = random.new(seed)
  huge = F64(rng.between(-9, 9)) * 10.0.powi(rng.between(0, 40))
  all_sizes: List<Sizes> = [
    :fractions,
    :dear_noise(huge),
    :some_dear(huge),
    :scattered(rng.below(90)),
  ]
  for (certainty, excess) in excess_costs(all_sizes[rng.below(4)], seed, 1000 * rng.below(2)) {
    expect excess.is_zero() or certainty != :cheapest
  }
}

test "the rules hold in a crowd, however low the limits are" {
  settings = Settings {
    delay: each(0, 2),
    max_missed: each(0, 2),
    max_branches: each(0, 1, 5, 200),
    search_effort: each(0, 1, 10),
  }

  var rng = random.new(each(0..3))
  var model = Model { max_missed: settings.max_missed, costs: with_or_without_divisions() }
  var tracker = Tracker<Arbitrary>.new(model.costs, settings)
  closes = each(false, true)
  for _ in 0..12 {
    if closes { model.close_some(edit tracker, edit rng) }
    frame = random_frame(edit rng, 8)
    settled_before = copy tracker.settled
    model.frames.push(frame)
    _ = tracker.add_frame(frame)
    model.expect_rules(tracker, settled_before)
  }
}

test "with any limits, a reading is no dearer than the last with the new frame as noise" (
  seed: Int,
) {
  var rng = random.new(seed)
  settings = Settings {
    delay: rng.between(0, 3),
    max_missed: rng.between(0, 2),
    max_branches: rng.between(0, 30),
    search_effort: rng.below(2),
  }

  var model = Model { max_missed: settings.max_missed, costs: with_or_without_divisions() }
  var tracker = Tracker<Arbitrary>.new(model.costs, settings)
  closes = each(false, true)
  for number in 0..8 {
    if closes { model.close_some(edit tracker, edit rng) }
    last = tracker.reading()
    frame = random_frame(edit rng, 5)
    model.frames.push(frame)
    _ = tracker.add_frame(frame)

    reading = tracker.reading()
    new_ids = model.ids().filter(id => id.frame == number)
    carried_on = model.cost_of(last).add(model.noise_cost(new_ids))
    expect model.cost_of(reading).compare(carried_on) <= 0
  }
}

// All the tracks that are joined to this one by divisions, however distantly.
fn family_of(reading: Reading, track: Size) -> Set<Size> {
  var family = Set.of([track])
  for _ in 0..reading.daughters.size {
    for mother, pair in reading.daughters {
      three = [mother, pair[0], pair[1]]
      if three.any(each => family.has(each)) { family.extend(three) }
    }
  }

  family
}

// Works a detection at a time, and counts a track's length from the labels.
fn expect_short_tracks_left_out(first: Reading, least_length: Size) {
  all_labels = first.labels.flat_map(labels => labels)
  short = Set.of(first.tracks.keys().filter(track => {
    family_of(first, track).all(each => all_labels.count(label => label == each) < least_length)
  }))

  long = first.without_short_tracks(least_length)
  expect long.first_frame == first.first_frame and long.max_missed == first.max_missed
  expect long.labels.map(labels => labels.size) == first.labels.map(labels => labels.size)

  var tracks = Map<Size, List<DetectionId>>(), noise = List<DetectionId>()
  for done, labels in first.labels {
    for index, label in labels {
      id = DetectionId { frame: first.first_frame + done, index }
      if label is some(track) and not short.has(track) {
        tracks.get_or_insert(track, []).push(id)
        expect long.labels[done][index] == track
      } else {
        noise.push(id)
        expect long.labels[done][index] is none
      }
    }
  }

  expect long.tracks.entry_list() == tracks.entry_list() and long.noise == noise

  var mothers = Map<Size, Size>(), daughters = Map<Size, [Size; 2]>()
  for mother, pair in first.daughters {
    if short.has(mother) or short.has(pair[0]) or short.has(pair[1]) { continue }
    daughters[mother] = pair
    for daughter in pair { mothers[daughter] = mother }
  }

  expect long.mothers == mothers and long.daughters == daughters
}

test "short tracks are left out of any reading, in one step or in two" (seed: Int) {
  var rng = random.new(seed)
  settings = Settings { delay: rng.between(0, 4), max_missed: rng.between(0, 2), max_branches: 8 }
  var tracker = Tracker<Arbitrary>.new(Arbitrary { divides: rng.below(4) > 0 }, settings)
  for _ in 0..rng.between(0, 12) { _ = tracker.add_frame(random_frame(edit rng, 5)) }

  for first in [tracker.settled, tracker.tentative(), tracker.reading()] {
    expect first.without_short_tracks(0) == first and first.without_short_tracks(1) == first
    for least_length in 0..=5 {
      expect_short_tracks_left_out(first, least_length)

      other = rng.between(0, 5)
      expect first.without_short_tracks(least_length).without_short_tracks(other)
        == first.without_short_tracks(max(least_length, other))
    }
  }
}
