// Links unlabeled detections across successive frames into tracks, by track-oriented multiple
// hypothesis tracking. It keeps rival readings alive for a few frames before it commits to one.
//
// Describe your detections with a type that meets Costs. Then call `link` if you have all the
// frames, or feed them to a Tracker as they come.

pub module

import ./costs as costs_module
import ./forest as forest_module { Forest, bad_numbers_of, grow }
import ./reading as reading_module {
  first_frames_keep_track_rules, first_seen, last_frames_keep_track_rules, last_of,
  later_reading_continues,
}
import ./total { Total }
import ./tree { saving_alone }

pub trait Costs = costs_module.Costs
pub type BadNumber = costs_module.BadNumber
pub type Certainty = forest_module.Certainty
pub type NumberSource = costs_module.NumberSource
pub type DetectionId = reading_module.DetectionId
pub type Label = reading_module.Label
pub type Reading = reading_module.Reading
pub type TrackId = reading_module.TrackId

pub data Settings {
  // A frame is settled once this many more have come. A new track has to repay the cost of starting
  // it within that time. With 0, each frame is settled as it arrives.
  delay: Size = 3,
  // The most frames in a row that a track may go unseen and then continue.
  max_missed: Size = 2,
  // The most new histories that one track may grow in one frame, and the most ways to divide. If
  // there are more, it keeps the most promising. It tries 100 times this many pairs of daughters.
  max_branches: Size = 200,
  // The search of each group of rival histories stops after about as long as it would take to read
  // them this many times. It then tries again with just those that a shorter delay would have left.
  search_effort: Size = 1000,
}

// A tracker was asked to close a detection that isn't in any frame that it has taken.
pub data UnknownDetection { detection: DetectionId }

UnknownDetection is Shown {
  fn text(self) -> Text { "the tracker has no {@detection.description()}" }
}

pub type Tracker<C: Costs> {
  pub readonly settings: Settings,
  // The tracks, the divisions and the noise in the frames that are settled. They only ever grow.
  pub readonly settled: Reading,
  // The labels that are cheapest so far, for each frame after those.
  open: List<List<Label>>,
  costs: C,
  forest: Forest<C.State>,
}
  claim @settled.first_frame == 0 and @settled.max_missed == @settings.max_missed

  // The forest proves that these labels keep the rules about tracks.
  claim @forest.labels == @settled.labels + @open
  claim @forest.first_open == @settled.labels.size
    and @forest.horizon.max_missed == @settings.max_missed

  // The settled divisions respect what's closed, as the forest proves of the open ones.
  claim @settled.divides_before(@forest.horizon.closed)

  // A frame is settled exactly when its delay is over.
  claim @open.size == min(@settled.labels.size + @open.size, @settings.delay)

  // A settled link or division is never withdrawn, a settled track keeps its mother or its lack of
  // one, and settled noise stays noise.
  claim every pub method {
    @settled.extends(old @settled) and @settings == old @settings
  }

pub fn Tracker.new(take costs: C, settings: Settings = Settings {}) -> Tracker<C> {
  claim result.settings == settings and result.frame_sizes().is_empty()
  claim every id: DetectionId { result.closed_from(id) is none }

  Tracker {
    settings,
    settled: Reading.new(0, settings.max_missed),
    open: [],
    costs,
    forest: Forest.new(settings.max_missed, settings.max_branches),
  }
}

// Takes the next frame, which may be empty, reconsiders all the frames that are open, and settles
// the oldest if its delay is over. If a number is bad, nothing changes. To go on, close the earlier
// detection that the error names, or leave out the new one if it names none, and add the frame
// again. `bad_numbers` lists them all at once, which is far quicker if there are many.
pub fn Tracker.add_frame(edit self, detections: [C.Detection]) -> Certainty fails BadNumber {
  claim if fails { identical(self, old self) }
  claim if succeeds {
    @frame_sizes() == (old self).frame_sizes() + [detections.size]
  }

  claim every id: DetectionId { @closed_from(id) == (old self).closed_from(id) }

  // An error always leaves something to do: there's a detection to close, or one to leave out.
  claim if fails bad {
    if bad.earlier is some(id) {
      times_given(@frame_sizes(), id) == 1 and @closed_from(id) is none
    } else {
      bad.detection.frame == @frame_sizes().size and bad.detection.index < detections.size
    }
  }

  // A detection isn't left as noise if it's cheaper as a track of its own.
  claim if succeeds {
    every index, detection in detections {
      if saving_alone(@costs, detection, @costs.noise_cost(detection)).exceeds(Total(0.0)) {
        (@settled.labels + @open)[(old self).frame_sizes().size][index] is not none
      }
    }
  }

  grow(edit @forest, @costs, detections)
  @open.push(List<Label>.filled(detections.size, none))
  certainty = @forest.relabel(edit @open, @settings.search_effort)

  if @open.size > @settings.delay {
    oldest = @open.remove(0)
    proof first_frames_keep_track_rules(0, @settled.labels + [oldest], @open, @settings.max_missed)
    @settled.add_frame(oldest)
    @settled.add_divisions(@forest.divisions.filter(each => each.frame == @forest.first_open))
    @forest.settle(oldest)
  }

  certainty
}

// The errors that this frame would be refused with, if each was acted on in turn, in about the time
// that it takes to add it once. Each names a different detection to close or leave out, and the
// ones to leave out are in reverse order, so that removing one doesn't move the next. Acting on
// them all may bring more to light.
pub fn Tracker.bad_numbers(self, detections: [C.Detection]) -> List<BadNumber> {
  bad_numbers_of(@forest, @costs, detections)
}

// Closes a detection, settled or not, so that none from a frame that's added later comes straight
// after it, in its track or as its daughter. It may still be in a track, which pays its end cost if
// it stops there. No reading changes until the next frame is added.
pub fn Tracker.close(edit self, detection: DetectionId) fails UnknownDetection {
  claim fails == (times_given(@frame_sizes(), detection) == 0)
  claim if fails or (old self).closed_from(detection) is not none { identical(self, old self) }
  claim identical(@settled, old @settled) and @open == old @open
  claim if succeeds and (old self).closed_from(detection) is none {
    @closed_from(detection) == @frame_sizes().size
  }

  claim every id: DetectionId {
    id == detection or @closed_from(id) == (old self).closed_from(id)
  }

  labels =
    @settled.labels.get(detection.frame) else @open.get(detection.frame - @settled.end_frame())
  if not (labels is some(frame) and detection.index < frame.size) {
    fail UnknownDetection { detection }
  }

  @forest.close(detection)
}

// The tracks, the divisions and the noise in the frames that aren't settled, which any later frame
// may change. A track whose id is also in `settled` continues that one, and a mother may be only
// there. Other ids may change too.
pub fn Tracker.tentative(self) -> Reading {
  claim result.first_frame == @settled.labels.size and result.labels == @open
  claim result.max_missed == @settings.max_missed and result.continues(@settled)
  claim every id: DetectionId {
    @settled.times_listed(id) + result.times_listed(id) == times_given(@frame_sizes(), id)
  }

  claim every mother: TrackId { result.daughters.get(mother) == @open_daughters(mother) }

  var reading = Reading.new(@settled.end_frame(), @settings.max_missed)
  proof last_frames_keep_track_rules(@settled.labels, @open, @settings.max_missed)
  reading.add_frames(@open)
  reading.add_divisions(@forest.divisions)
  proof later_reading_continues(@settled, reading)
  reading
}

// The settled and the tentative tracks joined together, which is the answer if no more frames come.
// It copies all that's settled, so while frames are coming, read `settled` and `tentative` instead.
pub fn Tracker.reading(self) -> Reading {
  claim result.labels == @settled.labels + @open
  claim result.extends(@settled) and result.max_missed == @settings.max_missed
  claim every id: DetectionId { result.times_listed(id) == times_given(@frame_sizes(), id) }

  // Nothing that was added after a detection was closed comes straight after it in a track.
  claim every _, ids in result.tracks {
    every at in 1..ids.size {
      if @closed_from(ids[at - 1]) is some(frame) { ids[at].frame < frame }
    }
  }

  // Nor does it begin a daughter of a track that ends there.
  claim every daughter, mother in result.mothers {
    if last_of(result.tracks, mother) is some(last) and @closed_from(last) is some(frame) {
      first_seen(result.tracks, daughter) is some(first) and first < frame
    }
  }

  // Each division is either settled or tentative, and none of those is left out.
  claim result.first_frame == 0 and every mother: TrackId {
    if @settled.daughters.get(mother) is some(pair) {
      result.daughters.get(mother) == pair and @open_daughters(mother) is none
    } else {
      result.daughters.get(mother) == @open_daughters(mother)
    }
  }

  var reading = copy @settled
  reading.add_frames(@open)
  prove reading.divides_before(@forest.horizon.closed)
  reading.add_divisions(@forest.divisions)
  prove reading.divides_before(@forest.horizon.closed)
  reading
}

// Links a whole recording. The certainty is `:cheapest` if it was for every frame, and otherwise
// the first that wasn't, though `:costs_rounded` gives way to a limit that's reached later.
pub fn link<C: Costs>(
  frames: [List<C.Detection>],
  take costs: C,
  settings: Settings = Settings {},
) -> (Reading, Certainty) fails BadNumber {
  spec sizes = frames.map(frame => frame.size)

  claim if succeeds {
    result.0.first_frame == 0 and result.0.max_missed == settings.max_missed
  }

  claim if succeeds {
    every id: DetectionId { result.0.times_listed(id) == times_given(sizes, id) }
  }

  var tracker = Tracker<C>.new(costs, settings), certainty = Certainty.cheapest
  for at, frame in frames {
    invariant tracker.settings == settings and tracker.frame_sizes() == sizes[..at]

    of_frame = tracker.add_frame(frame)
    if certainty is :cheapest | :costs_rounded and of_frame is not :cheapest {
      certainty = of_frame
    }
  }

  (tracker.reading(), certainty)
}

// The claims are written in terms of these definitions, which are never compiled.

// How many detections each frame so far has had.
pub spec fn Tracker.frame_sizes(self) -> [Int] {
  (@settled.labels + @open).map(frame => frame.size)
}

// How many frames there were when a detection was first closed, or none if it never was.
pub spec fn Tracker.closed_from(self, id: DetectionId) -> Size? { @forest.horizon.closed.get(id) }

// A track's daughters, if she divides in a frame that isn't settled.
pub spec fn Tracker.open_daughters(self, mother: TrackId) -> [TrackId; 2]? {
  at = @forest.divisions.find_where(division => division.mother == mother) else return none
  @forest.divisions[at].daughters
}

// 1 if frames of these sizes have such a detection, and otherwise 0.
pub spec fn times_given(frame_sizes: [Int], id: DetectionId) -> Int {
  if id.frame < frame_sizes.size and id.index < frame_sizes[id.frame] { 1 } else { 0 }
}
