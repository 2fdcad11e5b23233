// A reading says what became of each detection in a run of frames. Everything that the package
// returns is one, so the rules that tracks obey are stated here, on the type.

part proofs/reading

// Names a detection by its frame and its position in that frame, both counted from 0.
pub data DetectionId { frame: Size, index: Size }

internal fn DetectionId.description(self) -> Text { "detection {@index} of frame {@frame}" }

pub type TrackId = Size

// The track that a detection belongs to, or none if it's noise.
pub type Label = TrackId?

// The detections that the user has closed, each with the first frame that can't continue it.
pub type Closings = Map<DetectionId, Size>

// A track's ending in two new ones, which are first seen in this frame. `last` is its last
// detection.
pub data Division { mother: TrackId, last: DetectionId, daughters: [TrackId; 2], frame: Size }

pub type Reading {
  pub readonly first_frame: Size,
  pub readonly max_missed: Size,
  // Each track's detections, oldest first.
  pub readonly tracks: Map<TrackId, List<DetectionId>>,
  pub readonly noise: List<DetectionId>,
  // The same facts by detection: a list for each frame from first_frame on.
  pub readonly labels: List<List<Label>>,
  // The divisions whose daughters are first seen in these frames, by daughter and by mother. If all
  // of a mother is from before first_frame, she isn't in `tracks`.
  pub readonly mothers: Map<TrackId, TrackId>,
  pub readonly daughters: Map<TrackId, [TrackId; 2]>,
}
  // Each detection is in exactly one track or in noise, and nothing else is in either.
  claim every id: DetectionId {
    @times_listed(id) == if @has(id) { 1 } else { 0 }
  }

  // It's listed where its label says.
  claim every id in @noise { @has(id) and @label(id) is none }
  claim every track, ids in @tracks {
    every id in ids { @has(id) and @label(id) == track }
  }

  // Noise is listed by frame, and then in the frame's order.
  claim is_in_order(@noise)

  // A track has every detection with its label.
  claim every id: DetectionId {
    if @label(id) is some(track) { @tracks.has(track) and @tracks[track].has(id) }
  }

  // Each label is a track's.
  claim every frame in @labels {
    every label in frame {
      if label is some(track) { @tracks.has(track) }
    }
  }

  // No track takes two detections from one frame, or bridges too many missed frames.
  claim every _, ids in @tracks { is_track(ids, @max_missed) }

  // A track has at most one mother, and no daughters or exactly two.
  claim every daughter, mother in @mothers {
    @daughters.has(mother)
      and (@daughters[mother][0] == daughter or @daughters[mother][1] == daughter)
  }
  claim every mother, pair in @daughters {
    pair[0] != pair[1] and @mothers.get(pair[0]) == mother and @mothers.get(pair[1]) == mother
  }

  // They begin in one frame, after her last detection and within the missed frames that are
  // allowed.
  claim every mother, pair in @daughters {
    first_seen(@tracks, pair[0]) is some(frame)
      and first_seen(@tracks, pair[1]) == frame
      and if last_of(@tracks, mother) is some(last) {
        0 <= frame - last.frame - 1 <= @max_missed
      } else {
        @first_frame > 0
      }
  }

internal fn Reading.new(first_frame: Size, max_missed: Size) -> Reading {
  Reading {
    first_frame,
    max_missed,
    tracks: Map(),
    noise: [],
    labels: [],
    mothers: Map(),
    daughters: Map(),
  }
}

// The first frame after those that this reading covers.
pub fn Reading.end_frame(self) -> Int { @first_frame + @labels.size }

// A new reading, in which each family whose tracks all have fewer detections than this is noise. A
// family is all the tracks that this reading's divisions join, or one that has no relatives. The
// others stay whole, and keep their numbers.
pub fn Reading.without_short_tracks(self, least_length: Size) -> Reading {
  // It has the same frames, and the same detections, each listed once.
  claim result.first_frame == @first_frame and result.max_missed == @max_missed
  claim result.labels.size == @labels.size
  claim every id: DetectionId { result.times_listed(id) == @times_listed(id) }

  // A track that's long enough is never left out or changed.
  claim every track, ids in @tracks {
    if ids.size >= least_length { result.tracks.get(track) == ids }
  }

  // Nor is the rest of its family, and any other track becomes noise.
  claim every track, ids in @tracks {
    if @is_in_long_family(track, least_length) {
      result.tracks.get(track) == ids
    } else {
      not result.tracks.has(track) and every id in ids { result.noise.has(id) }
    }
  }

  // A track that stays never gains, loses or changes its mother or its daughters.
  claim every track, _ in result.tracks {
    result.mothers.get(track) == @mothers.get(track)
      and result.daughters.get(track) == @daughters.get(track)
  }

  // It has no link and no division that this one lacks.
  claim every track, ids in result.tracks { @tracks.get(track) == ids }
  claim every mother, pair in result.daughters { @daughters.get(mother) == pair }
  claim every daughter, mother in result.mothers { @mothers.get(daughter) == mother }

  // A division stays just if its family does.
  claim every mother, _ in @daughters {
    result.daughters.has(mother) == @is_in_long_family(mother, least_length)
  }

  claim if least_length <= 1 { result == self }

  kept = @members_of_long_families(least_length)
  var reading = copy self
  reading.keep_divisions_of(kept)
  reading.keep_tracks(kept)
  proof noise_is_in_labels(reading)

  // No track is empty, so with 0 or 1 none is short, and the same labels give the same noise.
  prove if least_length <= 1 { reading == self } by {
    prove every track, _ in @tracks { kept.has(track) }
    prove reading.daughters == @daughters
    prove reading.mothers == @mothers
    labels_decide_noise(reading, self)
  }

  reading
}

// A mother from before a reading's frames isn't one of its tracks, so she's never long herself, but
// she's a member of her daughters' family.
fn Reading.members_of_long_families(self, least_length: Size) -> Set<TrackId> {
  claim every track: TrackId { result.has(track) == @is_in_long_family(track, least_length) }
  claim every track, ids in @tracks {
    if ids.size >= least_length { result.has(track) }
  }

  claim @has_whole_families_in(result)

  var members = Set<TrackId>()
  var reached = @tracks.keys().filter(track => @tracks[track].size >= least_length)
  proof daughters_share_founder(self)
  while reached.pop() is some(track) {
    // Only relatives of long tracks are reached, and each long track and each member's nearest
    // relatives are.
    invariant every each: TrackId {
      if members.has(each) or reached.has(each) { @is_in_long_family(each, least_length) }
    }

    invariant every long, ids in @tracks {
      if ids.size >= least_length { members.has(long) or reached.has(long) }
    }

    invariant every daughter, mother in @mothers {
      (not members.has(daughter) or members.has(mother) or reached.has(mother))
        and (not members.has(mother) or members.has(daughter) or reached.has(daughter))
    }

    if not members.add(track) { continue }
    if @mothers.get(track) is some(mother) { reached.push(mother) }
    if @daughters.get(track) is some(pair) { reached.extend(pair) }
  }

  prove every track: TrackId { members.has(track) == members.has(@founder(track)) } by {
    founder_goes_with_family(self, members, track)
  }

  members
}

fn Reading.keep_divisions_of(edit self, kept: Set<TrackId>) {
  claim @has_tracks_of(old self)
  claim every mother, pair in @daughters { (old @daughters).get(mother) == pair }
  claim every mother, _ in old @daughters { @daughters.has(mother) == kept.has(mother) }
  claim every daughter, mother in @mothers { (old @mothers).get(daughter) == mother }
  claim every daughter, mother in old @mothers { @mothers.has(daughter) == kept.has(mother) }

  @daughters.retain((mother, _) => kept.has(mother))
  @mothers.retain((_, mother) => @daughters.has(mother))

  // Each division that stays is still given both ways.
  prove every daughter, mother in old @mothers {
    if @daughters.has(mother) { @mothers.get(daughter) == mother }
  }

  prove every mother, pair in @daughters { (old @daughters).get(mother) == pair }
}

// The other tracks become noise.
fn Reading.keep_tracks(edit self, kept: Set<TrackId>) {
  proved require every mother, pair in @daughters {
    kept.has(mother) and kept.has(pair[0]) and kept.has(pair[1])
  }

  claim @first_frame == old @first_frame and @max_missed == old @max_missed
  claim identical(@mothers, old @mothers) and identical(@daughters, old @daughters)
  claim @labels.size == old @labels.size
    and every id: DetectionId { @has(id) == (old self).has(id) }
  claim every track: TrackId {
    @tracks.get(track) == if kept.has(track) { (old @tracks).get(track) } else { none }
  }

  claim every id: DetectionId {
    @label(id) == if (old self).label(id) is some(track) and kept.has(track) { track } else { none }
  }

  claim if every track, _ in old @tracks { kept.has(track) } { @labels == old @labels }

  @labels = @labels.map(frame => frame.map(label => {
    if label is some(track) and kept.has(track) { label } else { none }
  }))

  @noise = noise_in(@first_frame, @labels)
  @tracks.retain((track, _) => kept.has(track))
}

// The detections that have no track, by frame and then in the frame's order.
fn noise_in(first_frame: Size, frames: [List<Label>]) -> List<DetectionId> {
  claim is_in_order(result)
  claim every id: DetectionId {
    result.count(each => each == id) == if is_noise_in(first_frame, frames, id) { 1 } else { 0 }
  }

  var noise = List<DetectionId>()
  for done, labels in frames {
    for index, label in labels {
      invariant lists_noise_before(noise, first_frame, frames, first_frame + done, index)

      if label is none { noise.push(DetectionId { frame: first_frame + done, index }) }
    }
  }

  noise
}

// Adds the next frame, given a label for each of its detections. A label that hasn't been used
// before starts a track.
internal fn Reading.add_frame(edit self, labels: [Label]) {
  proved require keeps_track_rules(@first_frame, @labels + [labels], @max_missed)
  claim @labels == old @labels + [labels]
  claim @first_frame == old @first_frame and @max_missed == old @max_missed
  claim @extends(old self) and @has_divisions_of(old self)

  spec before = self
  @labels.push([])
  for index, label in labels {
    invariant @labels == before.labels + [labels[..index]] and @extends(before)
    invariant @has_divisions_of(before)

    id = DetectionId { frame: @end_frame() - 1, index }
    proof label_can_be_added(self, before.labels + [labels], id)
    @add_detection(id, label)
  }
}

internal fn Reading.add_frames(edit self, frames: [List<Label>]) {
  proved require keeps_track_rules(@first_frame, @labels + frames, @max_missed)
  claim @labels == old @labels + frames
  claim @first_frame == old @first_frame and @max_missed == old @max_missed
  claim @extends(old self) and @has_divisions_of(old self)

  spec before = self
  for done, labels in frames {
    invariant @labels == before.labels + frames[..done] and @extends(before)

    @add_frame(labels)
  }
}

fn Reading.add_detection(edit self, id: DetectionId, label: Label) {
  proved require @labels.last() is some(labels) and id.index == labels.size
  proved require id.frame == @first_frame + @labels.size - 1 and @can_take(label, id.frame)

  @labels[@labels.size - 1].push(label)
  track = label else return @noise.push(id)
  if @daughters.has(track) { panic("a track ends when it divides") }
  @tracks.get_or_insert(track, []).push(id)
}

// Records divisions among the frames that have been added.
internal fn Reading.add_divisions(edit self, divisions: [Division]) {
  proved require every division in divisions {
    can_link(division.last.frame, division.frame, @max_missed)
  }

  claim @has_tracks_of(old self)
  claim @adds_divisions_to(old self, divisions)

  // Only a track that begins in one of their frames gets a mother.
  claim every track: TrackId {
    @mothers.get(track) == (old @mothers).get(track)
      or any division in divisions { first_seen(@tracks, track) == division.frame }
  }

  spec before = self
  for done, division in divisions {
    invariant @has_tracks_of(before)
    invariant @adds_divisions_to(before, divisions[..done])
    invariant every track: TrackId {
      @mothers.get(track) == before.mothers.get(track)
        or any each in divisions { first_seen(@tracks, track) == each.frame }
    }

    if not @has_room_for(division) { panic("a division joins the ends of its tracks") }
    @daughters[division.mother] = division.daughters
    @mothers[division.daughters[0]] = division.mother
    @mothers[division.daughters[1]] = division.mother
  }
}

// Whether the tracks end and begin where a division says, and no other has taken those ends.
fn Reading.has_room_for(self, division: Division) -> Bool {
  last = @tracks.get(division.mother)?.last()
  (last == division.last or (last is none and division.last.frame < @first_frame))
    and not @daughters.has(division.mother)
    and division.daughters[0] != division.daughters[1]
    and division.daughters.all(daughter => {
      @tracks.get(daughter)?.first()?.frame == division.frame and not @mothers.has(daughter)
    })
}

// Whether a track that was last seen in one frame may next be seen in the other.
pub fn can_link(last_seen: Size, frame: Size, max_missed: Size) -> Bool {
  0 <= frame - last_seen - 1 <= max_missed
}

// The claims are written in terms of these definitions, which are never compiled.

pub spec fn Reading.has(self, id: DetectionId) -> Bool { has_detection(@first_frame, @labels, id) }
pub spec fn Reading.label(self, id: DetectionId) -> Label { label_in(@first_frame, @labels, id) }

pub spec fn has_detection(first_frame: Int, frames: [List<Label>], id: DetectionId) -> Bool {
  0 <= id.frame - first_frame < frames.size and id.index < frames[id.frame - first_frame].size
}

pub spec fn label_in(first_frame: Int, frames: [List<Label>], id: DetectionId) -> Label {
  if has_detection(first_frame, frames, id) {
    frames[id.frame - first_frame][id.index]
  } else {
    none
  }
}

pub spec fn Reading.times_listed(self, id: DetectionId) -> Int {
  @tracks.values().sum(ids => ids.count(each => each == id)) + @noise.count(each => each == id)
}

// Whether everything that an earlier reading said still stands: tracks and noise only grew, at
// their ends, its divisions are still there, and none of its tracks has gained, lost or changed its
// mother.
pub spec fn Reading.extends(self, earlier: Reading) -> Bool {
  begins_with(@noise, earlier.noise)
    and (every track, ids in earlier.tracks {
      @tracks.has(track)
        and begins_with(@tracks[track], ids)
        and @mothers.get(track) == earlier.mothers.get(track)
    })
    and every mother, pair in earlier.daughters { @daughters.get(mother) == pair }
}

// Whether a track or any of its relatives has at least this many detections.
pub spec fn Reading.is_in_long_family(self, track: TrackId, least_length: Int) -> Bool {
  any long, ids in @tracks {
    ids.size >= least_length and @founder(long) == @founder(track)
  }
}

// A track's earliest ancestor, or itself if it has no mother. Relatives are those who have the same
// one. A mother always begins before her daughters, which is why this ends.
pub spec fn Reading.founder(self, track: TrackId) -> TrackId {
  decreases @beginning(track)

  if @mothers.get(track) is some(mother) and @beginning(mother) < @beginning(track) {
    @founder(mother)
  } else {
    track
  }
}

// One more than the frame of a track's first detection, or 0 if it has none in this reading.
pub spec fn Reading.beginning(self, track: TrackId) -> Int {
  if first_seen(@tracks, track) is some(frame) { frame + 1 } else { 0 }
}

// The frame of a track's first detection.
pub spec fn first_seen(tracks: Map<TrackId, List<DetectionId>>, track: TrackId) -> Size? {
  if tracks.has(track) and tracks[track].size > 0 { tracks[track][0].frame } else { none }
}

pub spec fn last_of(tracks: Map<TrackId, List<DetectionId>>, track: TrackId) -> DetectionId? {
  if tracks.has(track) and tracks[track].size > 0 {
    tracks[track][tracks[track].size - 1]
  } else {
    none
  }
}

// Whether it has the same divisions as an earlier reading, between the same ends of their tracks.
internal spec fn Reading.has_divisions_of(self, earlier: Reading) -> Bool {
  identical(@mothers, earlier.mothers)
    and identical(@daughters, earlier.daughters)
    and every mother, pair in @daughters {
      last_of(@tracks, mother) == last_of(earlier.tracks, mother)
        and first_seen(@tracks, pair[0]) == first_seen(earlier.tracks, pair[0])
    }
}

// Whether it's the same as another reading, apart from divisions.
internal spec fn Reading.has_tracks_of(self, other: Reading) -> Bool {
  @first_frame == other.first_frame
    and @max_missed == other.max_missed
    and identical(@tracks, other.tracks)
    and @noise == other.noise
    and @labels == other.labels
}

// Whether it has an earlier reading's divisions and these new ones, and no others.
internal spec fn Reading.adds_divisions_to(self, earlier: Reading, divisions: [Division]) -> Bool {
  (every mother, pair in earlier.daughters { @daughters.get(mother) == pair })
    and (every division in divisions {
      not earlier.daughters.has(division.mother)
        and @daughters.get(division.mother) == division.daughters
        and first_seen(@tracks, division.daughters[0]) == division.frame
        and if last_of(@tracks, division.mother) is some(last) { last == division.last }
    })
    and every mother, _ in @daughters {
      earlier.daughters.has(mother) or any division in divisions { division.mother == mother }
    }
}

// No daughter is from a frame that was added after her mother's last detection was closed.
internal spec fn Reading.divides_before(self, closed: Closings) -> Bool {
  every mother, pair in @daughters {
    if last_of(@tracks, mother) is some(last)
        and closed.get(last) is some(closing)
        and first_seen(@tracks, pair[0]) is some(frame) {
      frame < closing
    }
  }
}

pub spec fn is_in_order(ids: [DetectionId]) -> Bool {
  every later in 0..ids.size {
    every at in 0..later { is_before(ids[at], ids[later].frame, ids[later].index) }
  }
}

pub spec fn is_before(id: DetectionId, frame: Int, index: Int) -> Bool {
  id.frame < frame or (id.frame == frame and id.index < index)
}

spec fn is_noise_in(first_frame: Int, frames: [List<Label>], id: DetectionId) -> Bool {
  has_detection(first_frame, frames, id) and label_in(first_frame, frames, id) is none
}

spec fn begins_with(ids: [DetectionId], start: [DetectionId]) -> Bool {
  start.size <= ids.size and every at in 0..start.size { ids[at] == start[at] }
}

pub spec fn is_track(ids: [DetectionId], max_missed: Int) -> Bool {
  ids.size > 0
    and (every later in 0..ids.size {
      every at in 0..later { ids[at].frame < ids[later].frame }
    })
    and every at in 1..ids.size { ids[at].frame - ids[at - 1].frame - 1 <= max_missed }
}

// No track has two detections in one frame, and each of a track's detections but its first is in
// reach of another.
pub spec fn keeps_track_rules(first_frame: Int, frames: [List<Label>], max_missed: Int) -> Bool {
  every id: DetectionId {
    every earlier: DetectionId {
      if label_in(first_frame, frames, id) is some(track)
          and label_in(first_frame, frames, earlier) == track
          and earlier != id
          and earlier.frame <= id.frame {
        earlier.frame < id.frame
          and was_seen_lately(first_frame, frames, track, id.frame, max_missed)
      }
    }
  }
}

pub spec fn was_seen_lately(
  first_frame: Int,
  frames: [List<Label>],
  track: TrackId,
  frame: Int,
  max_missed: Int,
) -> Bool {
  any last: DetectionId {
    label_in(first_frame, frames, last) == track and 0 <= frame - last.frame - 1 <= max_missed
  }
}

// If a track has a closed detection and one that was added after the closing, it has another
// between them that was added before.
pub spec fn respects_closings(frames: [List<Label>], closed: Closings) -> Bool {
  every id: DetectionId {
    every later: DetectionId {
      if closed.get(id) is some(frame)
          and label_in(0, frames, id) is some(track)
          and label_in(0, frames, later) == track
          and later.frame >= frame {
        any next: DetectionId {
          label_in(0, frames, next) == track and id.frame < next.frame < frame
        }
      }
    }
  }
}

// Whether a detection in this frame may have this label, given the track's last detection so far.
spec fn Reading.can_take(self, label: Label, frame: Int) -> Bool {
  if label is some(track) and @tracks.has(track) and @tracks[track].last() is some(last) {
    0 <= frame - last.frame - 1 <= @max_missed
  } else {
    true
  }
}

// Every track that's in both readings has a gap between them that's short enough.
pub spec fn Reading.continues(self, earlier: Reading) -> Bool {
  every track, ids in @tracks {
    if earlier.tracks.has(track)
        and earlier.tracks[track].last() is some(last)
        and ids.first() is some(next) {
      0 <= next.frame - last.frame - 1 <= @max_missed
    }
  }
}
