// The lemmas that carry the rules about tracks from a list of labels to the readings made of it.

part of reading

// A reading that has all the labels before one detection's can take that one too.
proof fn label_can_be_added(reading: Reading, frames: [List<Label>], next: DetectionId) {
  require keeps_track_rules(reading.first_frame, frames, reading.max_missed)
  require every id: DetectionId {
    reading.label(id)
      == if id.frame < next.frame or (id.frame == next.frame and id.index < next.index) {
        label_in(reading.first_frame, frames, id)
      } else {
        none
      }
  }

  claim reading.can_take(label_in(reading.first_frame, frames, next), next.frame)
}

pub proof fn first_frames_keep_track_rules(
  first_frame: Int,
  frames: [List<Label>],
  rest: [List<Label>],
  max_missed: Int,
) {
  require keeps_track_rules(first_frame, frames + rest, max_missed)
  claim keeps_track_rules(first_frame, frames, max_missed)
}

pub proof fn last_frames_keep_track_rules(
  frames: [List<Label>],
  rest: [List<Label>],
  max_missed: Int,
) {
  require keeps_track_rules(0, frames + rest, max_missed)
  claim keeps_track_rules(frames.size, rest, max_missed)
}

pub proof fn later_reading_continues(earlier: Reading, later: Reading) {
  require earlier.first_frame == 0, later.first_frame == earlier.labels.size
  require keeps_track_rules(0, earlier.labels + later.labels, later.max_missed)
  claim later.continues(earlier)
}

// Whether a set has each mother just if it has her daughters.
spec fn Reading.has_whole_families_in(self, members: Set<TrackId>) -> Bool {
  every daughter, mother in @mothers { members.has(daughter) == members.has(mother) }
}

proof fn daughters_share_founder(reading: Reading) {
  claim every daughter, mother in reading.mothers {
    reading.founder(daughter) == reading.founder(mother)
  }
}

proof fn founder_goes_with_family(reading: Reading, members: Set<TrackId>, track: TrackId) {
  require reading.has_whole_families_in(members)
  claim members.has(track) == members.has(reading.founder(track))
  decreases reading.beginning(track)

  if reading.mothers.get(track) is some(mother)
      and reading.beginning(mother) < reading.beginning(track) {
    founder_goes_with_family(reading, members, mother)
  }
}

// A detection with no track is in none, so the one place where it's listed is the noise.
proof fn noise_is_in_labels(reading: Reading) {
  claim every id: DetectionId {
    reading.noise.has(id) == (reading.has(id) and reading.label(id) is none)
  }
}

proof fn labels_decide_noise(a: Reading, b: Reading) {
  require a.first_frame == b.first_frame, a.labels == b.labels
  claim a.noise == b.noise

  // Both lists are in order, and have the same members.
  same_members_sorted(a.noise, b.noise, (id, next) => is_before(id, next.frame, next.index))
}

// Whether a list has just the noise that comes before this place in the frames, once each and in
// order.
spec fn lists_noise_before(
  noise: [DetectionId],
  first_frame: Int,
  frames: [List<Label>],
  frame: Int,
  index: Int,
) -> Bool {
  is_in_order(noise)
    and (every id in noise { is_before(id, frame, index) })
    and every id: DetectionId {
      noise.count(each => each == id)
        == if is_before(id, frame, index) and is_noise_in(first_frame, frames, id) { 1 } else { 0 }
    }
}
