// The trees of all the tracks that are alive or might be, and the choice of one history from each.
// For each frame, the forest grows and chooses, and then settles a frame if its delay is over.

part forest/growing, forest/bad_numbers, forest/choosing, forest/settling, proofs/forest

import ./allowance { Turn, rounds_of }
import ./choice { Choice, have_same_sizes }
import ./costs { BadNumber, Costs }
import ./fork { Fork, settle_forks }
import ./frame { Frame, is_placed_by, measure, prepare }
import ./grower { Grower }
import ./horizon { Horizon }
import ./items { Items }
import ./moves { Moves, Proposal }
import ./nursery { Nursery, is_seedling }
import ./packing { Problem }
import ./reading {
  DetectionId, Division, Label, TrackId, can_link, has_detection, keeps_track_rules, label_in,
  respects_closings, was_seen_lately,
}
import ./strategy { Strategy }
import ./total { Total }
import ./tree {
  Growth, History, Tree, begins, has_every_link, has_no_closed_link, history_respects_closings,
  has_short_gaps, history_is_a_track, history_is_of_nodes, is_allowed, plant, saving_alone, takes,
}

pub type Forest<State: Owned> {
  pub readonly horizon: Horizon,
  max_branches: Size,
  // These are in the order of their tracks' first detections, which is also that of their ids.
  trees: List<Tree<State>> = [],
  // The ways for their histories to divide in the open frames, in order of frame.
  forks: List<Fork> = [],
  // Those that the last search chose.
  pub readonly divisions: List<Division> = [],
  // The frames that are open are first_open..horizon.frame_count.
  pub readonly first_open: Size = 0,
  next_track: TrackId = 0,
  // The latest frame in which a tree had more ways to grow or to divide than max_branches allows.
  last_trimmed: Size? = none,
  // The labels of every frame so far, settled or not.
  pub readonly labels: ProofOnly<List<List<Label>>> = proof_only([]),
}
  claim @first_open <= @horizon.frame_count and @horizon.frame_count == @labels.size
  claim keeps_track_rules(0, @labels, @horizon.max_missed)
    and respects_closings(@labels, @horizon.closed)
  claim every tree in @trees { is_sound(tree, @labels, @first_open, @horizon) }
  claim every id, frame in @horizon.closed { id.frame < frame <= @horizon.frame_count }

  claim every fork in @forks { is_timely(fork.last, fork.frame, @first_open, @horizon) }
  claim every division in @divisions {
    is_timely(division.last, division.frame, @first_open, @horizon)
  }

  // A settled track has at most one tree, and its id is never given out again.
  claim every later in 0..@trees.size {
    every at in 0..later {
      not @trees[at].is_settled
        or not @trees[later].is_settled
        or @trees[at].track != @trees[later].track
    }
  }
  claim every id: DetectionId {
    if id.frame < @first_open and label_in(0, @labels, id) is some(track) { track < @next_track }
  }

// Whether a reading is known to be the cheapest of those that agree with what was settled before.
// One that isn't still keeps every rule about tracks. If several doubts apply, it's the last of
// them.
pub type Certainty =
  | cheapest
  // The costs span too many digits to add up exactly, so any choice among the smaller ones may have
  // gone wrong, however clear it was.
  | costs_rounded
  // Histories were dropped because of Settings.max_branches.
  | histories_dropped
  // The search reached Settings.search_effort.
  | search_cut_short

pub fn Forest.new(max_missed: Size, max_branches: Size) -> Forest<State> {
  claim result.horizon.max_missed == max_missed
    and result.first_open == 0
    and result.labels.is_empty()
  claim result.horizon.closed.is_empty()

  Forest { horizon: Horizon { max_missed }, max_branches }
}

// Whether the trees have every possible history of the open frames.
fn Forest.is_complete(self) -> Bool { not (@last_trimmed is some(frame) and frame >= @first_open) }

// Stops any frame that's added from now on from continuing this detection.
internal fn Forest.close(edit self, id: DetectionId) {
  proved require id.frame < @labels.size

  @horizon.close(id)
}
