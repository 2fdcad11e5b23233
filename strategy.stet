// Decides which searches to run for each cluster of a packing problem, and keeps their best answer.
//
// One search of the whole cluster is all that most need. A unison has so many ties that its voices
// are searched one at a time, and a search that's cut short is followed by some smaller ones.

import ./packing { Packing, Problem }
import ./search { Outcome, in_whole_numbers, rounded, search_cluster, search_each }
import ./total { Total }

// What a packing problem doesn't say about its candidates and its items.
pub trait Hints {
  // Whether a candidate is part of carrying on the last choice.
  is_fallback(self, name: Size) -> Bool

  // The shortest delay that would have left a candidate possible.
  delay_needed(self, name: Size) -> Int

  // An item's frame, if it's a detection.
  frame_of(self, item: u32) -> Size?
}

// The names of some candidates that share no item. No others gain more, unless the search gave up
// before it could rule that out, or some gains had to be rounded.
pub data Answer { names: List<Size> = [], gave_up: Bool = false, is_rounded: Bool = false }

pub data Strategy<H: Hints> {
  hints: read H,
  // Each search may take about as long as reading its candidates this many times.
  effort: Size,
  // Whether no candidates were left out of the problem, so that its best is the best of all.
  is_complete: Bool,
}

pub fn Strategy.best_packing(self, problem: Problem<Total>) -> Answer {
  var answer = Answer {}
  for given in take problem.clusters(_ => true) {
    // There's nothing to compare its gain with, so it mustn't count as rounded.
    if given.candidates is [only] {
      answer.names.push(only.name)
      continue
    }

    (cluster, is_exact) = in_whole_numbers(given)
    lanes = lanes_of(cluster)
    outcome = if @is_unison(cluster, lanes) {
      @pack_unison(cluster, lanes)
    } else {
      @pack_together(cluster, lanes)
    }

    answer.names.extend(outcome.packing.names)
    if outcome.gave_up { answer.gave_up = true }
    if not is_exact { answer.is_rounded = true }
  }

  answer
}

// The lanes go first and win ties, so that each voice goes as one would alone. Breaking those up to
// share out their items may gain a little more, but that's only done if it's sure to be the best of
// all. Any answer that isn't may be worse than carrying on the last choice.
fn Strategy.pack_unison(self, cluster: Problem<i128>, lanes: [Problem<i128>]) -> Outcome {
  var outcome = search_each(lanes, @effort)
  if @is_complete {
    whole = search_cluster(cluster, @effort)
    outcome.gave_up = whole.gave_up
    if not whole.gave_up {
      outcome.packing.keep_better(whole.packing)
      return outcome
    }
  }

  outcome.packing.keep_better(@pack_fallback(cluster))
  outcome
}

// Packs any cluster that isn't a unison. If it has lanes all the same, it's probably doubled parts
// that meet. An earlier attempt wins a tie with a later one.
fn Strategy.pack_together(self, cluster: Problem<i128>, lanes: [Problem<i128>]) -> Outcome {
  var outcome = if @is_complete or lanes.is_empty() {
    search_cluster(cluster, @effort)
  } else {
    @search_with_recent_spares(cluster)
  }

  if outcome.gave_up {
    outcome.packing.keep_better(search_each(lanes, @effort).packing)
    outcome.packing.keep_better(@pack_with_short_delays(cluster))
    outcome.packing.keep_better(@pack_fallback(cluster))
  }

  outcome
}

// Searches without the spares that need a longer delay than 1. Among doubled parts those are about
// half of the work and seldom any help, so they're only worth it to be sure of the best of all.
fn Strategy.search_with_recent_spares(self, cluster: Problem<i128>) -> Outcome {
  is_kept = cluster.candidates.map(each => not each.is_spare or @hints.delay_needed(each.name) <= 1)
  search_each(cluster.clusters(at => is_kept[at]), @effort)
}

// Searches just the candidates that a delay of 0 would have left, and then those that 1 would.
// They're far fewer, so this often finishes where the search of them all couldn't.
fn Strategy.pack_with_short_delays(self, cluster: Problem<i128>) -> Packing {
  needed = cluster.candidates.map(each => @hints.delay_needed(each.name))
  var best = Packing {}
  for delay in 0..=1 {
    if needed.all(each => each <= delay) { break }
    best.keep_better(search_each(cluster.clusters(at => needed[at] <= delay), @effort).packing)
  }

  best
}

// Packs greedily, starting with the candidates that carry on the last choice.
fn Strategy.pack_fallback(self, cluster: Problem<i128>) -> Packing {
  shares = cluster.candidates.map(each => if @hints.is_fallback(each.name) { 1.0 } else { 0.0 })
  rounded(cluster, shares)
}

// What a cluster falls into without its spares. There are none if most of it stays in one piece, as
// a crowd with a few ties does, since that would be as much work again.
fn lanes_of(cluster: Problem<i128>) -> List<Problem<i128>> {
  if not cluster.candidates.any(each => each.is_spare) { return [] }
  lanes = cluster.clusters(at => not cluster.candidates[at].is_spare)
  if lanes.all(lane => 2 * lane.size() <= cluster.size()) { lanes } else { [] }
}

// Whether the lanes are all alike, have all of the cluster's items between them, and are each one
// voice, with at most one detection in a frame. A lane with several parts in it won't do, since
// they may have been given the same twin where they meet, and then one of them needs a spare.
fn Strategy.is_unison(self, cluster: Problem<i128>, lanes: [Problem<i128>]) -> Bool {
  gains = lanes.map(lane => lane.candidates.map(each => each.gain))
  gains.all(each => each == gains[0])
    and lanes.sum(lane => lane.item_count) == cluster.item_count
    and lanes.all(lane => {
      frames = lane.outer_items.filter_map(item => @hints.frame_of(cluster.outer_items[item]))
      Set.of(frames).size == frames.size
    })
}
