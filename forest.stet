// The trees of all the tracks that are alive or might be, and the choice of one history from each.

part forest/growing, forest/bad_numbers, proofs/forest

import ./allowance { rounds_of }
import ./choice { Choice, have_same_sizes }
import ./costs { BadNumber, Costs }
import ./frame { Frame, is_placed_by, measure, prepare }
import ./grower { Grower }
import ./horizon { Horizon }
import ./items { Items }
import ./fork { Fork, settle_forks }
import ./moves { Moves, Proposal }
import ./nursery { Nursery, is_seedling }
import ./packing { Problem }
import ./reading {
  DetectionId, Division, Label, TrackId, can_link, has_detection, keeps_track_rules, label_in,
  respects_closings, was_seen_lately,
}
import ./strategy { Strategy }
import ./total { Total }
import ./tree {
  Growth, History, Tree, begins, has_every_link, has_no_closed_link, history_respects_closings,
  has_short_gaps, history_is_a_track, history_is_of_nodes, is_allowed, plant, saving_alone, takes,
}

pub type Forest<State: Owned> {
  pub readonly horizon: Horizon,
  max_branches: Size,
  // These are in the order of their tracks' first detections, which is also that of their ids.
  trees: List<Tree<State>> = [],
  // The ways for their histories to divide in the open frames, in order of frame.
  forks: List<Fork> = [],
  // Those that the last search chose.
  pub readonly divisions: List<Division> = [],
  // The frames that are open are first_open..horizon.frame_count.
  pub readonly first_open: Size = 0,
  next_track: TrackId = 0,
  // The latest frame in which a tree had more ways to grow or to divide than max_branches allows.
  last_trimmed: Size? = none,
  // The labels of every frame so far, settled or not.
  pub readonly labels: ProofOnly<List<List<Label>>> = proof_only([]),
}
  claim @first_open <= @horizon.frame_count and @horizon.frame_count == @labels.size
  claim keeps_track_rules(0, @labels, @horizon.max_missed)
    and respects_closings(@labels, @horizon.closed)
  claim every tree in @trees { is_sound(tree, @labels, @first_open, @horizon) }
  claim every id, frame in @horizon.closed { id.frame < frame <= @horizon.frame_count }

  claim every fork in @forks { is_timely(fork.last, fork.frame, @first_open, @horizon) }
  claim every division in @divisions {
    is_timely(division.last, division.frame, @first_open, @horizon)
  }

  // A settled track has at most one tree, and its id is never given out again.
  claim every later in 0..@trees.size {
    every at in 0..later {
      not @trees[at].is_settled
        or not @trees[later].is_settled
        or @trees[at].track != @trees[later].track
    }
  }
  claim every id: DetectionId {
    if id.frame < @first_open and label_in(0, @labels, id) is some(track) { track < @next_track }
  }

// Whether a reading is known to be the cheapest of those that agree with what was settled before.
// One that isn't still keeps every rule about tracks. If several doubts apply, it's the last of
// them.
pub type Certainty =
  | cheapest
  // The costs span too many digits to add up exactly, so any choice among the smaller ones may have
  // gone wrong, however clear it was.
  | costs_rounded
  // Histories were dropped because of Settings.max_branches.
  | histories_dropped
  // The search reached Settings.search_effort.
  | search_cut_short

pub fn Forest.new(max_missed: Size, max_branches: Size) -> Forest<State> {
  claim result.horizon.max_missed == max_missed
    and result.first_open == 0
    and result.labels.is_empty()
  claim result.horizon.closed.is_empty()

  Forest { horizon: Horizon { max_missed }, max_branches }
}

// Whether the trees have every possible history of the open frames.
fn Forest.is_complete(self) -> Bool { not (@last_trimmed is some(frame) and frame >= @first_open) }

// Stops any frame that's added from now on from continuing this detection.
internal fn Forest.close(edit self, id: DetectionId) {
  proved require id.frame < @labels.size

  @horizon.close(id)
}

// Searches for the cheapest set of histories that share no detection, and gives the detections of
// the open frames their labels from it.
internal fn Forest.relabel(edit self, edit labels: List<List<Label>>, effort: Size) -> Certainty {
  proved require have_same_sizes(labels, @labels[@first_open..])
  claim have_same_sizes(labels, old labels) and @labels == (old @labels)[..old @first_open] + labels
  claim identical(@horizon, old @horizon) and @first_open == old @first_open
  claim @is_labeled()
  claim if result is :cheapest | :costs_rounded { @is_complete() }

  // A history that would save something is only passed over for another or for a division, unless
  // it's of a daughter who isn't born.
  claim every tree in @trees {
    every at in 0..tree.nodes.size {
      if tree.gain(at, @horizon).exceeds(Total(0.0))
          and not (tree.is_daughter and tree.track is none) {
        tree.chosen != 0 or @has_labeled_detection(tree, at) or @divides(tree)
      }
    }
  }

  // So a start that gains something by itself isn't left as noise.
  claim every index: Size {
    if (old self).has_start_that_gains(index) and old @first_open < old @labels.size {
      index < labels[labels.size - 1].size and labels[labels.size - 1][index] is not none
    }
  }

  (histories, proposal, certainty) = @search(labels, effort)
  forks = proposal.forks.map(at => @forks[at])
  choice = @choose(histories, proposal.histories, forks, labels)

  // Each history that gains was blocked. If that was by its own tree's choice and the tree isn't
  // settled, the root that they share has a label.
  spec trees = @trees
  prove every at, tree in trees {
    every node in 0..tree.nodes.size {
      if tree.gain(node, @horizon).exceeds(Total(0.0)) and not tree.is_daughter {
        choice.is_in_the_way(trees, at, node)
      }
    }
  }

  prove every at, tree in trees {
    if choice.histories[at] is not none and not tree.is_settled {
      choice.owner(tree.nodes[0].detection) is not none
    }
  } by {
    history_is_of_nodes(tree.nodes, choice.histories[at] else 0)
  }

  prove every tree in trees {
    every node in 0..tree.nodes.size { takes(tree.nodes, node, tree.nodes[0].detection) }
  }

  labels = @adopt(choice)
  @divisions = forks.map(fork => fork.as_division(@trees))
  certainty
}

// Gives the histories that could be in a cheapest reading, apart from daughters', and what the
// search chose.
fn Forest.search(
  self,
  labels: [List<Label>],
  effort: Size,
) -> (List<History>, Proposal, Certainty) {
  claim @are_candidates(result.0)
  claim every at in 0..@trees.size { @has_gainful_histories(result.0, at) }
  claim if result.2 is :cheapest | :costs_rounded { @is_complete() }

  var items = Items(@first_open, labels.map(frame => frame.size), @trees.size)
  var problem = Problem<Total>.new(items.count(with_births: not @forks.is_empty()))
  (histories, has_doubtful_gain) = @add_histories(edit problem, edit items)
  moves = Moves<State>.new(edit problem, items, histories, @trees, @forks, @horizon)
  answer = Strategy { hints: moves, effort, is_complete: @is_complete() }.best_packing(problem)
  certainty: Certainty = if answer.gave_up {
    :search_cut_short
  } else if not @is_complete() {
    :histories_dropped
  } else if answer.is_rounded or has_doubtful_gain or moves.prospects.has_doubtful_gain {
    :costs_rounded
  } else {
    :cheapest
  }

  proposal = moves.proposal(answer.names)
  (histories, proposal, certainty)
}

// Takes the histories that the search proposed and those that lead to its forks, and then any
// others that there's room for, which there may be if it was cut short.
fn Forest.choose(
  self,
  histories: [History],
  proposed: [History],
  forks: [Fork],
  labels: [List<Label>],
) -> Choice {
  proved require @are_candidates(histories)
  claim @can_adopt(result, labels)
  claim every history in histories { result.is_in_the_way(@trees, history.tree, history.node) }

  // A settled track's root is only taken so that it can divide there.
  claim every at, tree in @trees {
    if tree.is_settled and result.histories[at] == 0 {
      any fork in forks { fork.mother.tree == at }
    }
  }

  var choice = Choice(@first_open, labels, @trees.size)
  for done, history in proposed + forks.map(fork => fork.mother) {
    tree = @trees[history.tree]
    is_candidate = history.node < tree.nodes.size
      and (history.node > 0 or not tree.is_settled or done >= proposed.size)
    if not (is_candidate and choice.offer(@trees, history.tree, history.node)) {
      panic("the search's histories are candidates, and share no tree or detection")
    }
  }

  for history in histories { _ = choice.offer(@trees, history.tree, history.node) }

  choice
}

// Records the choice in the trees, numbers the new tracks, and returns the open frames' labels.
fn Forest.adopt(edit self, choice: Choice) -> List<List<Label>> {
  proved require @can_adopt(choice, @labels[@first_open..])
  claim have_same_sizes(result, choice.owners)
    and @labels == (old @labels)[..old @first_open] + result
  claim identical(@horizon, old @horizon) and @first_open == old @first_open
  claim @is_labeled()
  claim @trees.size == old @trees.size and @last_trimmed == old @last_trimmed
  claim every at, tree in @trees {
    was = (old @trees)[at]
    identical(tree.nodes, was.nodes)
      and tree.is_settled == was.is_settled
      and tree.is_daughter == was.is_daughter
      and tree.chosen == (choice.histories[at] else 0)
  }

  claim every id: DetectionId {
    if choice.owner(id) is not none {
      id.frame >= @first_open and label_in(0, @labels, id) is not none
    }
  }

  spec before = @trees
  var next_track = @next_track
  for at, edit tree in @trees {
    invariant every done in 0..at {
      now = @trees[done]
      identical(now.nodes, before[done].nodes)
        and now.is_settled == before[done].is_settled
        and now.is_daughter == before[done].is_daughter
        and now.chosen == (choice.histories[done] else 0)
        and if now.is_settled {
          now.track == before[done].track
        } else if now.track is some(track) {
          @next_track <= track < next_track and choice.histories[done] is not none
        } else {
          choice.histories[done] is none
        }
    }

    invariant have_different_tracks(@trees[..at])

    history = choice.histories[at]
    tree.choose(history else 0, history.map(_ => next_track))
    if history is not none and not tree.is_settled { next_track += 1 }
  }

  labels = choice.owners.map(frame => frame.map(owner => if owner is some(at) {
    @trees[at].track
  } else {
    none
  }))

  spec all = @labels[..@first_open] + labels

  // The settled frames keep their labels, and each open label comes from a chosen history.
  prove every id: DetectionId {
    if id.frame < @first_open { label_in(0, all, id) == label_in(0, @labels, id) }
  }

  prove every id: DetectionId {
    if id.frame >= @first_open {
      label_in(0, all, id) == if choice.owner(id) is some(at) { @trees[at].track } else { none }
    }
  }

  prove every tree in @trees { is_sound(tree, all, @first_open, @horizon) }
  prove every tree in @trees { labels_its_history(tree, all) } by {
    history_is_of_nodes(tree.nodes, tree.chosen)
  }

  proof histories_keep_track_rules(@trees, @labels, all, @first_open, @horizon)
  @labels = proof_only(all)
  labels
}

// Adds the candidates of the trees that aren't daughters to an empty problem. Each one's name is
// its position in the list of histories. It also says whether rounding has left any gain in doubt.
fn Forest.add_histories(
  self,
  edit problem: Problem<Total>,
  edit items: Items,
) -> (List<History>, Bool) {
  claim @are_candidates(result.0)
  claim every at in 0..@trees.size { @has_gainful_histories(result.0, at) }

  var histories = List<History>()
  var used = List<u32>()
  var has_doubtful_gain = false
  for at, tree in @trees {
    invariant every done in 0..at { @has_gainful_histories(histories, done) }

    if tree.is_daughter { continue }
    gains = tree.gains(@horizon)
    if gains.any(gain => gain.is_doubtful_gain()) { has_doubtful_gain = true }
    worthwhile = tree.worthwhile_histories(gains)
    spec before = histories
    for done, node in worthwhile {
      invariant histories
        == before + worthwhile[..done].map(each => History { tree: at, node: each })

      items.list(tree, at, node, edit used)
      problem.add(histories.size, gains[node], used, is_spare: tree.nodes[node].is_spare)
      histories.push(History { tree: at, node })
    }
  }

  (histories, has_doubtful_gain)
}

// Commits to the labels that `relabel` gave the oldest open frame, and drops every history that
// disagrees with them.
internal fn Forest.settle(edit self, labels: [Label]) {
  proved require @is_labeled() and @first_open < @labels.size and labels == @labels[@first_open]
  claim @labels == old @labels
    and @first_open == old @first_open + 1
    and identical(@horizon, old @horizon)

  var node_moves = Map<Size, List<Size?>>()
  spec before = @trees
  for at, edit tree in @trees {
    invariant every later in at..before.size { identical(@trees[later], before[later]) }
    invariant every done in 0..at {
      now = @trees[done]
      now.track == before[done].track
        and if now.is_settled or now.root().frame > @first_open {
          is_sound(now, @labels, @first_open + 1, @horizon)
        }
    }

    if tree.track is not none and tree.root().frame <= @first_open {
      moved_to = tree.settle(@first_open)
      if not @forks.is_empty() { node_moves[at] = moved_to }
    }
  }

  for index, label in labels {
    invariant every done in 0..index {
      if labels[done] is some(track) { track < @next_track }
    }

    if label is some(track) { @next_track = max(@next_track, track + 1) }
  }

  // A track is over once no open frame is in its reach, and a start that wasn't chosen is dropped.
  @first_open += 1
  var is_kept = @trees.map(tree => {
    tree.root().frame >= @first_open
      or (tree.is_settled and can_link(tree.root().frame, @first_open, @horizon.max_missed))
  })

  @forks = settle_forks(@forks, @trees, @first_open, node_moves, edit is_kept)
  @divisions.retain(division => division.frame >= @first_open)
  spec settled = @trees
  var done = 0
  @trees.retain(tree => {
    prove done < settled.size and identical(tree, settled[done])
    done += 1
    is_kept[done - 1]
  })
}
