// Chooses at most one history from each tree, and labels the open frames from them.

part of forest

// Searches for the cheapest set of histories that share no detection, and gives the detections of
// the open frames their labels from it.
internal fn Forest.relabel(edit self, edit labels: List<List<Label>>, effort: Size) -> Certainty {
  proved require have_same_sizes(labels, @labels[@first_open..])
  claim have_same_sizes(labels, old labels) and @labels == (old @labels)[..old @first_open] + labels
  claim identical(@horizon, old @horizon) and @first_open == old @first_open
  claim @is_labeled()
  claim if result is :cheapest | :costs_rounded { @is_complete() }

  // A history that would save something is only passed over for another or for a division, unless
  // it's of a daughter who isn't born.
  claim every tree in @trees {
    every at in 0..tree.nodes.size {
      if tree.gain(at, @horizon).exceeds(Total(0.0))
          and not (tree.is_daughter and tree.track is none) {
        tree.chosen != 0 or @has_labeled_detection(tree, at) or @divides(tree)
      }
    }
  }

  // So a start that gains something by itself isn't left as noise.
  claim every index: Size {
    if (old self).has_start_that_gains(index) and old @first_open < old @labels.size {
      index < labels[labels.size - 1].size and labels[labels.size - 1][index] is not none
    }
  }

  (histories, proposal, certainty) = @search(labels, effort)
  forks = proposal.forks.map(at => @forks[at])
  choice = @choose(histories, proposal.histories, forks, labels)

  // Each history that gains was blocked. If that was by its own tree's choice and the tree isn't
  // settled, the root that they share has a label.
  spec trees = @trees
  prove every at, tree in trees {
    every node in 0..tree.nodes.size {
      if tree.gain(node, @horizon).exceeds(Total(0.0)) and not tree.is_daughter {
        choice.is_in_the_way(trees, at, node)
      }
    }
  }

  prove every at, tree in trees {
    if choice.histories[at] is not none and not tree.is_settled {
      choice.owner(tree.nodes[0].detection) is not none
    }
  } by {
    history_is_of_nodes(tree.nodes, choice.histories[at] else 0)
  }

  prove every tree in trees {
    every node in 0..tree.nodes.size { takes(tree.nodes, node, tree.nodes[0].detection) }
  }

  labels = @adopt(choice)
  @divisions = forks.map(fork => fork.as_division(@trees))
  certainty
}

// Gives the histories that could be in a cheapest reading, apart from daughters', and what the
// search chose.
fn Forest.search(
  self,
  labels: [List<Label>],
  effort: Size,
) -> (List<History>, Proposal, Certainty) {
  claim @are_candidates(result.0)
  claim every at in 0..@trees.size { @has_gainful_histories(result.0, at) }
  claim if result.2 is :cheapest | :costs_rounded { @is_complete() }

  var items = Items(@first_open, labels.map(frame => frame.size), @trees.size)
  var problem = Problem<Total>.new(items.count(with_births: not @forks.is_empty()))
  (histories, has_doubtful_gain) = @add_histories(edit problem, edit items)
  moves = Moves<State>.new(edit problem, items, histories, @trees, @forks, @horizon)
  answer = Strategy { hints: moves, effort, is_complete: @is_complete() }.best_packing(problem)
  certainty: Certainty = if answer.gave_up {
    :search_cut_short
  } else if not @is_complete() {
    :histories_dropped
  } else if answer.is_rounded or has_doubtful_gain or moves.has_doubtful_gain {
    :costs_rounded
  } else {
    :cheapest
  }

  proposal = moves.proposal(answer.names)
  (histories, proposal, certainty)
}

// Takes the histories that the search proposed and those that lead to its forks, and then any
// others that there's room for, which there may be if it was cut short.
fn Forest.choose(
  self,
  histories: [History],
  proposed: [History],
  forks: [Fork],
  labels: [List<Label>],
) -> Choice {
  proved require @are_candidates(histories)
  claim @can_adopt(result, labels)
  claim every history in histories { result.is_in_the_way(@trees, history.tree, history.node) }

  // A settled track's root is only taken so that it can divide there.
  claim every at, tree in @trees {
    if tree.is_settled and result.histories[at] == 0 {
      any fork in forks { fork.mother.tree == at }
    }
  }

  var choice = Choice(@first_open, labels, @trees.size)
  for done, history in proposed + forks.map(fork => fork.mother) {
    tree = @trees[history.tree]
    is_candidate = history.node < tree.nodes.size
      and (history.node > 0 or not tree.is_settled or done >= proposed.size)
    if not (is_candidate and choice.offer(@trees, history.tree, history.node)) {
      panic("the search's histories are candidates, and share no tree or detection")
    }
  }

  for history in histories { _ = choice.offer(@trees, history.tree, history.node) }

  choice
}

// Records the choice in the trees, numbers the new tracks, and returns the open frames' labels.
fn Forest.adopt(edit self, choice: Choice) -> List<List<Label>> {
  proved require @can_adopt(choice, @labels[@first_open..])
  claim have_same_sizes(result, choice.owners)
    and @labels == (old @labels)[..old @first_open] + result
  claim identical(@horizon, old @horizon) and @first_open == old @first_open
  claim @is_labeled()
  claim @trees.size == old @trees.size and @last_trimmed == old @last_trimmed
  claim every at, tree in @trees {
    was = (old @trees)[at]
    identical(tree.nodes, was.nodes)
      and tree.is_settled == was.is_settled
      and tree.is_daughter == was.is_daughter
      and tree.chosen == (choice.histories[at] else 0)
  }

  claim every id: DetectionId {
    if choice.owner(id) is not none {
      id.frame >= @first_open and label_in(0, @labels, id) is not none
    }
  }

  spec before = @trees
  var next_track = @next_track
  for at, edit tree in @trees {
    invariant every done in 0..at {
      now = @trees[done]
      identical(now.nodes, before[done].nodes)
        and now.is_settled == before[done].is_settled
        and now.is_daughter == before[done].is_daughter
        and now.chosen == (choice.histories[done] else 0)
        and if now.is_settled {
          now.track == before[done].track
        } else if now.track is some(track) {
          @next_track <= track < next_track and choice.histories[done] is not none
        } else {
          choice.histories[done] is none
        }
    }

    invariant have_different_tracks(@trees[..at])

    history = choice.histories[at]
    tree.choose(history else 0, history.map(_ => next_track))
    if history is not none and not tree.is_settled { next_track += 1 }
  }

  labels = choice.owners.map(frame => frame.map(owner => if owner is some(at) {
    @trees[at].track
  } else {
    none
  }))

  spec all = @labels[..@first_open] + labels

  // The settled frames keep their labels, and each open label comes from a chosen history.
  prove every id: DetectionId {
    if id.frame < @first_open { label_in(0, all, id) == label_in(0, @labels, id) }
  }

  prove every id: DetectionId {
    if id.frame >= @first_open {
      label_in(0, all, id) == if choice.owner(id) is some(at) { @trees[at].track } else { none }
    }
  }

  prove every tree in @trees { is_sound(tree, all, @first_open, @horizon) }
  prove every tree in @trees { labels_its_history(tree, all) } by {
    history_is_of_nodes(tree.nodes, tree.chosen)
  }

  proof histories_keep_track_rules(@trees, @labels, all, @first_open, @horizon)
  @labels = proof_only(all)
  labels
}

// Adds the candidates of the trees that aren't daughters to an empty problem. Each one's name is
// its position in the list of histories. It also says whether rounding has left any gain in doubt.
fn Forest.add_histories(
  self,
  edit problem: Problem<Total>,
  edit items: Items,
) -> (List<History>, Bool) {
  claim @are_candidates(result.0)
  claim every at in 0..@trees.size { @has_gainful_histories(result.0, at) }

  var histories = List<History>()
  var used = List<u32>()
  var has_doubtful_gain = false
  for at, tree in @trees {
    invariant every done in 0..at { @has_gainful_histories(histories, done) }

    if tree.is_daughter { continue }
    gains = tree.gains(@horizon)
    if gains.any(gain => gain.is_doubtful_gain()) { has_doubtful_gain = true }
    worthwhile = tree.worthwhile_histories(gains)
    spec before = histories
    for done, node in worthwhile {
      invariant histories
        == before + worthwhile[..done].map(each => History { tree: at, node: each })

      items.list(tree, at, node, edit used)
      problem.add(histories.size, gains[node], used, is_spare: tree.nodes[node].is_spare)
      histories.push(History { tree: at, node })
    }
  }

  (histories, has_doubtful_gain)
}
