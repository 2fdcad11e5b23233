// The definitions that forest.stet's claims are written in, and the lemma that proves the rules.

part of forest

// The trees' chosen histories are what the labels say, so a frame can be settled.
pub spec fn Forest.is_labeled(self) -> Bool {
  have_different_tracks(@trees) and every tree in @trees {
    labels_its_history(tree, @labels) and labels_nothing_else(tree, @labels, @first_open)
  }
}

pub spec fn unlabeled(count: Int) -> [Label] { range_list(0, count).map(_ => none) }

// A tree has only real detections, and links that are short enough and respect what's closed. A
// settled one's root is the last settled detection of its track.
spec fn is_sound<State: Owned>(
  tree: Tree<State>,
  labels: [List<Label>],
  first_open: Int,
  horizon: Horizon,
) -> Bool {
  tree.has_settled_before(first_open)
    and has_short_gaps(tree.nodes, horizon.max_missed)
    and has_no_closed_link(tree.nodes, horizon.closed)
    and (every node in tree.nodes { has_detection(0, labels, node.detection) })
    and (not tree.is_settled or label_in(0, labels, tree.nodes[0].detection) == tree.track)
    and every id: DetectionId {
      if tree.is_settled and id.frame < first_open and label_in(0, labels, id) == tree.track {
        id.frame <= tree.nodes[0].detection.frame
      }
    }
}

spec fn labels_its_history<State: Owned>(tree: Tree<State>, labels: [List<Label>]) -> Bool {
  every id: DetectionId {
    if tree.track is not none and takes(tree.nodes, tree.chosen, id) {
      label_in(0, labels, id) == tree.track
    }
  }
}

spec fn labels_nothing_else<State: Owned>(
  tree: Tree<State>,
  labels: [List<Label>],
  first_open: Int,
) -> Bool {
  every id: DetectionId {
    if tree.track is not none and id.frame >= first_open and label_in(0, labels, id) == tree.track {
      takes(tree.nodes, tree.chosen, id)
    }
  }
}

spec fn have_different_tracks<State: Owned>(trees: [Tree<State>]) -> Bool {
  every later in 0..trees.size {
    every at in 0..later {
      trees[at].track is none or trees[at].track != trees[later].track
    }
  }
}

// If the open frames are given new labels that come from the trees' chosen histories, they keep the
// rules, and respect what's closed.
proof fn histories_keep_track_rules<State: Owned>(
  trees: [Tree<State>],
  before: [List<Label>],
  after: [List<Label>],
  first_open: Int,
  horizon: Horizon,
) {
  require keeps_track_rules(0, before, horizon.max_missed), have_different_tracks(trees)
  require respects_closings(before, horizon.closed),
    every id, frame in horizon.closed { id.frame < frame }
  require every id: DetectionId {
    if id.frame < first_open { label_in(0, after, id) == label_in(0, before, id) }
  }

  require every tree in trees {
    is_sound(tree, after, first_open, horizon) and labels_its_history(tree, after)
  }

  require every id: DetectionId {
    if id.frame >= first_open and label_in(0, after, id) is some(track) {
      any tree in trees { tree.track == track and takes(tree.nodes, tree.chosen, id) }
    }
  }

  require every tree in trees {
    every id: DetectionId {
      tree.is_settled
        or tree.track is none
        or id.frame >= first_open
        or label_in(0, after, id) != tree.track
    }
  }

  claim keeps_track_rules(0, after, horizon.max_missed) and respects_closings(after, horizon.closed)

  prove every tree in trees {
    every id: DetectionId {
      every earlier: DetectionId {
        if tree.track is some(track)
            and takes(tree.nodes, tree.chosen, id)
            and id.frame >= first_open
            and label_in(0, after, earlier) == track
            and earlier != id
            and earlier.frame <= id.frame {
          earlier.frame < id.frame
            and was_seen_lately(0, after, track, id.frame, horizon.max_missed)
        }
      }
    }
  } by {
    history_is_a_track(tree.nodes, tree.chosen, horizon.max_missed)
  }

  // A closed detection with an open one after it is either in the chosen history, or before its
  // root.
  prove every tree in trees {
    every id: DetectionId {
      every later: DetectionId {
        if tree.track is some(track)
            and takes(tree.nodes, tree.chosen, later)
            and horizon.closed.get(id) is some(frame)
            and label_in(0, after, id) == track
            and later.frame >= frame {
          any next: DetectionId {
            label_in(0, after, next) == track and id.frame < next.frame < frame
          }
        }
      }
    }
  } by {
    history_is_a_track(tree.nodes, tree.chosen, horizon.max_missed)
    history_is_of_nodes(tree.nodes, tree.chosen)
    history_respects_closings(tree.nodes, tree.chosen, horizon.closed)
  }
}

// Whether the list has a beginning of each of a tree's histories that gains something.
spec fn Forest.has_gainful_histories(self, histories: [History], at: Int) -> Bool {
  tree = @trees.get(at) else return true
  tree.is_daughter or every node in 0..tree.nodes.size {
    if tree.gain(node, @horizon).exceeds(Total(0.0)) {
      any history in histories {
        history.tree == at and begins(tree.nodes, history.node, node)
      }
    }
  }
}

// Whether the last search chose to end a settled track by dividing.
spec fn Forest.divides(self, tree: Tree<State>) -> Bool {
  tree.is_settled and any division in @divisions { division.mother == tree.track }
}

// Daughters are first seen in an open frame that's in reach of their mother's last detection, and
// that was added before any closing of it.
spec fn is_timely(last: DetectionId, frame: Int, first_open: Int, horizon: Horizon) -> Bool {
  first_open <= frame < horizon.frame_count
    and 0 <= frame - last.frame - 1 <= horizon.max_missed
    and if horizon.closed.get(last) is some(closing) { frame < closing }
}

// Whether one of a history's open detections is in some track.
spec fn Forest.has_labeled_detection(self, tree: Tree<State>, history: Int) -> Bool {
  any id: DetectionId {
    takes(tree.nodes, history, id)
      and id.frame >= @first_open
      and label_in(0, @labels, id) is not none
  }
}

// Whether a tree has nothing but this detection of the newest frame, and gains by taking it.
// Nothing in that frame is closed yet.
pub spec fn Forest.has_start_that_gains(self, index: Int) -> Bool {
  (any tree in @trees { is_start_that_gains(tree, @labels.size - 1, index) })
    and every id, _ in @horizon.closed { id.frame < @labels.size - 1 }
}

spec fn is_start_that_gains<State: Owned>(tree: Tree<State>, frame: Int, index: Int) -> Bool {
  tree.nodes is [root]
    and root.detection.frame == frame
    and root.detection.index == index
    and tree.gain_as_start().exceeds(Total(0.0))
}

spec fn Forest.has_child(self, at: Int, parent: Size, id: DetectionId) -> Bool {
  @trees.get(at) is some(tree)
    and any node in tree.nodes { node.parent == parent and node.detection == id }
}

// Each is a node of one of the trees, and isn't a settled root.
spec fn Forest.are_candidates(self, histories: [History]) -> Bool {
  every history in histories {
    @trees.get(history.tree) is some(tree)
      and history.node < tree.nodes.size
      and (history.node > 0 or not tree.is_settled)
  }
}

// It's a choice among these trees' candidates, for frames of these sizes.
spec fn Forest.can_adopt(self, choice: Choice, labels: [List<Label>]) -> Bool {
  choice.is_true_of(@trees)
    and choice.first_open == @first_open
    and have_same_sizes(choice.owners, labels)
}

// A growth fits its tree, and has every link unless it was trimmed.
spec fn is_growth_of<C: Costs>(
  growth: Growth<C.State>,
  forest: Forest<C.State>,
  at: Int,
  costs: C,
  frame: Frame<C.Detection>,
) -> Bool {
  tree = forest.trees.get(at) else return false
  growth.fits(tree.nodes, frame.detections.size, forest.horizon)
    and has_every_link(growth, tree.nodes, costs, frame, forest.horizon)
}

// There's a place for each tree, and those that are filled have its growth.
spec fn are_growths_of<C: Costs>(
  by_tree: [Growth<C.State>?],
  forest: Forest<C.State>,
  costs: C,
  frame: Frame<C.Detection>,
) -> Bool {
  by_tree.size == forest.trees.size and every at, place in by_tree {
    if place is some(growth) { is_growth_of(growth, forest, at, costs, frame) }
  }
}

spec fn have_grown<State: Owned>(by_tree: [Growth<State>?], turns: [Turn]) -> Bool {
  every turn in turns { turn.tree < by_tree.size and by_tree[turn.tree] is not none }
}
