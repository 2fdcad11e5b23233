// The definitions that nursery.stet's claims are written in.

part of nursery

// All that it has begins in the next frame, and is in reach of a mother who isn't closed.
pub spec fn Nursery.fits(self, frame_size: Int, horizon: Horizon) -> Bool {
  (every tree in @daughters { is_seedling(tree, horizon.frame_count, frame_size) })
    and every fork in @forks {
      fork.frame == horizon.frame_count
        and 0 <= fork.frame - fork.last.frame - 1 <= horizon.max_missed
        and not horizon.closed.has(fork.last)
    }
}

// Whether a tree has nothing but a detection from this frame, and hasn't been chosen.
pub spec fn is_seedling<State: Owned>(tree: Tree<State>, frame: Int, frame_size: Int) -> Bool {
  tree.nodes.size == 1
    and tree.track is none
    and tree.nodes[0].detection.frame == frame
    and tree.nodes[0].detection.index < frame_size
}

// Whether this is the last detection of a history that has a possible daughter.
spec fn may_be_mother<State: Owned>(
  tree: Tree<State>,
  possible: [PossibleDaughter],
  id: DetectionId,
) -> Bool {
  any each in possible {
    each.parent < tree.nodes.size and tree.nodes[each.parent].detection == id
  }
}
