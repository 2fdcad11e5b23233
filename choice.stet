// A choice of at most one history from each tree. It only takes a history whose detections are
// free, so the rules about tracks hold whatever the search proposes.

import ./reading { DetectionId, Label, label_in }
import ./tree { Tree, takes }

pub type Choice {
  pub readonly first_open: Size,
  // By tree.
  pub readonly histories: List<Size?>,
  // For each detection in the open frames, the position of the tree whose history has it.
  pub readonly owners: List<List<Size?>>,
  // Scratch space.
  ids: List<DetectionId> = [],
}

// Starts with nothing chosen.
pub fn Choice.new(first_open: Size, frames: [List<Label>], tree_count: Size) -> Choice {
  claim result.first_open == first_open and have_same_sizes(result.owners, frames)
  claim result.histories.size == tree_count and result.histories.all(each => each is none)
  claim every id: DetectionId { result.owner(id) is none }

  Choice {
    first_open,
    histories: List<Size?>.filled(tree_count, none),
    owners: frames.map(frame => List<Size?>.filled(frame.size, none)),
  }
}

// Takes a history of the tree at this position, unless the tree has one already or a rival has one
// of its detections. Returns whether it did.
internal fn Choice.offer<State: Owned>(
  edit self,
  trees: [Tree<State>],
  at: Size,
  history: Size,
) -> Bool {
  proved require at < trees.size and history < trees[at].nodes.size
  proved require @is_true_of(trees) and trees[at].has_settled_before(@first_open)
  claim @is_true_of(trees)
    and @first_open == old @first_open
    and have_same_sizes(@owners, old @owners)
  claim @histories
    == if result { (old @histories).with_item_at(at, history) } else { old @histories }
  claim result == not (old self).is_in_the_way(trees, at, history)
  claim every id: DetectionId {
    (old self).owner(id) is none or @owner(id) == (old self).owner(id)
  }

  if @histories[at] is not none { return false }

  // Looking at its last detection first usually saves listing them all.
  last = trees[at].nodes[history].detection
  if last.frame >= @first_open and @owners[last.frame - @first_open][last.index] is not none {
    return false
  }

  trees[at].list_open_detections(history, edit @ids)
  if @ids.any(id => @owners[id.frame - @first_open][id.index] is not none) { return false }

  spec before = @owners
  for done, id in @ids {
    invariant every each: DetectionId {
      label_in(@first_open, @owners, each)
        == if @ids[..done].has(each) { some(at) } else { label_in(@first_open, before, each) }
    }

    @owners[id.frame - @first_open][id.index] = at
  }

  @histories[at] = history
  true
}

// The claims are written in terms of these definitions, which are never compiled.

pub spec fn Choice.owner(self, id: DetectionId) -> Size? { label_in(@first_open, @owners, id) }

// Each open detection's owner is the one tree whose chosen history has it.
pub spec fn Choice.is_true_of<State: Owned>(self, trees: [Tree<State>]) -> Bool {
  @histories.size == trees.size
    and (every at, chosen in @histories {
      if chosen is some(history) { history < trees[at].nodes.size }
    })
    and (every id: DetectionId {
      if @owner(id) is some(at) {
        at < trees.size and @histories[at] is some(history) and takes(trees[at].nodes, history, id)
      }
    })
    and every at, chosen in @histories {
      every id: DetectionId {
        if chosen is some(history)
            and takes(trees[at].nodes, history, id)
            and id.frame >= @first_open {
          @owner(id) == at
        }
      }
    }
}

// Whether the tree has a history already, or one of this history's detections has an owner.
pub spec fn Choice.is_in_the_way<State: Owned>(
  self,
  trees: [Tree<State>],
  at: Int,
  history: Int,
) -> Bool {
  0 <= at < trees.size
    and at < @histories.size
    and (@histories[at] is not none or any id: DetectionId {
      takes(trees[at].nodes, history, id) and @owner(id) is not none
    })
}

pub spec fn have_same_sizes(these: [List<Label>], those: [List<Label>]) -> Bool {
  these.size == those.size and every at in 0..these.size { these[at].size == those[at].size }
}
