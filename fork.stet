// The divisions that are still possible, which tie a forest's trees together into families.

import ./reading { DetectionId, Division, TrackId }
import ./total { Total }
import ./tree { History, Tree }

// A way for a history to end by dividing. Each daughter has a tree of her own, which is shared by
// all the forks of that history that have her, since her state doesn't depend on her sister.
pub data Fork {
  mother: History,
  // The mother's last detection, and the frame in which the daughters are first seen.
  last: DetectionId,
  frame: Size,
  // The positions of their trees, in the frame's order.
  daughters: [Size; 2],
  // What dividing saves, compared with leaving both first detections as noise. That counts the
  // misses before it.
  saving: Total,
}

// Whether the last search chose it.
pub fn Fork.is_chosen<State: Owned>(self, trees: [Tree<State>]) -> Bool {
  @daughters.all(at => trees[at].track is not none)
}

pub fn Fork.as_division<State: Owned>(self, trees: [Tree<State>]) -> Division {
  Division {
    mother: track_of(trees[@mother.tree]),
    last: @last,
    daughters: [track_of(trees[@daughters[0]]), track_of(trees[@daughters[1]])],
    frame: @frame,
  }
}

fn track_of<State: Owned>(tree: Tree<State>) -> TrackId {
  tree.track else panic("a chosen fork's trees are chosen")
}

// Gives the forks that are left once the trees have settled the frame before `first_open`, which
// moved their nodes. Of the trees that are marked in `is_kept`, it unmarks each mother whose
// division is now settled, and each daughter who can no longer be born. The positions in the answer
// are those among the trees that are still marked.
pub fn settle_forks<State: Owned>(
  forks: [Fork],
  trees: [Tree<State>],
  first_open: Size,
  node_moves: Map<Size, List<Size?>>,
  edit is_kept: [Bool],
) -> List<Fork> {
  claim every at, now in is_kept {
    if now { (old is_kept)[at] }
  }

  claim every fork in result {
    fork.frame >= first_open
      and any was in forks { was.last == fork.last and was.frame == fork.frame }
  }

  if forks.is_empty() { return [] }

  var left = List<Fork>(), may_live = trees.map(tree => not tree.is_daughter)
  for fork in forks {
    invariant every kept in left {
      kept.frame >= first_open
        and any was in forks { was.last == kept.last and was.frame == kept.frame }
    }

    History { tree, node } = fork.mother
    if fork.frame < first_open {
      if fork.is_chosen(trees) { may_live[tree] = false }
    } else if is_kept[tree] and may_live[tree] {
      moved = if node_moves.get(tree) is some(moves) { moves[node] else continue } else { node }
      left.push(Fork { ..fork, mother: History { tree, node: moved } })
      for at in fork.daughters { may_live[at] = true }
    }
  }

  var positions = List<Size>(), count = 0
  for at, edit mark in is_kept {
    mark = mark and may_live[at]
    positions.push(count)
    count += Int(mark)
  }

  left.map(fork => Fork {
    ..fork,
    mother: History { ..fork.mother, tree: positions[fork.mother.tree] },
    daughters: [positions[fork.daughters[0]], positions[fork.daughters[1]]],
  })
}
