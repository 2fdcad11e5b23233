// How much a tree may grow in one frame, and which trees have to share that.

import ./fork { Fork }
import ./total { Total, greatest_or_zero }
import ./tree { History, Tree }

// How many more links and divisions may be kept in this frame, and how many more pairs tried.
pub data Allowance { links: Size, divisions: Size, pairs: Int }

// The pairs go up as the square of the possible daughters, so even trying them needs a limit.
const pairs_per_branch = 100

pub fn Allowance.new(max_branches: Size) -> Allowance {
  Allowance { links: max_branches, divisions: max_branches, pairs: max_branches * pairs_per_branch }
}

// The tree at this position grows next, out of a new allowance or what the one before it left.
pub data Turn { tree: Size, has_new_allowance: Bool = true }

// Gives each tree one turn. The daughters who weren't in the last reading have the first round.
// Those who descend from the same track share one allowance, or each generation would multiply the
// work. The other trees needn't share, since there are no more of them than detections.
pub fn rounds_of<State: Owned>(forks: [Fork], trees: [Tree<State>]) -> [List<Turn>; 2] {
  claim every tree in 0..trees.size {
    any round in result { has_turn(round, tree) }
  }

  var first = List<Turn>(), is_in_first = List.filled(trees.size, false)
  for group in unchosen_daughters(forks, trees) {
    invariant every at, is_in in is_in_first {
      if is_in { has_turn(first, at) }
    }

    for done, tree in group {
      invariant every at, is_in in is_in_first {
        if is_in { has_turn(first, at) }
      }

      first.push(Turn { tree, has_new_allowance: done == 0 })
      is_in_first[tree] = true
    }
  }

  var second = List<Turn>()
  for tree in 0..trees.size {
    invariant every done in 0..tree { is_in_first[done] or has_turn(second, done) }

    if not is_in_first[tree] { second.push(Turn { tree }) }
  }

  [first, second]
}

// The daughters who weren't in the last reading, in groups that descend from the same track. In
// each, those come first whose histories save most, counting their ancestors'.
fn unchosen_daughters<State: Owned>(forks: [Fork], trees: [Tree<State>]) -> List<List<Size>> {
  var descents = Map<Size, Descent>()
  for fork in forks {
    History { tree, node } = fork.mother
    var descent = descents.get(tree) else Descent { ancestor: tree, saving: Total(0.0) }
    descent.saving = descent.saving.plus(trees[tree].saving_up_to(node)).plus(fork.saving)
    for at in fork.daughters {
      if trees[at].track is not none { continue }
      edit best = descents.get_or_insert(at, descent)
      if descent.saving.exceeds(best.saving) { best = descent }
    }
  }

  var ranks = descents.map((at, descent) => {
    saving = descent.saving.plus(greatest_or_zero(trees[at].savings_of_links()))
    (descent.ancestor, saving.negated().sort_key(), at)
  })

  ranks.sort_by(rank => rank)
  ranks.chunks_by(rank => rank.0).map(group => group.map(rank => rank.2))
}

// A daughter's nearest ancestor that isn't an unchosen daughter, and what's saved from there to her
// birth.
data Descent { ancestor: Size, saving: Total }

// The claims are written in terms of this definition, which is never compiled.
pub spec fn has_turn(round: [Turn], tree: Int) -> Bool {
  any turn in round { turn.tree == tree }
}
