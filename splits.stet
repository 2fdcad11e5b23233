// Finds the divisions that could pay, which are the only ones worth searching.

import ./fork { Fork }
import ./horizon { Horizon }
import ./total { Total, greatest_or_zero }
import ./tree { History, Tree }

// A fork and its position, and what it gains if both daughters stop at once. It has to beat the
// mother's stopping at the best beginning of her history, or none if no beginning gains anything.
pub data Split { position: Size, fork: Fork, gain: Total, beginning: Size?, to_beat: Total }

// What it gains if its daughters go on to gain this much, by the positions of their trees.
pub fn Split.gain_with(self, gain_of: fn(Size) -> Total) -> Total {
  @gain.plus(gain_of(@fork.daughters[0])).plus(gain_of(@fork.daughters[1]))
}

// What each history of a tree gains, and the most that it and its descendants could if they had no
// rivals.
pub data Outlook { gains: List<Total>, best: Total }

pub data Prospects {
  // For the tree of each mother and daughter.
  outlooks: Map<Size, Outlook>,
  // Those that could pay, and whose mothers may be born, in order of frame.
  splits: List<Split> = [],
  // For the tree of each of their daughters, the history of her mother.
  mothers: Map<Size, History> = Map(),
  has_doubtful_gain: Bool,
}

// The forks have to be in order of frame.
pub fn Prospects.new<State: Owned>(
  trees: [Tree<State>],
  forks: [Fork],
  horizon: Horizon,
) -> Prospects {
  outlooks = outlooks_without_dividing(trees, forks, horizon)
  has_doubtful_gain = outlooks.any((_, each) => each.gains.any(gain => gain.is_doubtful_gain()))
  var prospects = Prospects { outlooks, has_doubtful_gain }
  prospects.add_splits_that_could_pay(trees, forks, horizon)
  prospects.keep_splits_of_possible_mothers(trees)
  prospects
}

fn outlooks_without_dividing<State: Owned>(
  trees: [Tree<State>],
  forks: [Fork],
  horizon: Horizon,
) -> Map<Size, Outlook> {
  var outlooks = Map<Size, Outlook>()
  for fork in forks {
    for at in [fork.mother.tree, fork.daughters[0], fork.daughters[1]] {
      if outlooks.has(at) { continue }
      gains = trees[at].gains(horizon)
      outlooks[at] = Outlook { best: greatest_or_zero(gains), gains }
    }
  }

  outlooks
}

// It also raises each mother's best to what dividing could gain her.
fn Prospects.add_splits_that_could_pay<State: Owned>(
  edit self,
  trees: [Tree<State>],
  forks: [Fork],
  horizon: Horizon,
) {
  // The latest come first, so that a daughter's best is known by the time that her mother needs it.
  for position, fork in reverse forks {
    History { tree, node } = fork.mother
    (beginning, to_beat) = trees[tree].best_beginning(node, @outlooks[tree].gains)
    split = Split { position, fork, gain: gain_of(fork, trees, horizon), beginning, to_beat }
    at_best = @gain_at_best(split)
    if at_best.is_doubtful_gain() { @has_doubtful_gain = true }
    if at_best.exceeds(to_beat) { @splits.push(split) }

    edit outlook = @outlooks[tree]
    if at_best.exceeds(outlook.best) { outlook.best = at_best }
  }

  @splits.reverse()
}

// What a fork gains if both daughters stop at once.
fn gain_of<State: Owned>(fork: Fork, trees: [Tree<State>], horizon: Horizon) -> Total {
  var gain = trees[fork.mother.tree].gain_before_ending(fork.mother.node, horizon).plus(fork.saving)
  for at in fork.daughters {
    gain = gain.minus(trees[at].nodes[0].cost_of_stopping(horizon))
  }

  gain
}

// A daughter can only be a mother if an earlier split gives birth to her.
fn Prospects.keep_splits_of_possible_mothers<State: Owned>(edit self, trees: [Tree<State>]) {
  @splits.retain(split => {
    mother = split.fork.mother
    if trees[mother.tree].is_daughter and not @mothers.has(mother.tree) { return false }
    for at in split.fork.daughters { @mothers[at] = mother }
    true
  })
}

// What a split would gain if neither its daughters nor their descendants had any rivals.
pub fn Prospects.gain_at_best(self, split: Split) -> Total {
  split.gain_with(at => @outlooks[at].best)
}
