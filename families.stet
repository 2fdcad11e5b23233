// Puts divisions into the packing problem, and reads them back from its answer.
//
// Listing whole families would multiply the two daughters' histories together, so a division and
// each daughter's histories are separate candidates. But a packing can't say that a daughter only
// goes on if she's born. So each daughter gets one more candidate, for staying unborn, which uses
// her tree and her birth, and gains the most that she could ever gain. A division uses her birth
// too, and gains that much extra to make up for displacing it. Then going on without being born is
// never better than staying unborn, and such histories can be dropped from any answer at no loss.

import ./fork { Fork }
import ./horizon { Horizon }
import ./items { Items }
import ./packing { Problem }
import ./total { Total, greatest_or_zero }
import ./tree { History, Tree }

// The candidates that are about divisions. Their names follow on from the problem's others.
pub type Families {
  first_name: Size,
  candidates: List<Candidate> = [],
  // For the tree of each daughter who may be born, the history of her mother.
  mothers: Map<Size, History> = Map(),
  // The trees of the divisions that were last chosen, as far as they're still worthwhile.
  carried_mothers: Set<Size> = Set(),
  carried_daughters: Set<Size> = Set(),
  pub readonly has_doubtful_gain: Bool,
}

type Candidate = divide(Split) | go_on(History, Total) | stay_unborn(Size)

// A fork and its position, and what it gains if both daughters stop at once. It has to beat the
// mother's stopping at the best beginning of her history, or none if no beginning gains anything.
data Split { position: Size, fork: Fork, gain: Total, beginning: Size?, to_beat: Total }

// What each history of a tree gains, and the most that it and its descendants could if they had no
// rivals.
data Outlook { gains: List<Total>, best: Total }

// The positions of the forks that the search chose, and the daughters' histories that don't end in
// one. If a mother turns out to be better off not dividing, her history is among those.
pub data Proposal { forks: List<Size> = [], histories: List<History> = [] }

// Adds the candidates to the problem. The forks have to be in order of frame.
pub fn add_families<State: Owned>(
  edit problem: Problem<Total>,
  edit items: Items,
  trees: [Tree<State>],
  forks: [Fork],
  horizon: Horizon,
) -> Families {
  var outlooks = Map<Size, Outlook>()
  for fork in forks {
    for at in [fork.mother.tree, fork.daughters[0], fork.daughters[1]] {
      if outlooks.has(at) { continue }
      gains = trees[at].gains(horizon)
      outlooks[at] = Outlook { best: greatest_or_zero(gains), gains }
    }
  }

  var has_doubtful_gain = outlooks.any((_, each) => each.gains.any(gain => gain.is_doubtful_gain()))

  // The latest come first, so that a daughter's best is known by the time that her mother needs it.
  var splits = List<Split>()
  for position, fork in reverse forks {
    mother = trees[fork.mother.tree]
    var gain = mother.gain_before_ending(fork.mother.node, horizon)
    gain = gain.plus(fork.saving)
    for at in fork.daughters {
      gain = gain.minus(trees[at].nodes[0].cost_of_stopping(horizon))
    }

    at_best = with_daughters(gain, fork, at => outlooks[at].best)
    if at_best.is_doubtful_gain() { has_doubtful_gain = true }
    edit outlook = outlooks[fork.mother.tree]
    (beginning, to_beat) = mother.best_beginning(fork.mother.node, outlook.gains)
    if at_best.exceeds(to_beat) {
      splits.push(Split { position, fork, gain, beginning, to_beat })
    }

    if at_best.exceeds(outlook.best) { outlook.best = at_best }
  }

  var families = Families { first_name: problem.candidates.size, has_doubtful_gain }
  var used = List<u32>()
  for split in reverse splits {
    fork = split.fork
    mother = fork.mother.tree
    if trees[mother].is_daughter and not families.mothers.has(mother) { continue }
    for at in fork.daughters { families.mothers[at] = fork.mother }
    if fork.is_chosen(trees) and families.is_carried(trees, mother) {
      families.carried_mothers.add(mother)
      families.carried_daughters.extend(fork.daughters)
    }

    items.list(trees[mother], mother, fork.mother.node, edit used)
    for at in fork.daughters {
      used.push(items.of_detection(trees[at].root()))
      if outlooks[at].best.exceeds(Total(0.0)) { used.push(items.of_birth(at)) }
    }

    at_best = with_daughters(split.gain, fork, at => outlooks[at].best)
    families.add(edit problem, :divide(split), at_best, used)
  }

  for at in families.mothers.keys() {
    Outlook { gains, best } = outlooks[at]
    if not best.exceeds(Total(0.0)) { continue }
    families.add(edit problem, :stay_unborn(at), best, [items.of_tree(at), items.of_birth(at)])
    for node in trees[at].worthwhile_histories(gains) {
      items.list(trees[at], at, node, edit used)
      families.add(edit problem, :go_on(History { tree: at, node }, gains[node]), gains[node], used)
    }
  }

  families
}

fn with_daughters(gain: Total, fork: Fork, gain_of: fn(Size) -> Total) -> Total {
  gain.plus(gain_of(fork.daughters[0])).plus(gain_of(fork.daughters[1]))
}

fn Families.add(
  edit self,
  edit problem: Problem<Total>,
  candidate: Candidate,
  gain: Total,
  items: [u32],
) {
  problem.add(@first_name + @candidates.size, gain, items, is_usual: candidate is :stay_unborn(_))
  @candidates.push(candidate)
}

// Whether a tree needs no division to start, or has one that's carried on from the last choice.
fn Families.is_carried<State: Owned>(self, trees: [Tree<State>], at: Size) -> Bool {
  not trees[at].is_daughter or @carried_daughters.has(at)
}

// Whether a candidate is part of carrying on the last choice. Those of different trees can only
// clash in the newest frame. `histories` are the problem's other candidates.
pub fn Families.is_fallback<State: Owned>(
  self,
  name: Size,
  histories: [History],
  trees: [Tree<State>],
  newest_frame: Size,
) -> Bool {
  history = histories.get(name) else match @candidates[name - @first_name] {
    :divide(split) => {
      return split.fork.is_chosen(trees) and @is_carried(trees, split.fork.mother.tree)
    }
    :stay_unborn(at) => return not @is_carried(trees, at)
    :go_on(of_daughter, _) => of_daughter
  }

  @is_carried(trees, history.tree)
    and not @carried_mothers.has(history.tree)
    and trees[history.tree].agrees_with_choice(history.node, newest_frame)
}

// The first frame in which a candidate, or the ancestors that it needs, has a detection that the
// last choice didn't give that track. `histories` are the problem's other candidates.
pub fn Families.departure<State: Owned>(
  self,
  name: Size,
  histories: [History],
  trees: [Tree<State>],
) -> Size? {
  var history = histories.get(name) else match @candidates[name - @first_name] {
    // If the division is new, so is one of the daughters.
    :divide(split) => {
      [first, second] = split.fork.daughters
      History { tree: if trees[first].track is none { first } else { second }, node: 0 }
    }
    :stay_unborn(_) => return none
    :go_on(of_daughter, _) => of_daughter
  }

  var frame: Size? = none
  loop {
    frame = trees[history.tree].departure(history.node) else frame
    history = @mothers.get(history.tree) else return frame
  }
}

// Reads the search's answer, passing over the names of the problem's other candidates.
pub fn Families.proposal<State: Owned>(self, names: [Size], trees: [Tree<State>]) -> Proposal {
  var stops = Map<Size, Size>(), gains = Map<Size, Total>(), splits = List<Split>()
  for name in names.filter(name => name >= @first_name).sorted() {
    match @candidates[name - @first_name] {
      :divide(split) => splits.push(split)
      :go_on(history, gain) => (stops[history.tree], gains[history.tree]) = (history.node, gain)
      :stay_unborn(_) => {}
    }
  }

  // A division that doesn't pay can be in the answer if it's tied, or if the search was cut short.
  var paying = List<Split>()
  for split in reverse splits {
    mother = split.fork.mother.tree
    gain = with_daughters(split.gain, split.fork, at => gains.get(at) else Total(0.0))
    if gain.exceeds(split.to_beat) {
      paying.push(split)
      gains[mother] = gain
    } else if split.beginning is some(node) {
      (stops[mother], gains[mother]) = (node, split.to_beat)
    }
  }

  var proposal = Proposal {}, born = Set<Size>()
  for split in reverse paying {
    fork = split.fork
    mother = fork.mother.tree
    if trees[mother].is_daughter and not born.has(mother) { continue }
    proposal.forks.push(split.position)
    born.extend(fork.daughters)
    stops.swap_remove(mother)
    for at in fork.daughters { _ = stops.get_or_insert(at, 0) }
  }

  for at, node in stops {
    if not trees[at].is_daughter or born.has(at) {
      proposal.histories.push(History { tree: at, node })
    }
  }

  proposal
}
