// Puts divisions into the packing problem, and reads them back from its answer.
//
// Listing whole families would multiply the two daughters' histories together, so a division and
// each daughter's histories are separate candidates. But a packing can't say that a daughter only
// goes on if she's born. So each daughter gets one more candidate, for staying unborn, which uses
// her tree and her birth, and gains the most that she could ever gain. A division uses her birth
// too, and gains that much extra to make up for displacing it. Then going on without being born is
// never better than staying unborn, and such histories can be dropped from any answer at no loss.

import ./fork { Fork }
import ./horizon { Horizon }
import ./items { Items }
import ./packing { Problem }
import ./splits { Outlook, Prospects, Split }
import ./total { Total }
import ./tree { History, Tree }

// The candidates that are about divisions. Their names follow on from the problem's others.
pub type Families {
  first_name: Size,
  candidates: List<Candidate>,
  pub readonly prospects: Prospects,
  carried: Carried,
}

// The trees of the divisions that were last chosen, as far as they could still pay.
data Carried { mothers: Set<Size> = Set(), daughters: Set<Size> = Set() }

type Candidate = divide(Split) | go_on(History, Total) | stay_unborn(Size)

// The positions of the forks that the search chose, and the daughters' histories that don't end in
// one. If a mother turns out to be better off not dividing, her history is among those.
pub data Proposal { forks: List<Size> = [], histories: List<History> = [] }

// Adds the candidates to the problem. The forks have to be in order of frame.
pub fn add_families<State: Owned>(
  edit problem: Problem<Total>,
  edit items: Items,
  trees: [Tree<State>],
  forks: [Fork],
  horizon: Horizon,
) -> Families {
  prospects = Prospects(trees, forks, horizon)
  first_name = problem.candidates.size
  var candidates = List<Candidate>()
  add_divisions(edit candidates, edit problem, edit items, trees, prospects)
  add_daughters(edit candidates, edit problem, edit items, trees, prospects)
  Families { first_name, candidates, carried: Carried(trees, prospects.splits), prospects }
}

fn add_divisions<State: Owned>(
  edit candidates: List<Candidate>,
  edit problem: Problem<Total>,
  edit items: Items,
  trees: [Tree<State>],
  prospects: Prospects,
) {
  var used = List<u32>()
  for split in prospects.splits {
    History { tree, node } = split.fork.mother
    items.list(trees[tree], tree, node, edit used)
    for at in split.fork.daughters {
      used.push(items.of_detection(trees[at].root()))
      if prospects.outlooks[at].best.exceeds(Total(0.0)) { used.push(items.of_birth(at)) }
    }

    add(edit candidates, edit problem, :divide(split), prospects.gain_at_best(split), used)
  }
}

fn add_daughters<State: Owned>(
  edit candidates: List<Candidate>,
  edit problem: Problem<Total>,
  edit items: Items,
  trees: [Tree<State>],
  prospects: Prospects,
) {
  var used = List<u32>()
  for at, _ in prospects.mothers {
    Outlook { gains, best } = prospects.outlooks[at]
    if not best.exceeds(Total(0.0)) { continue }
    add(edit candidates, edit problem, :stay_unborn(at), best, [
      items.of_tree(at),
      items.of_birth(at),
    ])
    for node in trees[at].worthwhile_histories(gains) {
      items.list(trees[at], at, node, edit used)
      add(
        edit candidates,
        edit problem,
        :go_on(History { tree: at, node }, gains[node]),
        gains[node],
        used,
      )
    }
  }
}

fn add(
  edit candidates: List<Candidate>,
  edit problem: Problem<Total>,
  candidate: Candidate,
  gain: Total,
  items: [u32],
) {
  problem.add(problem.candidates.size, gain, items, is_usual: candidate is :stay_unborn(_))
  candidates.push(candidate)
}

// The splits have to be in order of frame.
fn Carried.new<State: Owned>(trees: [Tree<State>], splits: [Split]) -> Carried {
  var carried = Carried {}
  for split in splits {
    if not carried.has_fork(trees, split.fork) { continue }
    carried.mothers.add(split.fork.mother.tree)
    carried.daughters.extend(split.fork.daughters)
  }

  carried
}

// Whether a tree needs no division to start, or has one that's carried on from the last choice.
fn Carried.has_start<State: Owned>(self, trees: [Tree<State>], at: Size) -> Bool {
  not trees[at].is_daughter or @daughters.has(at)
}

fn Carried.has_fork<State: Owned>(self, trees: [Tree<State>], fork: Fork) -> Bool {
  fork.is_chosen(trees) and @has_start(trees, fork.mother.tree)
}

// Whether a candidate is part of carrying on the last choice. Those of different trees can only
// clash in the newest frame. `histories` are the problem's other candidates.
pub fn Families.is_fallback<State: Owned>(
  self,
  name: Size,
  histories: [History],
  trees: [Tree<State>],
  newest_frame: Size,
) -> Bool {
  history = histories.get(name) else match @candidates[name - @first_name] {
    :divide(split) => return @carried.has_fork(trees, split.fork)
    :stay_unborn(at) => return not @carried.has_start(trees, at)
    :go_on(of_daughter, _) => of_daughter
  }

  @carried.has_start(trees, history.tree)
    and not @carried.mothers.has(history.tree)
    and trees[history.tree].agrees_with_choice(history.node, newest_frame)
}

// The first frame in which a candidate, or the ancestors that it needs, has a detection that the
// last choice didn't give that track. `histories` are the problem's other candidates.
pub fn Families.departure<State: Owned>(
  self,
  name: Size,
  histories: [History],
  trees: [Tree<State>],
) -> Size? {
  var history = histories.get(name) else match @candidates[name - @first_name] {
    // If the division is new, so is one of the daughters.
    :divide(split) => {
      [first, second] = split.fork.daughters
      History { tree: if trees[first].track is none { first } else { second }, node: 0 }
    }
    :stay_unborn(_) => return none
    :go_on(of_daughter, _) => of_daughter
  }

  var frame: Size? = none
  loop {
    frame = trees[history.tree].departure(history.node) else frame
    history = @prospects.mothers.get(history.tree) else return frame
  }
}

// Reads the search's answer, passing over the names of the problem's other candidates.
pub fn Families.proposal<State: Owned>(self, names: [Size], trees: [Tree<State>]) -> Proposal {
  var stops = Map<Size, Size>(), gains = Map<Size, Total>(), splits = List<Split>()
  for name in names.filter(name => name >= @first_name).sorted() {
    match @candidates[name - @first_name] {
      :divide(split) => splits.push(split)
      :go_on(history, gain) => (stops[history.tree], gains[history.tree]) = (history.node, gain)
      :stay_unborn(_) => {}
    }
  }

  // A division that doesn't pay can be in the answer if it's tied, or if the search was cut short.
  var paying = List<Split>()
  for split in reverse splits {
    mother = split.fork.mother.tree
    gain = split.gain_with(at => gains.get(at) else Total(0.0))
    if gain.exceeds(split.to_beat) {
      paying.push(split)
      gains[mother] = gain
    } else if split.beginning is some(node) {
      (stops[mother], gains[mother]) = (node, split.to_beat)
    }
  }

  var proposal = Proposal {}, born = Set<Size>()
  for split in reverse paying {
    fork = split.fork
    mother = fork.mother.tree
    if trees[mother].is_daughter and not born.has(mother) { continue }
    proposal.forks.push(split.position)
    born.extend(fork.daughters)
    stops.swap_remove(mother)
    for at in fork.daughters { _ = stops.get_or_insert(at, 0) }
  }

  for at, node in stops {
    if not trees[at].is_daughter or born.has(at) {
      proposal.histories.push(History { tree: at, node })
    }
  }

  proposal
}
