// What the packing problem's candidates stand for. It adds those that are about divisions, and
// reads the search's answer back.
//
// Listing whole families would multiply the two daughters' histories together, so a division and
// each daughter's histories are separate candidates. But a packing can't say that a daughter only
// goes on if she's born. So each daughter gets one more candidate, for staying unborn, which uses
// her tree and her birth, and gains the most that she could ever gain. A division uses her birth
// too, and gains that much extra to make up for displacing it. Then going on without being born is
// never better than staying unborn, and such histories can be dropped from any answer at no loss.

import ./fork { Fork }
import ./horizon { Horizon }
import ./items { Items }
import ./packing { Problem }
import ./splits { Outlook, Prospects, Split }
import ./strategy { Hints }
import ./total { Total }
import ./tree { History, Tree }

type Move =
  // A history of a tree that isn't a daughter's.
  | follow(History)
  // A daughter's history, and what it gains.
  | go_on(History, Total)
  // By the position of the split.
  | divide(Size)
  // By the position of the daughter's tree.
  | stay_unborn(Size)

// A candidate's name is its position in the problem, which has `histories` and then `added`.
pub type Moves<State: Owned> {
  trees: [Tree<State>],
  newest_frame: Size,
  items: Items,
  histories: [History],
  added: List<Move>,
  splits: List<Split>,
  // For the tree of each daughter who may be born, the history of her mother.
  mothers: Map<Size, History>,
  carried: Carried,
  pub readonly has_doubtful_gain: Bool,
}

// Completes a problem that has the histories of the trees that aren't daughters. The forks have to
// be in order of frame.
pub fn Moves.new(
  edit problem: Problem<Total>,
  take items: Items,
  histories: [History],
  trees: [Tree<State>],
  forks: [Fork],
  horizon: Horizon,
) -> Moves<State> {
  from histories, trees

  prospects = Prospects(trees, forks, horizon)
  var added = add_divisions(edit problem, edit items, trees, prospects)
  added.append(add_daughters(edit problem, edit items, trees, prospects))

  // The outlooks are large, so they aren't kept during the search.
  Prospects { splits, mothers, has_doubtful_gain, .. } = take prospects
  carried = Carried(trees, splits)
  newest_frame = horizon.newest_frame()
  Moves {
    trees,
    newest_frame,
    items,
    histories,
    added,
    splits,
    mothers,
    carried,
    has_doubtful_gain,
  }
}

// Adds a candidate for each split, and returns their moves.
fn add_divisions<State: Owned>(
  edit problem: Problem<Total>,
  edit items: Items,
  trees: [Tree<State>],
  prospects: Prospects,
) -> List<Move> {
  var moves = List<Move>(), used = List<u32>()
  for position, split in prospects.splits {
    History { tree, node } = split.fork.mother
    items.list(trees[tree], tree, node, edit used)
    for at in split.fork.daughters {
      used.push(items.of_detection(trees[at].root()))
      if prospects.outlooks[at].best.exceeds(Total(0.0)) { used.push(items.of_birth(at)) }
    }

    problem.add(problem.candidates.size, prospects.gain_at_best(split), used)
    moves.push(:divide(position))
  }

  moves
}

// Adds the candidates of each daughter who could gain anything, and returns their moves.
fn add_daughters<State: Owned>(
  edit problem: Problem<Total>,
  edit items: Items,
  trees: [Tree<State>],
  prospects: Prospects,
) -> List<Move> {
  var moves = List<Move>(), used = List<u32>()
  for at, _ in prospects.mothers {
    Outlook { gains, best } = prospects.outlooks[at]
    if not best.exceeds(Total(0.0)) { continue }
    unborn = [items.of_tree(at), items.of_birth(at)]
    problem.add(problem.candidates.size, best, unborn, is_usual: true)
    moves.push(:stay_unborn(at))
    for node in trees[at].worthwhile_histories(gains) {
      items.list(trees[at], at, node, edit used)
      problem.add(problem.candidates.size, gains[node], used)
      moves.push(:go_on(History { tree: at, node }, gains[node]))
    }
  }

  moves
}

fn Moves.named(self, name: Size) -> Move {
  if @histories.get(name) is some(history) { return :follow(history) }
  @added[name - @histories.size]
}

pub Moves<State: Owned> is Hints {
  // The fallbacks of different trees can only clash in the newest frame.
  fn is_fallback(self, name: Size) -> Bool {
    match @named(name) {
      :follow(History { tree, node }) | :go_on(History { tree, node }, _) => {
        @carried.has_start(@trees, tree)
          and not @carried.mothers.has(tree)
          and @trees[tree].agrees_with_choice(node, @newest_frame)
      }
      :divide(at) => @carried.has_fork(@trees, @splits[at].fork)
      :stay_unborn(tree) => not @carried.has_start(@trees, tree)
    }
  }

  fn delay_needed(self, name: Size) -> Int { @newest_frame - (@departure(name) else @newest_frame) }

  fn frame_of(self, item: u32) -> Size? { @items.frame_of(item) }
}

// The first frame in which a candidate, or the ancestors that it needs, has a detection that the
// last choice didn't give that track.
fn Moves.departure(self, name: Size) -> Size? {
  var history = match @named(name) {
    :follow(own) | :go_on(own, _) => own
    // If the division is new, so is one of the daughters.
    :divide(at) => {
      [first, second] = @splits[at].fork.daughters
      History { tree: if @trees[first].track is none { first } else { second }, node: 0 }
    }
    :stay_unborn(_) => return none
  }

  var frame: Size? = none
  loop {
    frame = @trees[history.tree].departure(history.node) else frame
    history = @mothers.get(history.tree) else return frame
  }
}

// The trees of the divisions that were last chosen, as far as they could still pay.
data Carried { mothers: Set<Size> = Set(), daughters: Set<Size> = Set() }

// The splits have to be in order of frame.
fn Carried.new<State: Owned>(trees: [Tree<State>], splits: [Split]) -> Carried {
  var carried = Carried {}
  for split in splits {
    if not carried.has_fork(trees, split.fork) { continue }
    carried.mothers.add(split.fork.mother.tree)
    carried.daughters.extend(split.fork.daughters)
  }

  carried
}

// Whether a tree needs no division to start, or has one that's carried on from the last choice.
fn Carried.has_start<State: Owned>(self, trees: [Tree<State>], at: Size) -> Bool {
  not trees[at].is_daughter or @daughters.has(at)
}

fn Carried.has_fork<State: Owned>(self, trees: [Tree<State>], fork: Fork) -> Bool {
  fork.is_chosen(trees) and @has_start(trees, fork.mother.tree)
}

// The positions of the forks that the search chose, and the histories that don't end in one. If a
// mother turns out to be better off not dividing, her history is among those.
pub data Proposal { forks: List<Size> = [], histories: List<History> = [] }

// Reads the search's answer.
pub fn Moves.proposal(self, names: [Size]) -> Proposal {
  var proposal = Proposal {}, chosen_splits = List<Size>()
  var stops = Map<Size, Size>(), gains = Map<Size, Total>()
  for name in names {
    match @named(name) {
      :follow(history) => proposal.histories.push(history)
      :go_on(History { tree, node }, gain) => (stops[tree], gains[tree]) = (node, gain)
      :divide(at) => chosen_splits.push(at)
      :stay_unborn(_) => {}
    }
  }

  // A division that doesn't pay can be in the answer if it's tied, or if the search was cut short.
  var paying = List<Split>()
  for position in reverse chosen_splits.sorted() {
    split = @splits[position]
    mother = split.fork.mother.tree
    gain = split.gain_with(at => gains.get(at) else Total(0.0))
    if gain.exceeds(split.to_beat) {
      paying.push(split)
      gains[mother] = gain
    } else if split.beginning is some(node) {
      (stops[mother], gains[mother]) = (node, split.to_beat)
    }
  }

  var born = Set<Size>()
  for split in reverse paying {
    fork = split.fork
    mother = fork.mother.tree
    if @trees[mother].is_daughter and not born.has(mother) { continue }
    proposal.forks.push(split.position)
    born.extend(fork.daughters)
    stops.swap_remove(mother)
    for at in fork.daughters { _ = stops.get_or_insert(at, 0) }
  }

  for at, node in stops {
    if not @trees[at].is_daughter or born.has(at) {
      proposal.histories.push(History { tree: at, node })
    }
  }

  proposal
}
