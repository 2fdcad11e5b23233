import random
import ./frame { prepare }
import ./sample_costs { Line, Motion }
import ./sample_trees { open_detections, trees_after }

const max_missed = 1

// How a tree grows if it's the first to have a turn, and nothing is closed.
fn first_growth<C: Costs>(
  tree: Tree<C.State>,
  costs: C,
  frame: Frame<C.Detection>,
  most_missed: Size,
  max_branches: Size,
) -> Growth<C.State> {
  var twins = Twins(frame.detections.size)
  horizon = Horizon { frame_count: frame.number, max_missed: most_missed }
  growth_of(edit twins, tree, costs, frame, horizon, max_branches)
}

// The tree of a track that starts at position 0 in frame 0, after these further frames.
fn tree_after(frames: [List<F64>]) -> Tree<Motion> {
  trees_after([0.0], frames, Line {}, max_missed)[0]
}

// Each history as its open detections, where "2b" is the second detection of frame 2.
fn histories(tree: Tree<Motion>) -> List<Text> {
  List.filled_by(tree.nodes.size, at => {
    open_detections(tree, at).map(id => "{id.frame}{Char(u8('a' + id.index))}").join(" ")
  })
}

test "a history grows for each link that's allowed" {
  expect histories(tree_after([[4.0, -2.0, 50.0], [8.0], [0.0]]))
    == ["0a", "0a 1a", "0a 1b", "0a 1a 2a"]
}

test "a history may skip as many frames as are allowed, and no more" {
  expect histories(tree_after([[], [0.0]])) == ["0a", "0a 2a"]
  expect histories(tree_after([[], [], [0.0]])) == ["0a"]
}

fn savings_after(frames: [List<F64>]) -> List<Total> {
  tree_after(frames).savings(Horizon { frame_count: frames.size + 1, max_missed })
}

test "a history pays for its misses until it has to have ended" {
  expect savings_after([]) == [Total(-1.0)]
  expect savings_after([[]]) == [Total(-3.0)]
  expect savings_after([[], [4.0]]) == [Total(-4.0), Total(1.0)]
}

test "settling a frame drops the histories that disagree" {
  var tree = tree_after([[1.0, -1.0], [0.0]])
  tree.choose(4, 7)
  _ = tree.settle(0)
  expect histories(tree) == ["", "1a", "1b", "2a", "1a 2a", "1b 2a"]

  var skipping = copy tree
  skipping.choose(3, none)
  _ = skipping.settle(1)
  expect histories(skipping) == ["", "2a"]

  tree.choose(5, none)
  _ = tree.settle(1)
  expect tree.chosen == 1 and tree.track == 7
  expect histories(tree) == ["", "2a"] and tree.root() == DetectionId { frame: 1, index: 1 }
}

test "a history departs from the last choice at its first detection that the choice hasn't" {
  var tree = tree_after([[1.0, -1.0], [0.0]])
  expect histories(tree) == ["0a", "0a 1a", "0a 1b", "0a 2a", "0a 1a 2a", "0a 1b 2a"]
  expect List.filled_by(6, at => tree.departure(at)) == [0, 0, 0, 0, 0, 0]

  tree.choose(1, 7)
  expect List.filled_by(6, at => tree.departure(at)) == [none, none, 1, 2, 2, 1]
}

test "a tree keeps its most promising links, and some of the chosen history's" {
  var tree = tree_after([[0.0, 4.0]])
  frame = prepare(Line {}, 2, [0.0, 1.0, 2.0, 4.5])
  tree.choose(2, 7)
  growth = first_growth(tree, Line {}, frame, max_missed, 3)
  expect growth.is_trimmed
  tree.grow(growth)
  expect histories(tree)[3..] == ["0a 1a 2a", "0a 1a 2b", "0a 1b 2d"]
}

// A detection brings its own costs, which are whole numbers. A state has its history's exact
// saving.
data Priced {}
data Prices { noise: F64, link: F64, miss: F64 }
data Ledger { miss: F64, saving: i128 }

Priced is Costs {
  fn first_state(self, prices: Prices) -> Ledger {
    Ledger { miss: prices.miss, saving: i128(prices.noise) - i128(prices.link) }
  }

  fn next_state(self, last: Ledger, prices: Prices, missed: Size) -> Ledger {
    own = @first_state(prices)
    Ledger { ..own, saving: last.saving - i128(last.miss) * missed + own.saving }
  }

  fn start_cost(self, prices: Prices) -> F64? { prices.link }
  fn continue_cost(self, _last: Ledger, prices: Prices, _missed: Size) -> F64? { prices.link }
  fn miss_cost(self, last: Ledger, _missed: Size) -> F64 { last.miss }
  fn end_cost(self, _last: Ledger) -> F64 { 0.0 }
  fn noise_cost(self, prices: Prices) -> F64 { prices.noise }
}

// Each cost is either small or this huge one.
fn random_prices(edit rng: random.Rng, huge: F64) -> Prices {
  costs = List.filled_by(3, _ => if rng.chance(0.4) { huge } else { F64(rng.between(-9, 9)) })
  Prices { noise: costs[0], link: costs[1], miss: costs[2] }
}

fn best_first(nodes: [Node<Ledger>]) -> List<Node<Ledger>> {
  nodes.sorted_by(node => -node.state.saving)
}

test "the histories that are kept save the most, with costs that span up to 28 digits" (seed: Int) {
  var rng = random.new(seed)
  huge = F64(rng.between(-9, 9)) * 10.0.powi(rng.between(0, 27))
  max_branches: Size = rng.between(0, 8)
  var tree = copy trees_after([random_prices(edit rng, huge)], [], Priced {})[0]
  for number in 1..6 {
    chosen: Size? = if rng.chance(0.3) { none } else { rng.below(tree.nodes.size) }
    tree.choose(chosen else 0, chosen.map(_ => 7))
    detections = List.filled_by(rng.between(0, 5), _ => random_prices(edit rng, huge))
    frame = prepare(Priced {}, number, detections)
    possible = best_first(first_growth(tree, Priced {}, frame, 2, 1000).sprouts)
    growth = first_growth(tree, Priced {}, frame, 2, max_branches)
    expect growth.is_trimmed == (possible.size > max_branches)

    // If a history was chosen, its best come first, in up to half of the places. Spares come last.
    of_chosen = possible.filter(node => node.parent == chosen)
    favored = of_chosen.first_items(max_branches.ceil_div(2))
    rest = possible.filter(node => not favored.has(node))
    in_turn = (copy favored) + rest.sorted_by(node => node.is_spare)
    expect best_first(growth.sprouts).map(node => node.state.saving)
      == best_first(in_turn.first_items(max_branches)).map(node => node.state.saving)

    tree.grow(growth)
  }
}
