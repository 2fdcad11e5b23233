// A weighted set packing problem. Each candidate uses some items and has a gain, and a packing is a
// choice of candidates in which no item is used twice. For the tracker, a candidate is a history, a
// division or a daughter's staying unborn (moves.stet), and an item is a detection, the tree of a
// settled track or a daughter, or a daughter's birth (items.stet).

import graph { UnionFind }

// The tracker gives its gains as Totals, and the search works on them as whole numbers.
pub type Problem<Gain: Plain> {
  pub readonly item_count: Size,
  pub readonly candidates: List<Candidate<Gain>>,
  // If this is a cluster of a larger problem, each item's number there.
  pub readonly outer_items: List<u32> = [],
  // Every candidate's items, end to end.
  items: List<u32>,
}

// A candidate's position changes when a problem is split, but its name doesn't.
pub type Candidate<Gain: Plain> {
  pub readonly name: Size,
  pub readonly gain: Gain,
  // A hint that it's usually taken, and that most of its gain is the price of its last item.
  pub readonly is_usual: Bool,
  // A hint that another is just as good, and that without such spares its cluster may fall apart.
  pub readonly is_spare: Bool,
  start: Size,
  end: Size,
}

// The names of some candidates that share no item, and their total gain.
pub data Packing { names: List<Size> = [], gain: i128 = 0 }

pub fn Problem.new(item_count: Size) -> Problem<Gain> {
  Problem { item_count, candidates: [], items: [] }
}

// Adds a candidate. Its gain has to be positive, and its items different from each other.
pub fn Problem.add(
  edit self,
  name: Size,
  gain: Gain,
  items: [u32],
  is_usual: Bool = false,
  is_spare: Bool = false,
) {
  require items.size > 0

  start = @items.size
  @items.extend(items)
  @candidates.push(Candidate { name, gain, is_usual, is_spare, start, end: @items.size })
}

pub fn Problem.items_of(self, candidate: Candidate<Gain>) -> [u32] {
  from self

  @items[candidate.start..candidate.end]
}

// The work that it takes to read the problem once.
pub fn Problem.size(self) -> Size { @items.size }

// Splits the candidates at the positions that `keep` accepts into clusters, smallest first. No two
// clusters share an item, so each can be solved alone. Each numbers its own items from 0.
pub fn Problem.clusters(self, keep: fn(Size) -> Bool) -> List<Problem<Gain>> {
  var kept = List<Size>(), groups = UnionFind.new()
  for at, candidate in @candidates {
    if not keep(at) { continue }
    kept.push(at)
    items = @items_of(candidate)
    for item in items[1..] { _ = groups.union(items[0], item) }
  }

  var clusters = List<Problem<Gain>>()
  var cluster_of = List<Size?>.filled(@item_count, none)
  var renumbered = List<u32?>.filled(@item_count, none)
  for at in kept {
    candidate = @candidates[at]
    items = @items_of(candidate)
    group = groups.find(items[0])
    position = cluster_of[group] else clusters.size
    if position == clusters.size {
      cluster_of[group] = position
      clusters.push(Problem.new(0))
    }

    edit cluster = clusters[position]
    start = cluster.items.size
    for item in items {
      number = renumbered[item] else u32(cluster.item_count)
      if number == cluster.item_count {
        renumbered[item] = number
        cluster.item_count += 1
        cluster.outer_items.push(item)
      }

      cluster.items.push(number)
    }

    cluster.candidates.push(Candidate { ..candidate, start, end: cluster.items.size })
  }

  clusters.sort_by_int(cluster => cluster.size())
  clusters
}

pub fn with_gains<Old: Plain, New: Plain>(
  take problem: Problem<Old>,
  convert: fn(Old) -> New,
) -> Problem<New> {
  Problem { item_count, candidates, outer_items, items } = take problem
  Problem {
    item_count,
    outer_items,
    items,
    candidates: candidates.map(each => Candidate {
      name: each.name,
      gain: convert(each.gain),
      is_usual: each.is_usual,
      is_spare: each.is_spare,
      start: each.start,
      end: each.end,
    }),
  }
}

// Goes through the candidates at these positions, and takes each one whose items aren't marked in
// `is_used`, marking them.
pub fn pack_greedily(problem: Problem<i128>, order: [Size], edit is_used: [Bool]) -> Packing {
  var packing = Packing {}
  for at in order {
    candidate = problem.candidates[at]
    if problem.uses_any(candidate, is_used) { continue }
    for item in problem.items_of(candidate) { is_used[item] = true }
    packing.names.push(candidate.name)
    packing.gain += candidate.gain
  }

  packing
}

pub fn Problem.uses_any(self, candidate: Candidate<Gain>, is_used: [Bool]) -> Bool {
  @items_of(candidate).any(item => is_used[item])
}

// Adds a packing that uses none of this one's items.
pub fn Packing.add(edit self, other: Packing) {
  @names.extend(other.names)
  @gain += other.gain
}

pub fn Packing.keep_better(edit self, take other: Packing) {
  if other.gain > @gain { self = other }
}
