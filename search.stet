// Finds the packing with the greatest gain, by branch and bound. After each step it splits what's
// left into clusters, so that doubts in different places add to the work and don't multiply it.

import ./packing { Packing, Problem }
import ./simplex { Relaxation, relax }

// `is_best` is false if the search gave up before it could rule out a better packing.
pub data Answer { packing: Packing, is_best: Bool }

// Gains that differ by less than this part of their size count as equal.
const gain_tolerance = 1e-12

// A small cluster gets as many steps as one of this size, since they cost little.
const smallest_budgeted_size = 10_000

// The relaxation leaves a trace of noise in its shares, which is less than this.
const share_precision = 0.001

// The search of each cluster may take about as long as reading it `effort` times.
pub fn best_packing(problem: Problem, effort: Size) -> Answer {
  var answer = Answer { packing: Packing {}, is_best: true }
  for cluster in problem.clusters(_ => true) {
    // A budget that's too large for an Int could never be spent anyway.
    steps_left = Int(effort).saturating_mul(max(cluster.size(), smallest_budgeted_size))
    var search = Search { steps_left }
    answer.packing.add(search.pack_by_regions(cluster))
    if search.gave_up { answer.is_best = false }
  }

  answer
}

// A method that takes `to_beat` may return any packing if none gains more than that.
type Search { steps_left: Int, gave_up: Bool = false }

// A large cluster has doubts in many places, and branching on all of them together takes too long.
// So this starts with only the candidates that the relaxation uses, which fall into small regions,
// and packs each alone. It lets in other candidates until none could help.
fn Search.pack_by_regions(edit self, cluster: Problem) -> Packing {
  if cluster.candidates is [only] { return Packing { names: [only.name], gain: only.gain } }

  relaxation = relax(cluster, edit @steps_left)
  var best = rounded(cluster, relaxation.shares)

  // A relaxation that was stopped early can be a worse guide than none.
  if @steps_left <= 0 {
    best.keep_better(rounded(cluster, relaxation.shares.map(_ => 0.0)))
  }

  var is_admitted = relaxation.shares.map(share => share > share_precision)

  // A region only grows, so it's known by its first candidate and its size.
  var solved = Map<(Size, Size), Packing>()
  while room_above(best.gain, relaxation.bound) > 0.0 and not @has_to_give_up() {
    @steps_left -= cluster.size()
    regions = cluster.clusters(at => is_admitted[at])
    var packing = Packing {}, gains = List<F64>()
    for region in regions {
      key = (region.candidates[0].name, region.candidates.size)
      part = solved.get_or_insert_by(key, () => @pack_cluster(region, 0.0))
      packing.add(part)
      gains.push(part.gain)
    }

    best.keep_better(packing)
    helpers =
      possible_helpers(cluster, relaxation, regions, gains).filter(at => not is_admitted[at])
    if helpers.is_empty() { break }
    for at in helpers { is_admitted[at] = true }
  }

  best
}

// The positions of the candidates that might improve on the regions' best gains. A region's best
// falls short of its items' prices by some amount. A candidate from outside can do no more than
// make up the shortfalls of the regions that it touches, so it's no help unless its penalty is less
// than those. An item that's in no region falls short by its whole price.
fn possible_helpers(
  cluster: Problem,
  relaxation: Relaxation,
  regions: [Problem],
  gains: [F64],
) -> List<Size> {
  // A region is represented by its first item.
  var region_of = List.filled_by(cluster.item_count, item => u32(item))
  var shortfalls = copy relaxation.prices
  for at, region in regions {
    first = region.outer_items[0]
    for item in region.outer_items { region_of[item] = first }
    bound = region.outer_items.sum(item => relaxation.prices[item])
    shortfalls[first] = max(room_above(gains[at], bound), 0.0)
  }

  var touched = List<u32>()
  positions(cluster).filter(at => {
    touched.clear()
    for item in cluster.items_of(cluster.candidates[at]) { touched.push_unique(region_of[item]) }
    relaxation.penalties[at] < touched.sum(region => shortfalls[region])
  })
}

// Packs the candidates that are marked in `keep`.
fn Search.pack_subset(edit self, problem: Problem, to_beat: F64, keep: [Bool]) -> Packing {
  @steps_left -= problem.size()
  clusters = problem.clusters(at => keep[at])
  var packing = Packing {}
  for at, cluster in clusters {
    // Only the last cluster, which is the largest, can know how much is needed of it.
    needed = if at == clusters.size - 1 { to_beat - packing.gain } else { 0.0 }
    packing.add(@pack_cluster(cluster, needed))
  }

  packing
}

// Branches until no packing that's left could be better.
// allow(may-not-terminate): each level has fewer candidates than the last, and spends some steps.
fn Search.pack_cluster(edit self, cluster: Problem, to_beat: F64) -> Packing {
  if cluster.candidates is [only] { return Packing { names: [only.name], gain: only.gain } }

  relaxation = relax(cluster, edit @steps_left)
  var best = rounded(cluster, relaxation.shares)
  room = room_above(max(to_beat, best.gain), relaxation.bound)
  if room <= 0.0 or @has_to_give_up() { return best }

  // A candidate is only in a better packing if its penalty leaves room for that. If this rules
  // many out, the cluster may fall apart, so it's worth starting again without a branch.
  is_live = relaxation.penalties.map(penalty => penalty < room)
  if is_live.count(each => each) * 10 < is_live.size * 9 {
    best.keep_better(@pack_subset(cluster, max(to_beat, best.gain), is_live))
    return best
  }

  for ruled_out in branches(cluster, relaxation.shares) {
    if room_above(max(to_beat, best.gain), relaxation.bound) <= 0.0 or @has_to_give_up() { break }
    var keep = copy is_live
    for at in ruled_out { keep[at] = false }
    best.keep_better(@pack_subset(cluster, max(to_beat, best.gain), keep))
  }

  best
}

// Notes that the search is incomplete if its steps have run out, so only call it when there's more
// to search.
fn Search.has_to_give_up(edit self) -> Bool {
  if @steps_left <= 0 { @gave_up = true }
  @gave_up
}

// How much more than this gain a packing might have, not counting rounding error.
fn room_above(gain: F64, bound: F64) -> F64 { bound * (1.0 - gain_tolerance) - gain }

// Packs greedily, starting with the largest shares, and among equal shares the greatest gains.
fn rounded(cluster: Problem, shares: [F64]) -> Packing {
  order = positions(cluster)
    .sorted_by(at => (-(shares[at] / share_precision).round(), -cluster.candidates[at].gain))
  var is_used = List.filled(cluster.item_count, false)
  cluster.pack_greedily(order, edit is_used)
}

// Divides the users of one contested item into two groups, neither of them empty. A packing has at
// most one of those candidates, so it does without one group or the other.
fn branches(cluster: Problem, shares: [F64]) -> [List<Size>; 2] {
  doubtful =
    positions(cluster).min_by(at => (shares[at] - 0.5).abs()) else panic("a cluster has candidates")
  items = cluster.items_of(cluster.candidates[doubtful])
  rival = positions(cluster)
      .filter(at => at != doubtful and items.any(item => uses(cluster, at, item)))
      .max_by(at => shares[at])
    else panic("a cluster is connected")
  contested =
    items.first_where(item => uses(cluster, rival, item)) else panic("rivals share an item")

  // Users are grouped by an item that tells those two apart, which makes for even groups.
  telling = (copy items + cluster.items_of(cluster.candidates[rival])).first_where(
    item => uses(cluster, doubtful, item) != uses(cluster, rival, item)
  )
  var like_doubtful = List<Size>(), like_rival = List<Size>()
  for at in positions(cluster).filter(at => uses(cluster, at, contested)) {
    is_like_doubtful = match telling {
      some(item) => uses(cluster, at, item) == uses(cluster, doubtful, item)
      none => at == doubtful
    }

    if is_like_doubtful { like_doubtful.push(at) } else { like_rival.push(at) }
  }

  [like_rival, like_doubtful]
}

fn uses(cluster: Problem, at: Size, item: u32) -> Bool {
  cluster.items_of(cluster.candidates[at]).has(item)
}

fn positions(cluster: Problem) -> List<Size> {
  List.filled_by(cluster.candidates.size, at => Size(at))
}
