// Finds the packing with the greatest gain, by branch and bound. After each step it splits what's
// left into clusters, so that doubts in different places add to the work and don't multiply it.

import ./packing { Packing, Problem, pack_greedily, with_gains }
import ./simplex { Relaxation, relax }
import ./total { Total }

// No packing gains more, unless the search gave up before it could rule that out.
pub data Outcome { packing: Packing = Packing {}, gave_up: Bool = false }

// A small cluster gets as many steps as one of this size, since they cost little.
const smallest_budgeted_size = 10_000

// The relaxation leaves a trace of noise in its shares, which is less than this.
const share_precision = 0.001

// It may take about as long as reading the cluster `effort` times.
pub fn search_cluster(cluster: Problem<i128>, effort: Size) -> Outcome {
  // A budget that's too large for an Int could never be spent anyway.
  steps_left = Int(effort).saturating_mul(max(cluster.size(), smallest_budgeted_size))
  var search = Search { steps_left, grain: grain_of(cluster) }
  packing = search.pack(cluster, :by_regions)
  Outcome { packing, gave_up: search.gave_up }
}

// Searches clusters that share no item, each with this effort.
pub fn search_each(clusters: [Problem<i128>], effort: Size) -> Outcome {
  var outcome = Outcome {}
  for cluster in clusters {
    part = search_cluster(cluster, effort)
    outcome.packing.add(part.packing)
    if part.gave_up { outcome.gave_up = true }
  }

  outcome
}

// Scales the gains by a power of two, and says whether that left them exact. The top bits are kept
// clear so that all the items' prices can be added up, and the bottom ones so that rounding those
// prices adds far less than a grain to their sum.
pub fn in_whole_numbers(take cluster: Problem<Total>) -> (Problem<i128>, Bool) {
  top_bits = cluster.item_count.bit_width() + 2
  bottom_bits = cluster.item_count.bit_width() + 6
  largest = cluster.candidates.max_by(candidate => candidate.gain.sort_key())?.gain
    else panic("a cluster has candidates")
  exponent = largest.exponent() - (127 - top_bits - bottom_bits)
  var are_exact = true
  scaled = with_gains(cluster, gain => {
    (units, is_exact) = gain.in_units(exponent)
    if not is_exact { are_exact = false }
    max(units, 1) << bottom_bits
  })

  (scaled, are_exact)
}

// The largest power of two that divides every gain.
fn grain_of(problem: Problem<i128>) -> i128 {
  var bits = i128(0)
  for candidate in problem.candidates { bits |= candidate.gain }
  bits & -bits
}

// Every packing's gain is a multiple of the grain. A method that takes `to_beat` may return any
// packing if none gains more than that.
type Search { steps_left: Int, grain: i128, gave_up: Bool = false }

// A search starts by regions, and goes on by branching, with a gain to beat.
type Method = by_regions | by_branching(i128)

// A candidate with no rivals is taken without spending any steps.
// allow(may-not-terminate): each level has fewer candidates than the last, and spends some steps.
fn Search.pack(edit self, cluster: Problem<i128>, method: Method) -> Packing {
  if cluster.candidates is [only] { return Packing { names: [only.name], gain: only.gain } }

  match method {
    :by_regions => @pack_by_regions(cluster)
    :by_branching(to_beat) => @pack_by_branching(cluster, to_beat)
  }
}

// A large cluster has doubts in many places, and branching on all of them together takes too long.
// So this starts with only the candidates that the relaxation uses, which fall into small regions,
// and packs each alone. It lets in other candidates until none could help.
fn Search.pack_by_regions(edit self, cluster: Problem<i128>) -> Packing {
  relaxation = relax(cluster, @grain, edit @steps_left)
  var best = rounded(cluster, relaxation.shares)

  // A relaxation that was stopped early can be a worse guide than none.
  if @steps_left <= 0 {
    best.keep_better(rounded(cluster, relaxation.shares.map(_ => 0.0)))
  }

  var is_admitted = relaxation.shares.map(share => share > share_precision)

  // A region only grows, so it's known by its first candidate and its size.
  var solved = Map<(Size, Size), Packing>()
  while @room_above(best.gain, relaxation.bound) > 0 and not @has_to_give_up() {
    @steps_left -= cluster.size()
    regions = cluster.clusters(at => is_admitted[at])
    var packing = Packing {}, gains = List<i128>()
    for region in regions {
      key = (region.candidates[0].name, region.candidates.size)
      part = solved.get_or_insert_by(key, () => @pack(region, :by_branching(0)))
      packing.add(part)
      gains.push(part.gain)
    }

    best.keep_better(packing)
    helpers =
      @possible_helpers(cluster, relaxation, regions, gains).filter(at => not is_admitted[at])
    if helpers.is_empty() { break }
    for at in helpers { is_admitted[at] = true }
  }

  best
}

// The positions of the candidates that might improve on the regions' best gains. A region's best
// falls short of its items' prices by some amount. A candidate from outside can do no more than
// make up the shortfalls of the regions that it touches, so it's no help unless its penalty is less
// than those. An item that's in no region falls short by its whole price.
fn Search.possible_helpers(
  self,
  cluster: Problem<i128>,
  relaxation: Relaxation,
  regions: [Problem<i128>],
  gains: [i128],
) -> List<Size> {
  // A region is represented by its first item.
  var region_of = List.filled_by(cluster.item_count, item => u32(item))

  // Shortfalls that come to less than a grain in all can't make a better packing.
  allowance = (@grain - 1) / cluster.item_count
  var shortfalls = relaxation.prices.map(price => max(price - allowance, 0))
  for at, region in regions {
    first = region.outer_items[0]
    for item in region.outer_items { region_of[item] = first }
    bound = region.outer_items.sum(item => relaxation.prices[item] - allowance)
    shortfalls[first] = max(bound - gains[at], 0)
  }

  var touched = List<u32>()
  positions(cluster).filter(at => {
    touched.clear()
    for item in cluster.items_of(cluster.candidates[at]) { touched.push_unique(region_of[item]) }
    relaxation.penalties[at] < touched.sum(region => shortfalls[region])
  })
}

// Packs the candidates that are marked in `keep`.
fn Search.pack_subset(edit self, problem: Problem<i128>, to_beat: i128, keep: [Bool]) -> Packing {
  @steps_left -= problem.size()
  clusters = problem.clusters(at => keep[at])
  var packing = Packing {}
  for at, cluster in clusters {
    // Only the last cluster, which is the largest, can know how much is needed of it.
    needed = if at == clusters.size - 1 { to_beat - packing.gain } else { 0 }
    packing.add(@pack(cluster, :by_branching(needed)))
  }

  packing
}

// Branches until no packing that's left could be better.
fn Search.pack_by_branching(edit self, cluster: Problem<i128>, to_beat: i128) -> Packing {
  relaxation = relax(cluster, @grain, edit @steps_left)
  var best = rounded(cluster, relaxation.shares)
  room = @room_above(max(to_beat, best.gain), relaxation.bound)
  if room <= 0 or @has_to_give_up() { return best }

  // A candidate is only in a better packing if its penalty leaves room for that. If this rules
  // many out, the cluster may fall apart, so it's worth starting again without a branch.
  is_live = relaxation.penalties.map(penalty => penalty < room)
  if is_live.count(each => each) * 10 < is_live.size * 9 {
    best.keep_better(@pack_subset(cluster, max(to_beat, best.gain), is_live))
    return best
  }

  for ruled_out in branches(cluster, relaxation.shares) {
    if @room_above(max(to_beat, best.gain), relaxation.bound) <= 0 or @has_to_give_up() { break }
    var keep = copy is_live
    for at in ruled_out { keep[at] = false }
    best.keep_better(@pack_subset(cluster, max(to_beat, best.gain), keep))
  }

  best
}

// Notes that the search is incomplete if its steps have run out, so only call it when there's more
// to search.
fn Search.has_to_give_up(edit self) -> Bool {
  if @steps_left <= 0 { @gave_up = true }
  @gave_up
}

// A packing can only beat this gain if it falls short of the bound by less than this.
fn Search.room_above(self, gain: i128, bound: i128) -> i128 { bound - gain - @grain + 1 }

// Packs greedily, starting with the largest shares, and among equal shares the greatest gains.
pub fn rounded(cluster: Problem<i128>, shares: [F64]) -> Packing {
  rank = shares.map(share => (share / share_precision + 0.5).to_int_clamped())
  var is_used = List.filled(cluster.item_count, false), packing = Packing {}

  // Most candidates have no share, and most of those are blocked by then and needn't be sorted.
  for has_share in [true, false] {
    var order = List<Size>()
    for at, candidate in cluster.candidates {
      if (rank[at] > 0) == has_share and not cluster.uses_any(candidate, is_used) { order.push(at) }
    }

    order.sort_by(at => (-rank[at], -cluster.candidates[at].gain))
    packing.add(pack_greedily(cluster, order, edit is_used))
  }

  packing
}

// Divides the users of one contested item into two groups, neither of them empty. A packing has at
// most one of those candidates, so it does without one group or the other.
fn branches(cluster: Problem<i128>, shares: [F64]) -> [List<Size>; 2] {
  doubtful =
    positions(cluster).min_by(at => (shares[at] - 0.5).abs()) else panic("a cluster has candidates")
  items = cluster.items_of(cluster.candidates[doubtful])
  rival = positions(cluster)
      .filter(at => at != doubtful and items.any(item => uses(cluster, at, item)))
      .max_by(at => shares[at])
    else panic("a cluster is connected")
  contested =
    items.first_where(item => uses(cluster, rival, item)) else panic("rivals share an item")

  // Users are grouped by an item that tells those two apart, which makes for even groups.
  telling = (copy items + cluster.items_of(cluster.candidates[rival])).first_where(
    item => uses(cluster, doubtful, item) != uses(cluster, rival, item)
  )
  var like_doubtful = List<Size>(), like_rival = List<Size>()
  for at in positions(cluster).filter(at => uses(cluster, at, contested)) {
    is_like_doubtful = match telling {
      some(item) => uses(cluster, at, item) == uses(cluster, doubtful, item)
      none => at == doubtful
    }

    if is_like_doubtful { like_doubtful.push(at) } else { like_rival.push(at) }
  }

  [like_rival, like_doubtful]
}

fn uses(cluster: Problem<i128>, at: Size, item: u32) -> Bool {
  cluster.items_of(cluster.candidates[at]).has(item)
}

fn positions(cluster: Problem<i128>) -> List<Size> {
  List.filled_by(cluster.candidates.size, at => Size(at))
}
