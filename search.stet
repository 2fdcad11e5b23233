// Finds the packing with the greatest gain, by branch and bound. After each step it splits what's
// left into clusters, so that doubts in different places add to the work and don't multiply it.

import ./packing { Candidate, Packing, Problem }
import ./simplex { Relaxation, relax }

// `is_best` is false if the search gave up before it could rule out a better packing.
pub data Answer { packing: Packing, is_best: Bool }

// Gains that differ by less than this part of their size count as equal.
const gain_tolerance = 1e-12

// A small cluster gets as many steps as one of this size, since they cost little.
const smallest_budgeted_size = 10_000

// The relaxation takes all of a candidate whose share is above this.
const whole_share = 0.999

// The search of each cluster may take about as long as reading it `effort` times.
pub fn best_packing(problem: Problem, effort: Size) -> Answer {
  var answer = Answer { packing: Packing {}, is_best: true }
  for cluster in problem.clusters(_ => true) {
    // A budget that's too large for an Int could never be spent anyway.
    steps_left = Int(effort).saturating_mul(max(cluster.size(), smallest_budgeted_size))
    var search = Search { steps_left }
    answer.packing.add(search.pack_cluster(cluster, 0.0))
    if search.gave_up { answer.is_best = false }
  }

  answer
}

// Its methods return the best packing if that gains more than `to_beat`, and otherwise any packing.
type Search { steps_left: Int, gave_up: Bool = false }

// Packs the candidates that are marked in `keep`.
fn Search.pack_subset(edit self, problem: Problem, to_beat: F64, keep: [Bool]) -> Packing {
  @steps_left -= problem.size()
  clusters = problem.clusters(at => keep[at])
  var packing = Packing {}
  for at, cluster in clusters {
    // Only the last cluster, which is the largest, can know how much is needed of it.
    needed = if at == clusters.size - 1 { to_beat - packing.gain } else { 0.0 }
    packing.add(@pack_cluster(cluster, needed))
  }

  packing
}

fn Search.pack_cluster(edit self, cluster: Problem, to_beat: F64) -> Packing {
  if cluster.candidates is [only] { return Packing { names: [only.name], gain: only.gain } }

  relaxation = relax(cluster, edit @steps_left)
  order = most_promising_first(cluster, relaxation)
  var is_used = List.filled(cluster.item_count, false)
  var best = cluster.pack_greedily(order, edit is_used)
  if room_above(max(to_beat, best.gain), relaxation) <= 0.0 { return best }
  if @has_to_give_up() { return best }

  best.keep_better(@pack_around_whole_shares(cluster, relaxation))
  room = room_above(max(to_beat, best.gain), relaxation)
  if room <= 0.0 or @has_to_give_up() { return best }

  // A candidate is only in a better packing if its penalty leaves room for that. If this rules
  // many out, the cluster may fall apart, so it's worth starting again without a branch.
  is_live = relaxation.penalties.map(penalty => penalty < room)
  if is_live.count(each => each) * 10 < is_live.size * 9 {
    best.keep_better(@pack_subset(cluster, max(to_beat, best.gain), is_live))
    return best
  }

  for ruled_out in branches(cluster, relaxation.shares, order) {
    if room_above(max(to_beat, best.gain), relaxation) <= 0.0 or @has_to_give_up() { break }
    var keep = copy is_live
    for at in ruled_out { keep[at] = false }
    best.keep_better(@pack_subset(cluster, max(to_beat, best.gain), keep))
  }

  best
}

// Notes that the search is incomplete if its steps have run out, so only call it when there's more
// to search.
fn Search.has_to_give_up(edit self) -> Bool {
  if @steps_left <= 0 { @gave_up = true }
  @gave_up
}

// Takes the candidates that the relaxation is sure of, and searches the gaps between them. That's
// quick, and often finds the best packing, though it can't show that it has.
fn Search.pack_around_whole_shares(edit self, cluster: Problem, relaxation: Relaxation) -> Packing {
  whole = positions(cluster).filter(at => relaxation.shares[at] > whole_share)
  if whole.is_empty() { return Packing {} }

  var is_used = List.filled(cluster.item_count, false)
  var packing = cluster.pack_greedily(whole, edit is_used)
  is_free = cluster.candidates.map(candidate => not cluster.uses_any(candidate, is_used))
  packing.add(@pack_subset(cluster, 0.0, is_free))
  packing
}

// How much more than this gain a packing might have, not counting rounding error.
fn room_above(gain: F64, relaxation: Relaxation) -> F64 {
  relaxation.bound * (1.0 - gain_tolerance) - gain
}

fn most_promising_first(cluster: Problem, relaxation: Relaxation) -> List<Size> {
  // Shares are rounded because the relaxation leaves a trace of noise in them.
  positions(cluster)
    .sorted_by(at => (-(relaxation.shares[at] * 1000.0).round(), -cluster.candidates[at].gain))
}

// Divides the users of one contested item into two groups, neither of them empty. A packing has at
// most one of those candidates, so it does without one group or the other.
fn branches(cluster: Problem, shares: [F64], order: [Size]) -> [List<Size>; 2] {
  doubtful =
    positions(cluster).min_by(at => (shares[at] - 0.5).abs()) else panic("a cluster has candidates")
  items = cluster.items_of(cluster.candidates[doubtful])
  rival = order.first_where(at => at != doubtful and items.any(item => uses(cluster, at, item)))
    else panic("a cluster is connected")
  contested =
    items.first_where(item => uses(cluster, rival, item)) else panic("rivals share an item")

  // Users are grouped by an item that tells those two apart, which makes for even groups.
  telling = (copy items + cluster.items_of(cluster.candidates[rival])).first_where(
    item => uses(cluster, doubtful, item) != uses(cluster, rival, item)
  )
  var like_doubtful = List<Size>(), like_rival = List<Size>()
  for at in positions(cluster).filter(at => uses(cluster, at, contested)) {
    is_like_doubtful = match telling {
      some(item) => uses(cluster, at, item) == uses(cluster, doubtful, item)
      none => at == doubtful
    }

    if is_like_doubtful { like_doubtful.push(at) } else { like_rival.push(at) }
  }

  [like_rival, like_doubtful]
}

fn uses(cluster: Problem, at: Size, item: u32) -> Bool {
  cluster.items_of(cluster.candidates[at]).has(item)
}

fn positions(cluster: Problem) -> List<Size> {
  List.filled_by(cluster.candidates.size, at => Size(at))
}
