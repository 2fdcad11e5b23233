// Solves the linear relaxation of a packing problem, in which a candidate may be taken in part. In
// tracking its answer is usually whole already. Otherwise it guides the search, and bounds what the
// search can find.
//
// This is the revised primal simplex method. It stores the inverse of the basis as sparse columns,
// because a basis here is close to a forest, and its inverse is mostly zeros.
//
// The method runs on floats, which have too few digits to tell close gains apart. So it goes in
// rounds, each of which corrects the last one's prices, and those are kept as whole numbers.

import random
import ./packing { Candidate, Problem }

// Any packing's gain is the bound, less its candidates' penalties, less the prices of the items
// that it leaves unused. No price or penalty is negative.
pub data Relaxation {
  bound: i128,
  // By item.
  prices: List<i128>,
  // By candidate. A share is how much of it is taken, from about 0 to about 1.
  penalties: List<i128>,
  shares: List<F64>,
}

// Each item's supply is raised above 1 by a different amount of about this size. That breaks the
// ties that would have the method go round in circles.
const perturbation = 1e-7

// A profit below this part of what a round has to correct is taken for rounding error.
const profit_tolerance = 1e-13

// Dividing by less than this would swamp the inverse with rounding error.
const smallest_pivot = 1e-7

// An entry below this is what's left of a zero after rounding.
const smallest_entry = 1e-11

// A pass brings in at most one of this many neighboring candidates, since neighbors tend to be
// alike.
const block_size = 32

// A round corrects some 40 bits of the prices, which have 127.
const max_rounds = 5

// Makes the bound tight to less than `grain`, the least by which two packings' gains can differ.
// Subtracts the steps that it takes from `steps_left`. If they run out, it stops early, and its
// bound and penalties are looser but still true.
pub fn relax(problem: Problem<i128>, grain: i128, edit steps_left: Int) -> Relaxation {
  largest_gain = problem.candidates.max_by(candidate => candidate.gain)?.gain else 0
  allowed_error = grain / (4 * max(problem.item_count, 1))
  var basis = Basis.new(problem.item_count), prices = List.filled(problem.item_count, i128(0))
  basis.take_usual(problem, edit steps_left)
  var penalties = problem.candidates.map(candidate => -candidate.gain)
  for _ in 0..max_rounds {
    error = basis.error_of(prices, penalties)
    if steps_left <= 0 or error <= allowed_error { break }
    basis.start_round(problem, prices, penalties)
    while steps_left > 0 {
      if not basis.improve(problem, F64(error) * profit_tolerance, edit steps_left) { break }
    }

    // The second correction is for the rounding of the first, and usually saves another round.
    basis.correct(edit prices, largest_gain)
    basis.reprice(problem, prices)
    basis.correct(edit prices, largest_gain)
    penalties = penalties_at(problem, prices)
  }

  var shares = List.filled(problem.candidates.size, 0.0)
  for slot, occupant in basis.occupants {
    if occupant is :candidate(at) { shares[at] = basis.amounts[slot] }
  }

  if penalties.any(each => each < 0) {
    cover_gains(problem, edit prices)
    penalties = penalties_at(problem, prices)
  }

  Relaxation { shares, bound: prices.sum(), prices, penalties }
}

// Raises prices until no candidate gains more than its items cost. Then no packing gains more than
// all the items cost, so the bound holds however the prices were found.
fn cover_gains(problem: Problem<i128>, edit prices: [i128]) {
  for candidate in problem.candidates {
    profit = -penalty(problem, candidate, prices)
    if profit > 0 { prices[problem.items_of(candidate)[0]] += profit }
  }
}

fn penalties_at(problem: Problem<i128>, prices: [i128]) -> List<i128> {
  problem.candidates.map(candidate => penalty(problem, candidate, prices))
}

fn penalty(problem: Problem<i128>, candidate: Candidate<i128>, prices: [i128]) -> i128 {
  problem.items_of(candidate).sum(item => prices[item]) - candidate.gain
}

fn total_price(prices: [F64], items: [u32]) -> F64 { items.sum(item => prices[item]) }

// A candidate by its position, or an item's unused supply.
type Variable = candidate(Size) | unused(u32)

// A basis has as many slots as there are items. Each holds a variable.
type Basis {
  // By candidate, and by item for leaving it unused: the profit at the last round's prices.
  gains: List<F64> = [],
  unused_gains: List<F64> = [],
  // By slot: its variable, and how much of it.
  occupants: List<Variable>,
  amounts: List<F64>,
  // By item: its dual value for those gains, and its column of the inverse.
  prices: List<F64>,
  inverse: List<List<Entry>>,
  // By slot: the items whose columns have an entry there. It may have repeats, and items whose
  // entries have since become zero.
  users: List<List<u32>>,
  // How fast each slot's amount falls as the entering variable rises.
  direction: Accumulator,
  // Scratch space, by slot. It's all false between calls.
  is_updated: List<Bool>,
}

data Entry { slot: u32, value: F64 }

// Starts with nothing taken.
fn Basis.new(size: Size) -> Basis {
  var rng = random.new(0)
  Basis {
    occupants: List.filled_by(size, item => Variable.unused(u32(item))),
    amounts: List.filled_by(size, _ => 1.0 + perturbation * (1.0 + rng.float())),
    prices: List.filled(size, 0.0),
    inverse: List.filled_by(size, item => [Entry { slot: u32(item), value: 1.0 }].list()),
    users: List.filled_by(size, item => [u32(item)].list()),
    direction: Accumulator { values: List.filled(size, 0.0), slots: [] },
    is_updated: List.filled(size, false),
  }
}

// Takes the usual candidates into a new basis. Each one's last item is given the least supply, so
// that the price goes there. If that's left to chance, the inverse gets far denser.
fn Basis.take_usual(edit self, problem: Problem<i128>, edit steps_left: Int) {
  for candidate in problem.candidates {
    if not candidate.is_usual { continue }
    items = problem.items_of(candidate)
    scarcest = items.min_by(item => @amounts[item]) else panic("a candidate has items")
    @amounts.swap(scarcest, items[items.size - 1])
  }

  // The amounts are only the supplies until the first pivot.
  for at, candidate in problem.candidates {
    if candidate.is_usual {
      _ = @pivot(:candidate(at), problem.items_of(candidate), 0.0, edit steps_left)
    }
  }
}

// How far these prices are from the basis's own, if that's the best: the most that a candidate
// would gain at them, or that a variable in the basis loses.
fn Basis.error_of(self, prices: [i128], penalties: [i128]) -> i128 {
  var error = -(penalties.min() else 0)
  for occupant in @occupants {
    error = max(error, match occupant {
      :candidate(at) => penalties[at]
      :unused(item) => prices[item]
    })
  }

  error
}

// Takes these prices as given, so that the basis only has to find what they're out by.
fn Basis.start_round(edit self, problem: Problem<i128>, prices: [i128], penalties: [i128]) {
  @gains = penalties.map(each => -roughly(each))
  @unused_gains = prices.map(price => -roughly(price))
  @reprice(problem, prices)
}

// Works out the corrections to these prices at which every variable in the basis breaks even.
fn Basis.reprice(edit self, problem: Problem<i128>, prices: [i128]) {
  losses = @occupants.map(variable => roughly(match variable {
    :candidate(at) => penalty(problem, problem.candidates[at], prices)
    :unused(item) => prices[item]
  }))

  for item, column in @inverse {
    var correction = 0.0
    for entry in column { correction -= entry.value * losses[entry.slot] }
    @prices[item] = correction
  }
}

// No item is worth more than the largest gain, or less than nothing.
fn Basis.correct(self, edit prices: [i128], largest_gain: i128) {
  limit = F64(largest_gain)
  for item, correction in @prices {
    prices[item] = (prices[item] + i128(correction.clamp(-limit, limit))).clamp(0, largest_gain)
  }
}

// This is much quicker than F64(number), which takes care over the last bit.
fn roughly(number: i128) -> F64 {
  low_bits = (1 << 40) - 1
  high = F64(Int(number >> 80)).ldexp(80)
  high + F64(Int.wrap(number >> 40) & low_bits).ldexp(40) + F64(Int.wrap(number) & low_bits)
}

// Makes one pass over the variables, bringing in profitable ones. Returns whether it brought in
// any.
fn Basis.improve(edit self, problem: Problem<i128>, tolerance: F64, edit steps_left: Int) -> Bool {
  var has_improved = false
  steps_left -= problem.size()
  for (at, first_appeal) in @shortlist(problem, tolerance) {
    // Earlier pivots change the prices, and may have made this one a poor choice.
    items = problem.items_of(problem.candidates[at])
    if @appeal(@gains[at], items, tolerance) < first_appeal * 0.7 { continue }

    profit = @gains[at] - total_price(@prices, items)
    if @pivot(:candidate(at), items, profit, edit steps_left) { has_improved = true }
    if steps_left <= 0 { return has_improved }
  }

  // It pays to leave some of an item unused if its price is negative.
  for item in 0..@prices.size {
    profit = @unused_gains[item] - @prices[item]
    if profit > tolerance and @pivot(:unused(u32(item)), [u32(item)], profit, edit steps_left) {
      has_improved = true
    }

    if steps_left <= 0 { break }
  }

  has_improved
}

// The better half of the blocks' most appealing candidates, best first, each with its appeal.
fn Basis.shortlist(self, problem: Problem<i128>, tolerance: F64) -> List<(Size, F64)> {
  var winners = List<(Size, F64)>()
  for start in 0..problem.candidates.size by block_size {
    var best = 0, best_appeal = 0.0
    for at in start..min(start + block_size, problem.candidates.size) {
      appeal = @appeal(@gains[at], problem.items_of(problem.candidates[at]), tolerance)
      if appeal > best_appeal { (best, best_appeal) = (at, appeal) }
    }

    if best_appeal > 0.0 { winners.push((best, best_appeal)) }
  }

  winners.sort_by(((_, appeal)) => -appeal)
  winners.truncate(winners.size.ceil_div(2))
  winners
}

// A candidate's profit, discounted by how many slots it would disturb, or 0 if it has none. This is
// a cheap stand-in for the steepest-edge rule, and it keeps the inverse sparse.
fn Basis.appeal(self, gain: F64, items: [u32], tolerance: F64) -> F64 {
  profit = gain - total_price(@prices, items)
  if profit <= tolerance { return 0.0 }
  profit / F64(items.sum(item => @inverse[item].size)).sqrt()
}

// Takes as much as it can of a variable that uses these items, in place of the first one that this
// drives to zero. Returns false if rounding error has left no safe slot for it.
fn Basis.pivot(
  edit self,
  entering: Variable,
  items: [u32],
  profit: F64,
  edit steps_left: Int,
) -> Bool {
  @direction.clear()
  for item in items {
    for entry in @inverse[item] { @direction.add(entry) }
  }

  @direction.drop_zeros()
  leaving = @leaving_slot() else return false
  amount = @amounts[leaving] / @direction.values[leaving]
  for slot in @direction.slots {
    @amounts[slot] = max(@amounts[slot] - amount * @direction.values[slot], 0.0)
  }

  @amounts[leaving] = amount
  @occupants[leaving] = entering

  var users = @users[leaving].take()
  users.sort()
  users.dedup()
  for item in users {
    steps_left -= @inverse[item].size + @direction.slots.size
    entry = @inverse[item].first_where(entry => entry.slot == leaving) else continue
    factor = entry.value / @direction.values[leaving]
    @update_column(item, leaving, factor)
    @prices[item] += factor * profit
    @users[leaving].push(item)
  }

  true
}

fn Basis.leaving_slot(self) -> u32? {
  var leaving: u32? = none, least = F64.infinity()
  for slot in @direction.slots {
    rate = @direction.values[slot]
    if rate > smallest_pivot and @amounts[slot] / rate < least {
      (leaving, least) = (slot, @amounts[slot] / rate)
    }
  }

  leaving
}

// Subtracts a multiple of the direction from an item's column, and puts the multiplier in the slot
// that's changing hands.
fn Basis.update_column(edit self, item: u32, leaving: u32, factor: F64) {
  edit column = @inverse[item]
  var kept = 0
  for at in 0..column.size {
    slot = column[at].slot
    rate = @direction.values[slot]
    value = if slot == leaving { factor } else { column[at].value - factor * rate }
    @is_updated[slot] = rate != 0.0
    column[kept] = Entry { slot, value }
    kept += Int(value.abs() > smallest_entry)
  }

  column.truncate(kept)
  for slot in @direction.slots {
    if replace(edit @is_updated[slot], false) { continue }
    column.push(Entry { slot, value: -factor * @direction.values[slot] })
    @users[slot].push(item)
  }
}

// A sparse vector that's stored in full, beside a list of the slots that aren't zero.
type Accumulator { values: List<F64>, slots: List<u32> }

fn Accumulator.clear(edit self) {
  for slot in @slots { @values[slot] = 0.0 }
  @slots.clear()
}

fn Accumulator.add(edit self, entry: Entry) {
  if @values[entry.slot] == 0.0 { @slots.push(entry.slot) }

  // A sum that cancels is kept just off zero until drop_zeros, so that no slot is listed twice.
  sum = @values[entry.slot] + entry.value
  @values[entry.slot] = if sum == 0.0 { smallest_entry } else { sum }
}

fn Accumulator.drop_zeros(edit self) {
  for slot in @slots {
    if @values[slot].abs() <= smallest_entry { @values[slot] = 0.0 }
  }

  @slots.retain(slot => @values[slot] != 0.0)
}
