// Packing problems for tests, and a quick and a slow way to solve them.

import random
import ./packing { Problem }
import ./strategy { Answer, Hints, Strategy }
import ./total { Total }

// The search's whole number for a gain. It has room for all of the digits of those in these tests.
pub fn whole(gain: F64) -> i128 { i128(gain.ldexp(70)) }

// Each candidate is a gain and its items, and is named by its position.
pub fn problem_of(item_count: Size, candidates: [(F64, List<u32>)]) -> Problem<i128> {
  var problem = Problem<i128>.new(item_count)
  for name, (gain, items) in candidates { problem.add(name, whole(gain), items) }
  problem
}

// A problem of up to 12 items. With an even seed its gains are whole, so it has many ties.
pub fn random_problem(seed: Int) -> Problem<i128> {
  var rng = random.new(seed)
  all_items = List.filled_by(rng.between(1, 12), item => u32(item))
  var problem = Problem<i128>.new(all_items.size)
  for name in 0..rng.below(40) {
    items = rng.sample(all_items, rng.between(1, 4))
    extra = if seed % 2 == 0 { F64(rng.below(2)) } else { rng.float() }
    problem.add(name, whole(F64(items.size * 2 - 1) + extra), items)
  }

  problem
}

pub const ample_effort = 1_000_000

// No candidate is a fallback, and all need this delay. The items go round these frames, if any.
pub data FixedHints { frames: List<Size> = [], delay: Int = 0 }

pub FixedHints is Hints {
  fn is_fallback(self, _name: Size) -> Bool { false }
  fn delay_needed(self, _name: Size) -> Int { @delay }

  fn frame_of(self, item: u32) -> Size? {
    if @frames.is_empty() { none } else { @frames[item % @frames.size] }
  }
}

pub fn solve(problem: Problem<Total>, effort: Size = ample_effort) -> Answer {
  hints = FixedHints {}
  Strategy { hints, effort, is_complete: true }.best_packing(problem)
}

// The greatest gain of any packing, found by working it out for every subset of the items.
pub fn greatest_gain(problem: Problem<i128>) -> i128 {
  var best = List.filled(1 << problem.item_count, i128(0))
  for candidate in problem.candidates {
    needed = problem.items_of(candidate).sum(item => 1 << Int(item))
    for subset in reverse 0..best.size {
      if (subset & needed) == needed {
        best[subset] = max(best[subset], best[subset - needed] + candidate.gain)
      }
    }
  }

  best[best.size - 1]
}
