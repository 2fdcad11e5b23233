import random
import ./sample_problems { ample_effort, greatest_gain, problem_of, random_problem, solve, whole }
import ./strategy { Answer }

// The gain of some candidates, which mustn't share an item.
fn valid_gain(problem: Problem<i128>, names: [Size]) -> i128 {
  chosen = names.map(name => problem.candidates[name])
  items = chosen.flat_map(candidate => copy problem.items_of(candidate))
  expect Set.of(items).size == items.size
  chosen.sum(candidate => candidate.gain)
}

fn answer_to(problem: Problem<i128>, effort: Size) -> Answer {
  totals = with_gains(problem, gain => Total(F64(gain)).plus(Total(F64(gain - i128(F64(gain))))))
  solve(totals, effort)
}

// The gain of the search's answer, which it has to be sure of.
fn best_gain(problem: Problem<i128>, effort: Size = ample_effort) -> i128 {
  answer = answer_to(problem, effort)
  expect not answer.gave_up and not answer.is_rounded
  valid_gain(problem, answer.names)
}

test "it finds the greatest gain" {
  problem = random_problem(each(0..1500))
  expect best_gain(problem) == greatest_gain(problem)
}

// Every packing that covers as many items gains the same, to far more digits than a float has.
test "it finds the greatest gain when only the last digits differ" {
  (seed, bits) = (each(0..150), each(40, 60, 100))
  var rng = random.new(seed)
  shape = random_problem(seed)
  var problem = Problem<i128>.new(shape.item_count)
  for candidate in shape.candidates {
    items = shape.items_of(candidate)
    problem.add(candidate.name, (i128(items.size) << bits) - rng.below(9), items)
  }

  expect best_gain(problem) == greatest_gain(problem)
}

test "a search that's cut short still packs, and only says that it's best when it is" {
  problem = random_problem(each(0..60))
  for cluster in problem.clusters(_ => true) {
    for steps_left in [0, 100, 400, 1600, 6400] {
      var search = Search { steps_left, grain: grain_of(cluster) }
      packing = search.pack_by_regions(cluster)
      expect valid_gain(problem, packing.names) == packing.gain
      expect search.gave_up or packing.gain == greatest_gain(cluster)
    }
  }
}

test "with no effort it says that it gave up" {
  problem = problem_of(4, [(2.0, [0, 1]), (3.0, [1, 2]), (2.0, [2, 3])])
  expect answer_to(problem, 0) == Answer { names: [1], gave_up: true }
}

test "candidates that use the same items can be told apart" {
  cluster = problem_of(2, [(1.0, [0, 1]), (1.0, [1, 0])])
  expect branches(cluster, [0.5, 0.5]) == [[1], [0]]
}

// A search that didn't split its problem would try 2^40 combinations.
test "rings of rivals are solved one at a time, even if they're weakly joined" {
  are_joined = each(false, true)
  var candidates = List<(F64, List<u32>)>()
  for ring in 0..40 {
    first = u32(ring * 3)
    for side in 0..3 {
      candidates.push((2.0, [first + u32(side), first + u32((side + 1) % 3)]))
    }

    if are_joined and ring > 0 { candidates.push((0.1, [first - 1, first, first + 1])) }
  }

  expect best_gain(problem_of(120, candidates), 1000) == whole(80.0)
}

// Candidates only reach a few items along a line, so the doubts form many regions that touch.
fn long_problem(seed: Int) -> Problem<i128> {
  var rng = random.new(seed), problem = Problem<i128>.new(64)
  for name in 0..rng.between(60, 160) {
    first = rng.below(60)
    items = rng.sample(List.filled_by(5, at => u32(first + at)), rng.between(2, 3))
    problem.add(name, whole(F64(items.size) + rng.float()), items)
  }

  problem
}

// Sweeps along the line, keeping the best gain for each way to use the next five items.
fn greatest_gain_along_line(problem: Problem<i128>) -> i128 {
  var best = List.filled(32, i128(0))
  for first in 0..problem.item_count {
    for candidate in problem.candidates.filter(each => problem.items_of(each).min() == u32(first)) {
      needed = problem.items_of(candidate).sum(item => 1 << (Int(item) - first))
      for subset in reverse 0..32 {
        if (subset & needed) == needed {
          best[subset] = max(best[subset], best[subset - needed] + candidate.gain)
        }
      }
    }

    best = List.filled_by(32, subset => best[(subset * 2 + 1) % 32])
  }

  best[31]
}

test "it finds the greatest gain when regions have to merge" {
  problem = long_problem(each(0..150))
  expect best_gain(problem) == greatest_gain_along_line(problem)
}

// The bridge's penalty is more than either ring's shortfall, but less than the two together.
test "a candidate may only help by making up the shortfalls of two regions" {
  problem = problem_of(6, [
    (2.0, [0, 1]),
    (2.0, [1, 2]),
    (2.0, [2, 0]),
    (2.0, [3, 4]),
    (2.0, [4, 5]),
    (2.0, [5, 3]),
    (0.5, [2, 3]),
  ])
  expect best_gain(problem) == whole(4.5)
}
