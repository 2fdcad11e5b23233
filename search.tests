import random
import ./sample_problems { greatest_gain, problem_of, random_problem }

const ample_effort = 1_000_000

fn expect_valid(problem: Problem, packing: Packing) {
  chosen = packing.names.map(name => problem.candidates[name])
  items = chosen.flat_map(candidate => copy problem.items_of(candidate))
  expect Set.of(items).size == items.size
  expect (chosen.sum(candidate => candidate.gain) - packing.gain).abs() < 1e-9
}

test "it finds the greatest gain" {
  problem = random_problem(each(0..1500))
  answer = best_packing(problem, ample_effort)
  expect_valid(problem, answer.packing)
  expect answer.is_best and (answer.packing.gain - greatest_gain(problem)).abs() < 1e-9
}

test "a search that's cut short still packs, and only says that it's best when it is" {
  problem = random_problem(each(0..60))
  for cluster in problem.clusters(_ => true) {
    for steps_left in [0, 100, 400, 1600, 6400] {
      var search = Search { steps_left }
      packing = search.pack_by_regions(cluster)
      expect_valid(problem, packing)
      expect search.gave_up or (packing.gain - greatest_gain(cluster)).abs() < 1e-9
    }
  }
}

test "with no effort it says that it gave up" {
  problem = problem_of(4, [(2.0, [0, 1]), (3.0, [1, 2]), (2.0, [2, 3])])
  expect best_packing(problem, 0)
    == Answer { packing: Packing { names: [1], gain: 3.0 }, is_best: false }
}

test "candidates that use the same items can be told apart" {
  cluster = problem_of(2, [(1.0, [0, 1]), (1.0, [1, 0])])
  expect branches(cluster, [0.5, 0.5]) == [[1], [0]]
}

// A search that didn't split its problem would try 2^40 combinations.
test "rings of rivals are solved one at a time, even if they're weakly joined" {
  are_joined = each(false, true)
  var candidates = List<(F64, List<u32>)>()
  for ring in 0..40 {
    first = u32(ring * 3)
    for side in 0..3 {
      candidates.push((2.0, [first + u32(side), first + u32((side + 1) % 3)]))
    }

    if are_joined and ring > 0 { candidates.push((0.1, [first - 1, first, first + 1])) }
  }

  answer = best_packing(problem_of(120, candidates), 1000)
  expect answer.packing.gain == 80.0 and answer.is_best
}

// Candidates only reach a few items along a line, so the doubts form many regions that touch.
fn long_problem(seed: Int) -> Problem {
  var rng = random.new(seed), problem = Problem.new(64)
  for name in 0..rng.between(60, 160) {
    first = rng.below(60)
    items = rng.sample(List.filled_by(5, at => u32(first + at)), rng.between(2, 3))
    problem.add(name, F64(items.size) + rng.float(), items)
  }

  problem
}

// Sweeps along the line, keeping the best gain for each way to use the next five items.
fn greatest_gain_along_line(problem: Problem) -> F64 {
  var best = List.filled(32, 0.0)
  for first in 0..problem.item_count {
    for candidate in problem.candidates.filter(each => problem.items_of(each).min() == u32(first)) {
      needed = problem.items_of(candidate).sum(item => 1 << (Int(item) - first))
      for subset in reverse 0..32 {
        if (subset & needed) == needed {
          best[subset] = max(best[subset], best[subset - needed] + candidate.gain)
        }
      }
    }

    best = List.filled_by(32, subset => best[(subset * 2 + 1) % 32])
  }

  best[31]
}

test "it finds the greatest gain when regions have to merge" {
  problem = long_problem(each(0..150))
  answer = best_packing(problem, ample_effort)
  expect_valid(problem, answer.packing)
  expect answer.is_best and (answer.packing.gain - greatest_gain_along_line(problem)).abs() < 1e-9
}

// The bridge's penalty is more than either ring's shortfall, but less than the two together.
test "a candidate may only help by making up the shortfalls of two regions" {
  problem = problem_of(6, [
    (2.0, [0, 1]),
    (2.0, [1, 2]),
    (2.0, [2, 0]),
    (2.0, [3, 4]),
    (2.0, [4, 5]),
    (2.0, [5, 3]),
    (0.5, [2, 3]),
  ])
  expect best_packing(problem, ample_effort).packing.gain == 4.5
}
