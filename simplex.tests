import ./packing { pack_greedily }
import ./sample_problems { greatest_gain, problem_of, random_problem, whole }

const grain: i128 = 1 << 12

fn relax_fully(problem: Problem<i128>) -> Relaxation {
  var steps_left = Int.max_value()
  relax(problem, grain, edit steps_left)
}

fn is_near(a: F64, b: F64) -> Bool { (a - b).abs() < 1e-4 }

test "two lesser candidates beat the one that's in their way" {
  relaxation = relax_fully(problem_of(4, [(2.0, [0, 1]), (3.0, [1, 2]), (2.0, [2, 3])]))
  expect relaxation.shares.map(share => share.round()) == [1.0, 0.0, 1.0]
  expect 0 <= relaxation.bound - whole(4.0) < grain
}

test "a ring of three rivals is taken in halves" {
  relaxation = relax_fully(problem_of(3, [(2.0, [0, 1]), (2.0, [1, 2]), (2.0, [2, 0])]))
  expect relaxation.shares.all(share => is_near(share, 0.5))
  expect 0 <= relaxation.bound - whole(3.0) < grain
}

// By duality, shares that fit and that gain as much as the bound are the best ones.
test "the shares fit, and gain as much as the bound" {
  problem = random_problem(each(0..300))
  relaxation = relax_fully(problem)
  var used = List.filled(problem.item_count, 0.0), gain = 0.0
  for at, candidate in problem.candidates {
    expect relaxation.shares[at] >= 0.0
    gain += relaxation.shares[at] * F64(candidate.gain) / F64(whole(1.0))
    for item in problem.items_of(candidate) { used[item] += relaxation.shares[at] }
  }

  expect used.all(amount => amount < 1.0001)
    and is_near(gain, F64(relaxation.bound) / F64(whole(1.0)))
}

test "the bound and the penalties are true however soon the steps run out" {
  problem = random_problem(each(0..20))
  var steps_left = each(0, 100, 300, 100_000)
  relaxation = relax(problem, grain, edit steps_left)
  expect greatest_gain(problem) <= relaxation.bound

  for at, candidate in problem.candidates.first_items(5) {
    var is_used = List.filled(problem.item_count, false)
    _ = pack_greedily(problem, [Size(at)], edit is_used)
    rest = problem.clusters(other => not problem.uses_any(problem.candidates[other], is_used))
    best_with_it = candidate.gain + rest.sum(cluster => greatest_gain(cluster))
    expect best_with_it <= relaxation.bound - relaxation.penalties[at]
  }
}

test "hints about what's usually taken don't change the bound, even if they're wrong" {
  problem = random_problem(each(0..100))
  var hinted = Problem<i128>.new(problem.item_count)
  for at, candidate in problem.candidates {
    hinted.add(candidate.name, candidate.gain, problem.items_of(candidate), is_usual: at % 3 == 0)
  }

  expect (relax_fully(hinted).bound - relax_fully(problem).bound).abs() < grain
}
