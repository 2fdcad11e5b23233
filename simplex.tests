import ./sample_problems { greatest_gain, problem_of, random_problem }

fn relax_fully(problem: Problem) -> Relaxation {
  var steps_left = Int.max_value()
  relax(problem, edit steps_left)
}

fn is_near(a: F64, b: F64) -> Bool { (a - b).abs() < 1e-4 }

test "two lesser candidates beat the one that's in their way" {
  relaxation = relax_fully(problem_of(4, [(2.0, [0, 1]), (3.0, [1, 2]), (2.0, [2, 3])]))
  expect relaxation.shares.map(share => share.round()) == [1.0, 0.0, 1.0]
  expect is_near(relaxation.bound, 4.0)
}

test "a ring of three rivals is taken in halves" {
  relaxation = relax_fully(problem_of(3, [(2.0, [0, 1]), (2.0, [1, 2]), (2.0, [2, 0])]))
  expect relaxation.shares.all(share => is_near(share, 0.5))
  expect is_near(relaxation.bound, 3.0)
}

// By duality, shares that fit and that gain as much as the bound are the best ones.
test "the shares fit, and gain as much as the bound" {
  problem = random_problem(each(0..300))
  relaxation = relax_fully(problem)
  var used = List.filled(problem.item_count, 0.0), gain = 0.0
  for at, candidate in problem.candidates {
    expect relaxation.shares[at] >= 0.0
    gain += relaxation.shares[at] * candidate.gain
    for item in problem.items_of(candidate) { used[item] += relaxation.shares[at] }
  }

  expect used.all(amount => amount < 1.0001) and is_near(gain, relaxation.bound)
}

test "the bound and the penalties are true however soon the steps run out" {
  problem = random_problem(each(0..20))
  var steps_left = each(0, 100, 300, 100_000)
  relaxation = relax(problem, edit steps_left)
  expect greatest_gain(problem) <= relaxation.bound + 1e-9

  for at, candidate in problem.candidates.first_items(5) {
    var is_used = List.filled(problem.item_count, false)
    _ = problem.pack_greedily([Size(at)], edit is_used)
    rest = problem.clusters(other => not problem.uses_any(problem.candidates[other], is_used))
    best_with_it = candidate.gain + rest.sum(cluster => greatest_gain(cluster))
    expect best_with_it <= relaxation.bound - relaxation.penalties[at] + 1e-9
  }
}
