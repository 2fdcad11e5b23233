import ./sample_problems { greatest_gain, problem_of, random_problem, whole }

fn chain() -> Problem<i128> {
  problem_of(6, [(2.0, [5, 1]), (3.0, [1, 2]), (2.0, [2, 3]), (1.0, [4])])
}

fn Problem.names(self) -> List<Size> { @candidates.map(candidate => candidate.name) }

test "candidates that are joined by shared items are one cluster" {
  clusters = chain().clusters(_ => true)
  expect clusters.map(cluster => cluster.names()) == [[3], [0, 1, 2]]
  expect clusters[1].item_count == 4 and clusters[1].items == [0, 1, 1, 2, 2, 3]
}

test "leaving a candidate out can split a cluster" {
  expect chain().clusters(at => at != 1).map(cluster => cluster.names()) == [[3], [0], [2]]
}

test "solving each cluster solves the problem" {
  problem = random_problem(each(0..40))
  total = problem.clusters(_ => true).sum(cluster => greatest_gain(cluster))
  expect total == greatest_gain(problem)
}

test "greedy packing skips a candidate whose item is taken" {
  var is_used = List.filled(6, false)
  expect pack_greedily(chain(), [1, 0, 3], edit is_used)
    == Packing { names: [1, 3], gain: whole(4.0) }
  expect is_used == [false, true, true, false, true, false]
}
