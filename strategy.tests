import ./packing { with_gains }
import ./sample_problems { FixedHints, ample_effort, problem_of, solve, whole }

test "it says when a cluster's gains are too far apart, which spoils no other cluster" {
  problem = problem_of(4, [(1.0, [0]), (2.0, [0]), (3.0, [1, 2]), (4.0, [2, 3]), (2.0, [1])])
  answer =
    solve(with_gains(problem, gain => Total(if gain == whole(2.0) { 1e100 } else { F64(gain) })))
  expect answer.is_rounded and answer.names.sorted() == [1, 3, 4]

  apart = solve(
    with_gains(
      problem_of(2, [(1.0, [0]), (2.0, [0]), (3.0, [1]), (4.0, [1])]),
      gain => Total(F64(gain).ldexp(if gain > whole(2.0) { 200 } else { 0 })),
    )
  )
  expect apart == Answer { names: [1, 3] }
}

// Each lane is three items. Three spare pairs can cover two lanes' items, and gain more than they
// do.
fn best_of_two_lanes(is_complete: Bool, frames: [Size], delay_needed: Int = 0) -> Answer {
  var problem = Problem<Total>.new(6)
  problem.add(0, Total(10.0), [0, 1, 2])
  problem.add(1, Total(10.0), [3, 4, 5])
  for at in 0..3 {
    problem.add(2 + at, Total(7.0), [u32(at), u32(3 + at)], is_spare: true)
  }

  hints = FixedHints { frames, delay: delay_needed }
  Strategy { hints, effort: ample_effort, is_complete }.best_packing(problem)
}

test "a unison is only broken up for a packing that's sure to be the best of all" {
  expect best_of_two_lanes(true, [0, 1, 2]).names.sorted() == [2, 3, 4]
  expect best_of_two_lanes(false, [0, 1, 2]) == Answer { names: [0, 1] }
}

test "lanes that are alike aren't a unison if each has two detections in one frame" {
  expect best_of_two_lanes(false, [0, 1, 1]).names.sorted() == [2, 3, 4]
}

test "spares that need a longer delay than 1 are only searched to be sure of the best of all" {
  expect best_of_two_lanes(false, [0, 1, 1], delay_needed: 1).names.sorted() == [2, 3, 4]
  expect best_of_two_lanes(false, [0, 1, 1], delay_needed: 2) == Answer { names: [0, 1] }
  expect best_of_two_lanes(true, [0, 1, 1], delay_needed: 2).names.sorted() == [2, 3, 4]
}
