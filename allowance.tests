import ./sample_costs { Line }
import ./sample_trees { choose_division, trees_and_forks_after }

// Trees 1 to 3 are the daughters in frame 1, whose best histories save 12.5, 12 and 12. Tree 3 may
// divide into trees 5 and 7, saving 12.5, and the first track into 4 and 6, saving 7.5.
test "unchosen daughters go best first, with those who have the same nearest chosen ancestor" {
  var (trees, forks) =
    trees_and_forks_after([0.0], [[-4.0, -2.0, 4.0], [-2.0, 8.0, 9.0]], Line { division: 1.0 })
  expect unchosen_daughters(forks, trees) == [[1, 5, 7, 2, 3, 4, 6]]

  choose_division(edit trees, [1, 3])
  expect unchosen_daughters(forks, trees) == [[2, 4, 6], [5, 7]]

  // Each group shares an allowance, and the other trees follow with one each.
  rounds = rounds_of(forks, trees)
  expect rounds[0].map(turn => (turn.tree, turn.has_new_allowance))
    == [(2, true), (4, false), (6, false), (5, true), (7, false)]
  expect rounds[1] == [Turn { tree: 0 }, Turn { tree: 1 }, Turn { tree: 3 }]
}
