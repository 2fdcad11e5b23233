import ./sample_costs { Line }
import ./sample_trees { trees_after }

// Two tracks start in frame 0. Each one's history 1 takes the only detection of frame 1.
test "a history is refused if its tree has one, or if a rival has one of its detections" {
  trees = trees_after([0.0, 2.0], [[1.0]], Line {})
  var choice = Choice(0, [[none, none], [none]], trees.size)
  expect choice.offer(trees, 1, 1)
  expect not choice.offer(trees, 1, 0) and not choice.offer(trees, 0, 1)
  expect choice.histories == [none, 1] and choice.owners == [[none, 1], [1]]

  expect choice.offer(trees, 0, 0)
  expect choice.histories == [0, 1] and choice.owners == [[0, 1], [1]]
}
