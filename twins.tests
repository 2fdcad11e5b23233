import ./sample_costs { Line, Motion }
import ./sample_trees { open_detections, trees_after }

// A tree's histories that aren't spares, by their detections' indexes.
fn lane(tree: Tree<Motion>) -> List<Text> {
  var histories = List<Text>()
  for at, node in tree.nodes {
    if node.is_spare { continue }
    histories.push(open_detections(tree, at).map(id => "{id.index}").join(" "))
  }

  histories
}

test "twin trees take turns" {
  expect trees_after([0.0, 0.0], [[1.0, 1.0], [2.0, 2.0]], Line {}).map(lane)
    == [["0", "0 0", "0 0 0"], ["1", "1 1", "1 1 1"]]
}

test "a tree that's different doesn't take one of their turns" {
  expect trees_after([0.0, 3.0, 0.0], [[1.0, 1.0]], Line {}).map(lane)
    == [["0", "0 0"], ["1", "1 1"], ["2", "2 1"]]
}

test "parts that meet share out the twins" {
  expect trees_after([0.0, 3.0, 0.0, 3.0], [[1.0, 1.0, 1.0, 1.0]], Line {}).map(lane)
    == [["0", "0 0"], ["1", "1 1"], ["2", "2 2"], ["3", "3 3"]]
}

test "spares stay spares when the twins part" {
  expect lane(trees_after([0.0, 0.0], [[1.0, 1.0], [2.0, 3.0]], Line {})[1])
    == ["1", "1 1", "1 1 0", "1 1 1"]
}

test "a history that was only tied by chance stops being a spare" {
  expect lane(trees_after([0.0], [[-1.0, 1.0], [2.0]], Line {})[0])
    == ["0", "0 0", "0 0 0", "0 1 0"]
}
