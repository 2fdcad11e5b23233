import ./frame { prepare }
import ./sample_costs { Line, Motion }
import ./tree { growth_of, plant }
import ./twins { Twins }

// Two tracks start in frame 0. Each one's history 1 takes the only detection of frame 1.
fn rivals() -> List<Tree<Motion>> {
  List.filled_by(2, index => {
    var tree = plant(Line {}, prepare(Line {}, 0, [0.0, 2.0]), index) else panic("it can start")
    var twins = Twins(1)
    tree.grow(growth_of(edit twins, tree, Line {}, prepare(Line {}, 1, [1.0]), 0, 100, Map()))
    tree
  })
}

test "a history is refused if its tree has one, or if a rival has one of its detections" {
  trees = rivals()
  var choice = Choice(0, [[none, none], [none]], trees.size)
  expect choice.offer(trees, 1, 1)
  expect not choice.offer(trees, 1, 0) and not choice.offer(trees, 0, 1)
  expect choice.histories == [none, 1] and choice.owners == [[none, 1], [1]]

  expect choice.offer(trees, 0, 0)
  expect choice.histories == [0, 1] and choice.owners == [[0, 1], [1]]
}
