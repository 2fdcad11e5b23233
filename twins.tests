import ./frame { prepare }
import ./reading { DetectionId }
import ./sample_costs { Line, Motion }
import ./tree { growth_of, plant }

// The trees that start with these points, after these further frames.
fn trees_after(starts: [F64], frames: [List<F64>]) -> List<Tree<Motion>> {
  first = prepare(Line {}, 0, starts)
  var trees =
    List.filled_by(starts.size, at => plant(Line {}, first, at) else panic("it can start"))
  for done, points in frames {
    frame = prepare(Line {}, done + 1, points)
    var twins = Twins(points.size)
    for edit tree in trees {
      tree.grow(growth_of(edit twins, tree, Line {}, frame, 0, 100, Map()))
    }
  }

  trees
}

// A tree's histories that aren't spares, by their detections' indexes.
fn lane(tree: Tree<Motion>) -> List<Text> {
  var histories = List<Text>()
  for at, node in tree.nodes {
    if node.is_spare { continue }
    var ids = List<DetectionId>()
    tree.list_open_detections(at, edit ids)
    histories.push(ids.reversed().map(id => "{id.index}").join(" "))
  }

  histories
}

test "twin trees take turns" {
  expect trees_after([0.0, 0.0], [[1.0, 1.0], [2.0, 2.0]]).map(lane)
    == [["0", "0 0", "0 0 0"], ["1", "1 1", "1 1 1"]]
}

test "a tree that's different doesn't take one of their turns" {
  expect trees_after([0.0, 3.0, 0.0], [[1.0, 1.0]]).map(lane)
    == [["0", "0 0"], ["1", "1 1"], ["2", "2 1"]]
}

test "parts that meet share out the twins" {
  expect trees_after([0.0, 3.0, 0.0, 3.0], [[1.0, 1.0, 1.0, 1.0]]).map(lane)
    == [["0", "0 0"], ["1", "1 1"], ["2", "2 2"], ["3", "3 3"]]
}

test "spares stay spares when the twins part" {
  expect lane(trees_after([0.0, 0.0], [[1.0, 1.0], [2.0, 3.0]])[1])
    == ["1", "1 1", "1 1 0", "1 1 1"]
}

test "a history that was only tied by chance stops being a spare" {
  expect lane(trees_after([0.0], [[-1.0, 1.0], [2.0]])[0]) == ["0", "0 0", "0 0 0", "0 1 0"]
}
