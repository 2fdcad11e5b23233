import ./frame { prepare }
import ./sample_costs { Line, Motion }

const max_missed = 1

// The tree of a track that starts at position 0 in frame 0, after these further frames.
fn tree_after(frames: [List<F64>]) -> Tree<Motion> {
  first = prepare(Line {}, 0, [0.0])
  var tree = plant(Line {}, first, 0) else panic("a track can start anywhere")
  for at, detections in frames {
    frame = prepare(Line {}, at + 1, detections)
    tree.grow(growth_of(tree, Line {}, frame, max_missed, 100))
  }

  tree
}

// Each history as its open detections, where "2b" is the second detection of frame 2.
fn histories(tree: Tree<Motion>) -> List<Text> {
  List.filled_by(tree.nodes.size, at => {
    var ids = List<DetectionId>()
    tree.list_open_detections(at, edit ids)
    ids.reversed().map(id => "{id.frame}{Char(u8('a' + id.index))}").join(" ")
  })
}

test "a history grows for each link that's allowed" {
  expect histories(tree_after([[4.0, -2.0, 50.0], [8.0], [0.0]]))
    == ["0a", "0a 1a", "0a 1b", "0a 1a 2a"]
}

test "a history may skip as many frames as are allowed, and no more" {
  expect histories(tree_after([[], [0.0]])) == ["0a", "0a 2a"]
  expect histories(tree_after([[], [], [0.0]])) == ["0a"]
}

test "a history pays for its misses until it has to have ended" {
  expect tree_after([]).savings(0, max_missed) == [Total(-1.0)]
  expect tree_after([[]]).savings(1, max_missed) == [Total(-3.0)]
  expect tree_after([[], [4.0]]).savings(2, max_missed) == [Total(-4.0), Total(1.0)]
}

test "settling a frame drops the histories that disagree" {
  var tree = tree_after([[1.0, -1.0], [0.0]])
  tree.choose(4, 7)
  tree.settle(0)
  expect histories(tree) == ["", "1a", "1b", "2a", "1a 2a", "1b 2a"]

  var skipping = copy tree
  skipping.choose(3, none)
  skipping.settle(1)
  expect histories(skipping) == ["", "2a"]

  tree.choose(5, none)
  tree.settle(1)
  expect tree.chosen == 1 and tree.track == 7
  expect histories(tree) == ["", "2a"] and tree.root() == DetectionId { frame: 1, index: 1 }
}

test "a tree keeps its most promising links, and some of the chosen history's" {
  var tree = tree_after([[0.0, 4.0]])
  frame = prepare(Line {}, 2, [0.0, 1.0, 2.0, 4.5])
  tree.chosen = 2
  growth = growth_of(tree, Line {}, frame, max_missed, 3)
  expect growth.is_trimmed
  tree.grow(growth)
  expect histories(tree)[3..] == ["0a 1a 2a", "0a 1a 2b", "0a 1b 2d"]
}
