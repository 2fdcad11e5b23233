// Trees and forks for tests.

import ./fork { Fork }
import ./frame { prepare }
import ./nursery { Allowance, Nursery, growth_within }
import ./sample_costs { Line, Motion }
import ./tree { Tree, plant }
import ./twins { Twins }

// The tree of a track that starts at position 0 in frame 0, and then those of its descendants,
// after these further frames. No frame may be missed.
pub fn family_after(frames: [List<F64>], line: Line) -> (List<Tree<Motion>>, List<Fork>) {
  first = plant(line, prepare(line, 0, [0.0]), 0) else panic("a track can start anywhere")
  var trees: List<Tree<Motion>> = [first], forks = List<Fork>()
  for done, detections in frames {
    frame = prepare(line, done + 1, detections)
    var nursery = Nursery<Motion>.new(), daughters = List<Tree<Motion>>()
    for at, edit tree in trees {
      var allowance = Allowance(100), twins = Twins(detections.size)
      tree.grow(
        growth_within(edit allowance, edit nursery, edit twins, at, tree, line, frame, 0, Map())
      )
    }

    forks.append(nursery.move_out(edit daughters, trees.size))
    trees.append(daughters)
  }

  (trees, forks)
}

// Has the first track divide at once, into the daughters at these positions.
pub fn choose_division(edit trees: [Tree<Motion>], daughters: [Size; 2]) {
  trees[0].choose(0, 0)
  for side, at in daughters { trees[at].choose(0, side + 1) }
}
