// Trees and forks for tests.

import ./allowance { Turn }
import ./costs { Costs }
import ./fork { Fork }
import ./frame { prepare }
import ./grower { Grower }
import ./horizon { Horizon }
import ./nursery { Nursery }
import ./reading { DetectionId }
import ./tree { Tree, plant }

// The trees of the tracks that start with these detections in frame 0, and then those of their
// descendants, after these further frames. No other track starts.
pub fn trees_and_forks_after<C: Costs>(
  starts: [C.Detection],
  frames: [List<C.Detection>],
  costs: C,
  max_missed: Size = 0,
) -> (List<Tree<C.State>>, List<Fork>) {
  first = prepare(costs, 0, starts)
  var trees = List.filled_by(starts.size, at => plant(costs, first, at) else panic("it can start"))
  var forks = List<Fork>()
  for done, detections in frames {
    frame = prepare(costs, done + 1, detections)
    horizon = Horizon { frame_count: frame.number, max_missed }
    var nursery = Nursery<C.State>.new(), daughters = List<Tree<C.State>>()
    var grower = Grower<C>.new(costs, frame, 100)
    for at, edit tree in trees {
      tree.grow(grower.take_turn(Turn { tree: at }, tree, horizon, edit nursery))
    }

    forks.append(nursery.move_out(edit daughters, trees.size))
    trees.append(daughters)
  }

  (trees, forks)
}

pub fn trees_after<C: Costs>(
  starts: [C.Detection],
  frames: [List<C.Detection>],
  costs: C,
  max_missed: Size = 0,
) -> List<Tree<C.State>> {
  trees_and_forks_after(starts, frames, costs, max_missed).0
}

// Has the first track divide at once, into the daughters at these positions.
pub fn choose_division<State: Owned>(edit trees: [Tree<State>], daughters: [Size; 2]) {
  trees[0].choose(0, 0)
  for side, at in daughters { trees[at].choose(0, side + 1) }
}

// A history's detections that aren't settled, oldest first.
pub fn open_detections<State: Owned>(tree: Tree<State>, history: Size) -> List<DetectionId> {
  var ids = List<DetectionId>()
  tree.list_open_detections(history, edit ids)
  ids.reversed()
}
