// Lists all that's wrong with a frame that can't be grown into.

part of forest

// The bad numbers that `grow` would fail with one after another, if each was acted on. Those that
// name no earlier detection come last, in reverse order. If the frame can't even be prepared, there
// are only those that say why.
pub fn bad_numbers_of<C: Costs>(
  forest: Forest<C.State>,
  costs: C,
  detections: [C.Detection],
) -> List<BadNumber> {
  var found = List<BadNumber>()
  frame = prepare(costs, forest.horizon.frame_count, detections) catch _ {
    for index, detection in reverse detections {
      id = DetectionId { frame: forest.horizon.frame_count, index }
      _ = measure(costs, detection, id) catch bad { found.push(bad) }
    }

    return found
  }

  found = bad_numbers_of_histories(forest, costs, frame)
  for index in reverse 0..detections.size {
    _ = plant(costs, frame, index) catch bad { found.push(bad) }
  }

  found
}

// Works out how each tree would grow. After a bad number, it counts the earlier detection as
// closed, and only has to start that one tree again.
fn bad_numbers_of_histories<C: Costs>(
  forest: Forest<C.State>,
  costs: C,
  frame: Frame<C.Detection>,
) -> List<BadNumber> {
  // A long recording may have far more closings than these.
  var horizon = Horizon { frame_count: frame.number, max_missed: forest.horizon.max_missed }
  for tree in forest.trees {
    for node in tree.nodes {
      if forest.horizon.closed.has(node.detection) { horizon.close(node.detection) }
    }
  }

  // Unlike in `grow`, one grower has both rounds. That only changes who gets which twin, and so
  // what is listed at a limit.
  var found = List<BadNumber>(), grower = Grower<C>.new(costs, frame, forest.max_branches)
  for round in rounds_of(forest.forks, forest.trees) {
    for turn in round {
      loop {
        var nursery = Nursery<C.State>.new()
        _ = grower.take_turn(turn, forest.trees[turn.tree], horizon, edit nursery) catch bad {
          horizon.close(bad.earlier else panic("a history has an earlier detection"))
          found.push(bad)
          continue
        }

        break
      }
    }
  }

  found
}
