// Grows the trees into a new frame, and plants those of the tracks that could start there.

part of forest

// Opens the next frame.
pub fn grow<C: Costs>(edit forest: Forest<C.State>, costs: C, detections: [C.Detection])
    fails BadNumber {
  claim if fails { identical(forest, old forest) }
  claim forest.horizon.max_missed == old forest.horizon.max_missed
    and forest.first_open == old forest.first_open
  claim identical(forest.horizon.closed, old forest.horizon.closed)
  claim if fails bad {
    if bad.earlier is some(id) {
      has_detection(0, forest.labels, id) and not forest.horizon.closed.has(id)
    } else {
      bad.detection.frame == forest.labels.size and bad.detection.index < detections.size
    }
  }

  claim if succeeds {
    forest.labels == old forest.labels + [unlabeled(detections.size)]
  }

  // A detection that's cheaper as a track of its own gets a tree that says so.
  claim if succeeds {
    every index, detection in detections {
      if saving_alone(costs, detection, costs.noise_cost(detection)).exceeds(Total(0.0)) {
        forest.has_start_that_gains(index)
      }
    }
  }

  // Unless histories are dropped, each one that isn't closed grows by every link that the costs
  // allow.
  claim if succeeds and forest.is_complete() {
    every at, tree in old forest.trees {
      every parent, node in tree.nodes {
        every index, detection in detections {
          if is_allowed(
            costs,
            node,
            old forest.horizon.frame_count,
            detection,
            forest.horizon.max_missed,
          ) and not forest.horizon.closed.has(node.detection) {
            forest.has_child(at, parent, DetectionId {
              frame: old forest.horizon.frame_count,
              index,
            })
          }
        }
      }
    }
  }

  frame = prepare(costs, forest.horizon.frame_count, detections)
  var nursery = Nursery<C.State>.new()
  growths = growths_of(forest, edit nursery, costs, frame)
  var seedlings = seedlings_of(costs, frame)
  if nursery.is_trimmed or growths.any(growth => growth.is_trimmed) {
    forest.last_trimmed = frame.number
  }

  forks = nursery.move_out(edit seedlings, forest.trees.size)
  spec labels = forest.labels + [unlabeled(detections.size)]
  spec before = forest.trees
  spec all_growths = growths
  for at, growth in take growths {
    invariant every done in 0..at {
      every parent in 0..before[done].nodes.size {
        every index in 0..detections.size {
          if all_growths[done].has_sprout(parent, index) {
            any node in forest.trees[done].nodes {
              node.parent == parent and node.detection == DetectionId { frame: frame.number, index }
            }
          }
        }
      }
    }

    // The trees that have grown are sound for the new frame, and belong to the same tracks.
    invariant every done in 0..at {
      is_sound(forest.trees[done], labels, forest.first_open, forest.horizon)
        and forest.trees[done].track == before[done].track
        and forest.trees[done].is_settled == before[done].is_settled
    }

    forest.trees[at].grow(growth)
  }

  forest.trees.append(seedlings)
  forest.forks.append(forks)
  forest.horizon.frame_count += 1
  forest.labels = proof_only(labels)
}

// The trees of the tracks that could start in a new frame, in the frame's order.
fn seedlings_of<C: Costs>(costs: C, frame: Frame<C.Detection>) -> List<Tree<C.State>>
    fails BadNumber {
  claim if fails bad {
    bad.earlier is none
      and bad.detection.frame == frame.number
      and bad.detection.index < frame.detections.size
  }

  claim if succeeds {
    every tree in result { is_seedling(tree, frame.number, frame.detections.size) }
  }

  claim if succeeds {
    every index, detection in frame.detections {
      if saving_alone(costs, detection, frame.noise_costs[index]).exceeds(Total(0.0)) {
        any tree in result { is_start_that_gains(tree, frame.number, index) }
      }
    }
  }

  var seedlings = List<Tree<C.State>>()
  for index in 0..frame.detections.size {
    invariant every done in 0..index {
      if saving_alone(costs, frame.detections[done], frame.noise_costs[done]).exceeds(Total(0.0)) {
        any tree in seedlings { is_start_that_gains(tree, frame.number, done) }
      }
    }

    if take plant(costs, frame, index) is some(tree) { seedlings.push(tree) }
  }

  seedlings
}

// Works out how each tree grows in a new frame, and adds their divisions to the nursery.
fn growths_of<C: Costs>(
  forest: Forest<C.State>,
  edit nursery: Nursery<C.State>,
  costs: C,
  frame: Frame<C.Detection>,
) -> List<Growth<C.State>> fails BadNumber {
  proved require is_placed_by(frame, costs) and frame.number == forest.horizon.frame_count
  claim if succeeds {
    result.size == forest.trees.size
      and every at, growth in result { is_growth_of(growth, forest, at, costs, frame) }
  }

  claim if fails bad {
    bad.earlier is some(id)
      and has_detection(0, forest.labels, id)
      and not forest.horizon.closed.has(id)
  }

  claim if succeeds and (old nursery).fits(frame.detections.size, forest.horizon) {
    nursery.fits(frame.detections.size, forest.horizon)
  }

  var by_tree = List<Growth<C.State>?>.filled_by(forest.trees.size, _ => none)
  rounds = rounds_of(forest.forks, forest.trees)
  for done, round in rounds {
    invariant every earlier in 0..done { have_grown(by_tree, rounds[earlier]) }

    var grower = Grower<C>.new(costs, frame, forest.max_branches)
    for taken, turn in round {
      invariant every earlier in 0..done { have_grown(by_tree, rounds[earlier]) }
      invariant have_grown(by_tree, round[..taken])
      invariant are_growths_of(by_tree, forest, costs, frame)
      invariant identical(grower.costs, costs) and identical(grower.frame, frame)

      by_tree[turn.tree] =
        grower.take_turn(turn, forest.trees[turn.tree], forest.horizon, edit nursery)
    }
  }

  // So the panic below never happens.
  prove every place in by_tree { place is not none }
  var growths = List<Growth<C.State>>()
  growths.reserve(by_tree.size)
  for at, growth in take by_tree {
    invariant growths.size == at

    growths.push(growth else panic("each tree has a turn"))
  }

  growths
}
