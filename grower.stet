// Works out how trees grow in a new frame, by links and by divisions, without changing them.

import ./allowance { Allowance, Turn }
import ./costs { BadNumber, Costs }
import ./frame { Frame, is_placed_by }
import ./horizon { Horizon }
import ./nursery { Nursery, add_forks }
import ./tree { Growth, Tree, growth_of, has_every_link }
import ./twins { Twins }

// The trees that one grower is given take turns at the frame's twins.
pub type Grower<C: Costs> {
  pub readonly costs: read C,
  pub readonly frame: read Frame<C.Detection>,
  max_branches: Size,
  // What the last turn left.
  allowance: Allowance,
  twins: Twins,
}

pub fn Grower.new(costs: C, frame: Frame<C.Detection>, max_branches: Size) -> Grower<C> {
  claim identical(result.costs, costs) and identical(result.frame, frame)

  twins = Twins(frame.detections.size)
  Grower { costs, frame, max_branches, allowance: Allowance(max_branches), twins }
}

// Works out how the tree whose turn it is grows, and adds its divisions to the nursery. A turn that
// fails spends none of the allowance, so it can be taken again.
pub fn Grower.take_turn(
  edit self,
  turn: Turn,
  tree: Tree<C.State>,
  horizon: Horizon,
  edit nursery: Nursery<C.State>,
) -> Growth<C.State> fails BadNumber {
  require @frame.number == horizon.frame_count
  claim identical(@costs, old @costs) and identical(@frame, old @frame)
  claim if succeeds { result.fits(tree.nodes, @frame.detections.size, horizon) }
  claim if succeeds and is_placed_by(@frame, @costs) {
    has_every_link(result, tree.nodes, @costs, @frame, horizon)
  }

  claim if succeeds and (old nursery).fits(@frame.detections.size, horizon) {
    nursery.fits(@frame.detections.size, horizon)
  }

  claim if fails bad {
    bad.earlier is some(id)
      and not horizon.closed.has(id)
      and any node in tree.nodes { node.detection == id }
  }

  var left = if turn.has_new_allowance { Allowance(@max_branches) } else { @allowance }
  var growth = growth_of(edit @twins, tree, @costs, @frame, horizon, left.links)
  left.links -= growth.link_count()
  possible = growth.possible_daughters.take()
  add_forks(edit nursery, turn.tree, tree, possible, @costs, @frame, edit left)
  @allowance = left
  growth
}
