// The divisions that a new frame makes possible, and the trees of their daughters.

part proofs/nursery

import ./allowance { Allowance }
import ./costs { BadNumber, Costs, checked }
import ./fork { Fork }
import ./frame { Frame }
import ./horizon { Horizon }
import ./reading { DetectionId }
import ./total { Total }
import ./tree { Branch, History, Node, PossibleDaughter, Tree, plant_daughter }

// It's filled before anything else changes, since a number may be bad. Until the daughters join a
// forest, the forks give their positions here.
pub type Nursery<State: Owned> {
  pub readonly forks: List<Fork> = [],
  pub readonly daughters: List<Tree<State>> = [],
  pub readonly is_trimmed: Bool = false,
}

pub fn Nursery.new() -> Nursery<State> { Nursery {} }

// Puts the daughters among the new frame's other trees, in the frame's order. Returns the forks,
// given that the first of those trees will be at this position.
pub fn Nursery.move_out(take self, edit seedlings: List<Tree<State>>, first: Size) -> List<Fork> {
  claim every tree in old seedlings {
    any now in seedlings { identical(now, tree) }
  }

  claim every tree in seedlings {
    (any was in old seedlings { identical(was, tree) })
      or any was in old @daughters { identical(was, tree) }
  }

  claim every fork in result {
    any was in old @forks { was.last == fork.last and was.frame == fork.frame }
  }

  if @forks.is_empty() { return [] }

  Nursery { forks, daughters, .. } = take self
  start = seedlings.size
  seedlings.append(daughters)
  var order = List.filled_by(seedlings.size, at => Size(at))
  order.sort_by_int(at => seedlings[at].root().index)
  seedlings.sort_by_int(tree => tree.root().index)

  var moved_to = List<Size>.filled(order.size, 0)
  for now, was in order { moved_to[was] = first + now }
  forks.map(fork => Fork {
    ..fork,
    daughters: [moved_to[start + fork.daughters[0]], moved_to[start + fork.daughters[1]]],
  })
}

// The divisions that the costs allow. Each goes to the indexes of two detections.
data Pairing { divisions: List<Branch<[Size; 2]>> = [], is_trimmed: Bool = false }

// Adds the most promising ways for the tree at this position to divide, out of the allowance.
pub fn add_forks<C: Costs>(
  edit nursery: Nursery<C.State>,
  at: Size,
  tree: Tree<C.State>,
  possible: [PossibleDaughter],
  costs: C,
  frame: Frame<C.Detection>,
  edit allowance: Allowance,
) fails BadNumber {
  claim if fails bad {
    bad.earlier is some(id) and may_be_mother(tree, possible, id)
  }

  claim every daughter in nursery.daughters {
    is_seedling(daughter, frame.number, frame.detections.size)
      or any was in old nursery.daughters { identical(was, daughter) }
  }

  claim every fork in nursery.forks {
    (fork.frame == frame.number and may_be_mother(tree, possible, fork.last))
      or any was in old nursery.forks { identical(was, fork) }
  }

  if possible.size < 2 { return }

  var pairing = try_pairs(tree, possible, costs, frame, edit allowance.pairs)
  if pairing.is_trimmed or pairing.divisions.size > allowance.divisions {
    nursery.is_trimmed = true
    tree.keep_most_promising(edit pairing.divisions, allowance.divisions)
  }

  allowance.divisions -= pairing.divisions.size
  var planted = Map<PossibleDaughter, Size>()
  for division in pairing.divisions {
    mother = tree.nodes[division.parent]
    var daughters: [Size; 2] = [0, 0]
    for side, index in division.to {
      daughters[side] = planted.get_or_insert(
        PossibleDaughter { parent: division.parent, index },
        nursery.daughters.size,
      )
      if daughters[side] == nursery.daughters.size {
        nursery.daughters.push(plant_daughter(costs, frame, index, mother))
      }
    }

    nursery.forks.push(Fork {
      mother: History { tree: at, node: division.parent },
      last: mother.detection,
      frame: frame.number,
      daughters,
      saving: division.saving,
    })
  }
}

// Asks about each pair of a history's possible daughters, as long as any tries are left. It starts
// with the history that was last chosen, and goes on to those that save most.
fn try_pairs<C: Costs>(
  tree: Tree<C.State>,
  possible: [PossibleDaughter],
  costs: C,
  frame: Frame<C.Detection>,
  edit tries_left: Int,
) -> Pairing fails BadNumber {
  claim if fails bad {
    bad.earlier is some(id) and may_be_mother(tree, possible, id)
  }

  claim if succeeds {
    every division in result.divisions {
      any each in possible { each.parent == division.parent }
    }
  }

  savings = tree.savings_of_links()
  var broods = possible.chunks_by(each => each.parent)
  broods.sort_by(brood => {
    parent = brood[0].parent
    (parent != tree.favorite(), savings[parent].negated().sort_key())
  })

  var pairing = Pairing {}
  for brood in broods {
    parent = brood[0].parent
    indexes = brood.map(each => each.index).sorted()
    for later, second in indexes {
      for first in indexes[..later] {
        if tries_left == 0 { return Pairing { ..pairing, is_trimmed: true } }
        tries_left -= 1
        saving = saving_of_pair(tree.nodes[parent], first, second, costs, frame) else continue
        pairing.divisions.push(Branch { parent, to: [first, second], saving })
      }
    }
  }

  pairing
}

// What a history saves by dividing into the detections at these indexes, if it may.
fn saving_of_pair<C: Costs>(
  mother: Node<C.State>,
  first: Size,
  second: Size,
  costs: C,
  frame: Frame<C.Detection>,
) -> Total? fails BadNumber {
  missed = mother.missed_before(frame.number)
  cost = checked(
    try costs.division_cost(
      mother.state,
      frame.detections[first],
      frame.detections[second],
      missed,
    ),
    :division_cost,
    DetectionId { frame: frame.number, index: first },
    earlier: mother.detection,
    sister: DetectionId { frame: frame.number, index: second },
  )
  as_noise = Total(frame.noise_costs[first]).plus(Total(frame.noise_costs[second]))
  as_noise.minus(Total(cost)).minus(mother.missed_cost)
}
