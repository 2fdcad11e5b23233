// The definitions that tree.stet's claims are written in, and the lemmas that prove them.

part of tree

// Every node but the first has a parent, which comes before it and is from an earlier frame.
pub spec fn is_tree<State: Owned>(nodes: [Node<State>]) -> Bool {
  nodes.size > 0 and nodes[0].parent is none and every at in 1..nodes.size {
    nodes[at].parent is some(parent)
      and parent < at
      and nodes[parent].detection.frame < nodes[at].detection.frame
  }
}

pub spec fn has_short_gaps<State: Owned>(nodes: [Node<State>], max_missed: Int) -> Bool {
  every at in 0..nodes.size {
    if nodes[at].parent is some(parent) and parent < at {
      nodes[at].detection.frame - nodes[parent].detection.frame - 1 <= max_missed
    }
  }
}

// No link leads from a closed detection to a frame that was added after it was closed.
pub spec fn has_no_closed_link<State: Owned>(nodes: [Node<State>], closed: Closings) -> Bool {
  every at in 0..nodes.size {
    if nodes[at].parent is some(parent)
        and parent < at
        and closed.get(nodes[parent].detection) is some(frame) {
      nodes[at].detection.frame < frame
    }
  }
}

// Whether a detection is in a history, counting the root's.
pub spec fn takes<State: Owned>(nodes: [Node<State>], history: Int, id: DetectionId) -> Bool {
  decreases max(history, 0)

  if not 0 <= history < nodes.size { return false }
  nodes[history].detection == id
    or (nodes[history].parent is some(parent) and parent < history and takes(nodes, parent, id))
}

// The last node of a history that's no later than this frame, or else its root.
spec fn last_by<State: Owned>(nodes: [Node<State>], history: Int, frame: Int) -> Int {
  decreases max(history, 0)
  claim result <= history
  claim if 0 <= history < nodes.size {
    0 <= result and takes(nodes, history, nodes[result].detection)
  }

  if 0 <= history < nodes.size
      and nodes[history].detection.frame > frame
      and nodes[history].parent is some(parent)
      and parent < history {
    last_by(nodes, parent, frame)
  } else {
    history
  }
}

pub spec fn Growth.is_rooted_in(self, nodes: [Node<State>]) -> Bool {
  every node in @sprouts {
    node.parent is some(parent)
      and parent < nodes.size
      and nodes[parent].detection.frame < node.detection.frame
  }
}

// Each sprout takes a detection of the new frame, which is in reach of a parent that isn't closed.
pub spec fn Growth.fits(self, nodes: [Node<State>], frame_size: Int, horizon: Horizon) -> Bool {
  every node in @sprouts {
    node.detection.frame == horizon.frame_count
      and node.detection.index < frame_size
      and node.parent is some(parent)
      and may_go_on(nodes, parent, horizon)
  }
}

// Whether the next frame is in reach of a node that isn't closed.
pub spec fn may_go_on<State: Owned>(nodes: [Node<State>], at: Int, horizon: Horizon) -> Bool {
  0 <= at < nodes.size
    and 0 <= horizon.frame_count - nodes[at].detection.frame - 1 <= horizon.max_missed
    and not horizon.closed.has(nodes[at].detection)
}

// The root is settled if it's from before this frame, and no other node is from before it.
pub spec fn Tree.has_settled_before(self, frame: Int) -> Bool {
  @is_settled == (@nodes[0].detection.frame < frame)
    and every at in 1..@nodes.size { @nodes[at].detection.frame >= frame }
}

pub proof fn root_is_oldest<State: Owned>(nodes: [Node<State>]) {
  require is_tree(nodes)
  claim every at in 1..nodes.size { nodes[0].detection.frame < nodes[at].detection.frame }
}

proof fn last_by_is_latest<State: Owned>(nodes: [Node<State>], history: Int, frame: Int) {
  require is_tree(nodes), 0 <= history < nodes.size
  claim every id: DetectionId {
    if takes(nodes, history, id) and id.frame <= frame {
      id.frame <= nodes[last_by(nodes, history, frame)].detection.frame
    }
  }

  decreases history

  if nodes[history].parent is some(parent) { last_by_is_latest(nodes, parent, frame) }
}

// A history's detections belong to its nodes, and include the root's.
pub proof fn history_is_of_nodes<State: Owned>(nodes: [Node<State>], history: Int) {
  require is_tree(nodes), 0 <= history < nodes.size
  claim takes(nodes, history, nodes[0].detection)
  claim every id: DetectionId {
    if takes(nodes, history, id) {
      any node in nodes { node.detection == id }
    }
  }

  decreases history

  if nodes[history].parent is some(parent) { history_is_of_nodes(nodes, parent) }
}

// A history has at most one detection from a frame, and each but the root's is in reach of another.
pub proof fn history_is_a_track<State: Owned>(nodes: [Node<State>], history: Int, max_missed: Int) {
  require is_tree(nodes), has_short_gaps(nodes, max_missed), 0 <= history < nodes.size
  claim every id: DetectionId {
    if takes(nodes, history, id) {
      nodes[0].detection.frame <= id.frame <= nodes[history].detection.frame
    }
  }

  claim every one: DetectionId {
    every other: DetectionId {
      if takes(nodes, history, one) and takes(nodes, history, other) and one.frame == other.frame {
        one == other
      }
    }
  }

  claim every id: DetectionId {
    if takes(nodes, history, id) and id != nodes[0].detection {
      any last: DetectionId {
        takes(nodes, history, last) and 0 <= id.frame - last.frame - 1 <= max_missed
      }
    }
  }

  decreases history

  if nodes[history].parent is some(parent) { history_is_a_track(nodes, parent, max_missed) }
}

// A history that goes on from a closed detection does so in a frame from before the closing.
pub proof fn history_respects_closings<State: Owned>(
  nodes: [Node<State>],
  history: Int,
  closed: Closings,
) {
  require is_tree(nodes), has_no_closed_link(nodes, closed), 0 <= history < nodes.size
  claim every id: DetectionId {
    if takes(nodes, history, id)
        and id != nodes[history].detection
        and closed.get(id) is some(frame) {
      any next: DetectionId {
        takes(nodes, history, next) and id.frame < next.frame < frame
      }
    }
  }

  decreases history

  if nodes[history].parent is some(parent) { history_respects_closings(nodes, parent, closed) }
}

// Whether all of one history's detections are in another.
pub spec fn begins<State: Owned>(nodes: [Node<State>], start: Int, history: Int) -> Bool {
  every id: DetectionId {
    if takes(nodes, start, id) { takes(nodes, history, id) }
  }
}

// What a history gains over choosing none.
pub spec fn Tree.gain(self, history: Int, horizon: Horizon) -> Total {
  saving = saving_of(@nodes, history, horizon)
  if not (@is_settled or @is_daughter) {
    saving
  } else if history == 0 {
    Total(0.0)
  } else {
    saving.minus(saving_of(@nodes, 0, horizon))
  }
}

// What the root gains while it's in the newest frame and isn't closed, if the track starts there.
pub spec fn Tree.gain_as_start(self) -> Total {
  if @is_settled or @is_daughter { return Total(0.0) }
  root = @nodes[0]
  root.saving.minus(root.missed_cost.least(Total(root.end_cost)))
}

spec fn saving_of<State: Owned>(nodes: [Node<State>], history: Int, horizon: Horizon) -> Total {
  node = nodes.get(history) else return Total(0.0)
  ending = Total(node.end_cost)
  may_return = may_go_on(nodes, history, horizon)
  saving_of_links(nodes, history)
    .minus(if may_return { node.missed_cost.least(ending) } else { ending })
}

spec fn saving_of_links<State: Owned>(nodes: [Node<State>], history: Int) -> Total {
  decreases max(history, 0)

  node = nodes.get(history) else return Total(0.0)
  if node.parent is some(parent) and parent < history {
    saving_of_links(nodes, parent).plus(node.saving)
  } else {
    node.saving
  }
}

// What a detection in the newest frame saves as a track of its own, or 0 if it can't start one. The
// track only pays for ending if that's less than nothing.
pub spec fn saving_alone<C: Costs>(costs: C, detection: C.Detection, noise_cost: F64) -> Total {
  start_cost = costs.start_cost(detection) else return Total(0.0)
  ending = Total(0.0).least(Total(costs.end_cost(costs.first_state(detection))))
  Total(noise_cost).minus(Total(start_cost)).minus(ending)
}

// Whether the costs let a history take a detection from this frame.
pub spec fn is_allowed<C: Costs>(
  costs: C,
  node: Node<C.State>,
  frame: Size,
  detection: C.Detection,
  max_missed: Int,
) -> Bool {
  missed = frame - node.detection.frame - 1
  if not 0 <= missed <= max_missed { return false }
  (low, high) = costs.reach(node.state, missed)
  low <= costs.position(detection) <= high
    and costs.continue_cost(node.state, detection, missed) is not none
}

// Whether `continue_cost` gives a cost for a history's taking this detection.
spec fn has_cost<C: Costs>(
  costs: C,
  node: Node<C.State>,
  frame: Frame<C.Detection>,
  index: Int,
) -> Bool {
  missed = frame.number - node.detection.frame - 1
  0 <= missed
    and 0 <= index < frame.detections.size
    and costs.continue_cost(node.state, frame.detections[index], missed) is not none
}

// Whether a new node's link has a cost, and its state is the one that the costs give it.
spec fn follows_by<C: Costs>(
  costs: C,
  nodes: [Node<C.State>],
  frame: Frame<C.Detection>,
  node: Node<C.State>,
) -> Bool {
  at = node.parent else return false
  if at >= nodes.size or not has_cost(costs, nodes[at], frame, node.detection.index) {
    return false
  }

  missed = frame.number - nodes[at].detection.frame - 1
  detection = frame.detections[node.detection.index]
  identical(node.state, costs.next_state(nodes[at].state, detection, missed))
}

spec fn has_branch<To: Plain + Equal>(branches: [Branch<To>], parent: Int, to: To) -> Bool {
  any branch in branches { branch.parent == parent and branch.to == to }
}

pub spec fn Growth.has_sprout(self, parent: Int, index: Int) -> Bool {
  any node in @sprouts {
    node.parent is some(at) and at == parent and node.detection.index == index
  }
}

// Unless it was trimmed, it has a sprout for each link that the costs allow from a detection that
// isn't closed.
pub spec fn has_every_link<C: Costs>(
  growth: Growth<C.State>,
  nodes: [Node<C.State>],
  costs: C,
  frame: Frame<C.Detection>,
  horizon: Horizon,
) -> Bool {
  growth.is_trimmed or every at, node in nodes {
    every index, detection in frame.detections {
      if is_allowed(costs, node, frame.number, detection, horizon.max_missed)
          and not horizon.closed.has(node.detection) {
        growth.has_sprout(at, index)
      }
    }
  }
}
