// The possible histories of one track.

import ./costs { BadNumber, Costs, checked }
import ./frame { Frame }
import ./reading { DetectionId, TrackId, can_link }

// Each node stands for the history that leads from the root to it, and takes no detection after
// that. The root is nodes[0], and a parent comes before its children.
pub type Tree<State: Owned> {
  // If the track is settled, the root is its last settled detection. Otherwise this is none, and
  // the root is a detection that might start a track.
  pub readonly track: TrackId?,
  pub readonly nodes: List<Node<State>>,
}

pub data Node<State: Owned> {
  parent: Size?,
  detection: DetectionId,
  state: State,
  // What taking the detection saves, compared with leaving it as noise. That counts the cost of
  // starting, or of continuing and the misses before it. It's 0 once the detection is settled.
  saving: F64,
  // The cost of all the frames that have been missed since the detection.
  missed_cost: F64 = 0.0,
  end_cost: F64,
}

// What a frame adds to a tree. It's worked out before anything changes, since a cost may be bad.
pub type Growth<State: Owned> { missed_costs: List<F64>, sprouts: List<Node<State>> }

// The tree of the track that a detection would start, if it can start one.
pub fn plant<C: Costs>(costs: C, frame: Frame<C.Detection>, index: Size) -> Tree<C.State>? {
  detection = DetectionId { frame: frame.number, index }
  cost = checked(try costs.start_cost(frame.detections[index]), :start_cost, detection)
  state = costs.first_state(frame.detections[index])
  end_cost = checked(costs.end_cost(state), :end_cost, detection)
  root = Node { parent: none, detection, state, saving: frame.noise_costs[index] - cost, end_cost }
  Tree { track: none, nodes: [root] }
}

// Works out the ways for each history to take a detection from the next frame, or to miss it.
pub fn growth_of<C: Costs>(
  tree: Tree<C.State>,
  costs: C,
  frame: Frame<C.Detection>,
  max_missed: Size,
) -> Growth<C.State> {
  var growth = Growth<C.State> { missed_costs: [], sprouts: [] }
  for parent, node in tree.nodes {
    var missed_cost = node.missed_cost
    if can_link(node.detection.frame, frame.number, max_missed) {
      missed = Size(frame.number - node.detection.frame - 1)
      (low, high) = costs.reach(node.state, missed)
      for place in frame.between(
        checked(low, :reach, node.detection),
        checked(high, :reach, node.detection),
      ) {
        index = place.index
        candidate = frame.detections[index]
        detection = DetectionId { frame: frame.number, index }
        cost = costs.continue_cost(node.state, candidate, missed) else continue
        saving =
          frame.noise_costs[index] - checked(cost, :continue_cost, detection) - node.missed_cost
        state = costs.next_state(node.state, candidate, missed)
        end_cost = checked(costs.end_cost(state), :end_cost, detection)
        growth.sprouts.push(Node { parent, detection, state, saving, end_cost })
      }

      if missed < max_missed {
        missed_cost += checked(costs.miss_cost(node.state, missed), :miss_cost, node.detection)
      }
    }

    growth.missed_costs.push(missed_cost)
  }

  growth
}

pub fn Tree.grow(edit self, take growth: Growth<State>) {
  for at, cost in growth.missed_costs { @nodes[at].missed_cost = cost }
  @nodes.append(take growth.sprouts)
}

// The histories that could be in a cheapest reading, with what each gains over choosing none. One
// that gains no more than a beginning of itself is left out, since that needs fewer detections.
pub fn Tree.worthwhile_histories(self, newest_frame: Size, max_missed: Size) -> List<(Size, F64)> {
  savings = @savings(newest_frame, max_missed)
  baseline = if @track is none { 0.0 } else { savings[0] }
  var histories = List<(Size, F64)>(), best_gains = List<F64>()
  for at, node in @nodes {
    gain = savings[at] - baseline
    to_beat = if node.parent is some(parent) { best_gains[parent] } else { 0.0 }
    best_gains.push(max(gain, to_beat))
    if gain > to_beat { histories.push((at, gain)) }
  }

  histories
}

// What each history saves up to the end of this frame, compared with leaving its detections as
// noise.
fn Tree.savings(self, newest_frame: Size, max_missed: Size) -> List<F64> {
  var savings = @savings_of_links()
  for at, node in @nodes {
    // A track that may yet be seen again has either ended or gone unseen, whichever is cheaper.
    may_return = can_link(node.detection.frame, newest_frame + 1, max_missed)
    savings[at] -= if may_return { min(node.missed_cost, node.end_cost) } else { node.end_cost }
  }

  savings
}

fn Tree.savings_of_links(self) -> List<F64> {
  var savings = List<F64>()
  for node in @nodes {
    savings.push(node.saving + if node.parent is some(parent) { savings[parent] } else { 0.0 })
  }

  savings
}

pub fn Tree.root(self) -> DetectionId { @nodes[0].detection }

// Visits a history's detections that aren't settled, newest first.
pub fn Tree.each_open_detection(self, history: Size, visit: fn(DetectionId)) {
  var at = history
  while @nodes[at].parent is some(parent) {
    visit(@nodes[at].detection)
    at = parent
  }

  if @track is none { visit(@root()) }
}

// Commits to a track's taking this detection from the oldest open frame, and drops the histories
// that disagree.
pub fn Tree.settle_link(edit self, track: TrackId, detection: DetectionId) {
  @track = track
  @keep_descendants(node => node.detection == detection, _ => true)
  @nodes[0].saving = 0.0
}

// Commits to a track's taking nothing from the oldest open frame. Whether it was missed or had
// ended is left open.
pub fn Tree.settle_gap(edit self, frame: Size) {
  @keep_descendants(node => node.parent is none, node => node.detection.frame != frame)
}

// Makes a node the root, and keeps the histories below it whose nodes are all allowed.
fn Tree.keep_descendants(
  edit self,
  is_root: fn(Node<State>) -> Bool,
  is_allowed: fn(Node<State>) -> Bool,
) {
  var moved_to = List<Size?>()
  for node in take @nodes.take() {
    parent = if node.parent is some(at) { moved_to[at] } else { none }
    if is_root(node) or (parent is not none and is_allowed(node)) {
      moved_to.push(@nodes.size)
      @nodes.push(Node { ..node, parent })
    } else {
      moved_to.push(none)
    }
  }
}
