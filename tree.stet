// The possible histories of one track.

part proofs/tree

import ./costs { BadNumber, Costs, checked }
import ./frame { Frame, is_placed_by }
import ./horizon { Horizon }
import ./reading { Closings, DetectionId, TrackId }
import ./total { Total }
import ./twins { Twins }

// Each node stands for the history that leads from the root to it, and takes no detection after
// that. The root is nodes[0], and a parent comes before its children.
pub type Tree<State: Owned> {
  // If the track is settled, the root is its last settled detection. Otherwise the root is a
  // detection that might start a track.
  pub readonly is_settled: Bool = false,
  // Whether it isn't settled, and can only start as one of the daughters of a division.
  pub readonly is_daughter: Bool = false,
  // Until it's settled, this is the id that the last search gave it, or none if that passed it
  // over.
  pub readonly track: TrackId? = none,
  pub readonly nodes: List<Node<State>>,
  // The history that the last search chose, or the root if it chose none.
  pub readonly chosen: Size = 0,
}
  claim @chosen < @nodes.size and is_tree(@nodes)
  claim if @is_settled { @track is not none and not @is_daughter }

// A node of one of a forest's trees.
pub data History { tree: Size, node: Size }

pub data Node<State: Owned> {
  parent: Size?,
  detection: DetectionId,
  state: State,
  // What taking the detection saves, compared with leaving it as noise. That counts the cost of
  // starting, or of continuing and the misses before it. It's 0 once the detection is settled,
  // and for a daughter's first, whose saving is counted with the division.
  saving: Total,
  // The cost of all the frames that have been missed since the detection.
  missed_cost: Total = Total(0.0),
  end_cost: F64,
  // Whether the history is a spare, as twins.stet describes.
  is_spare: Bool = false,
}

// What a frame adds to a tree. It's worked out before anything changes, since a number may be bad.
pub type Growth<State: Owned> {
  missed_costs: List<Total>,
  sprouts: List<Node<State>>,
  pub readonly is_trimmed: Bool,
  // In order of parent.
  pub possible_daughters: List<PossibleDaughter>,
}

pub fn Growth.link_count(self) -> Size { @sprouts.size }

// A way for a node to go on in a new frame, by a link or a division, and what that would save.
pub data Branch<To: Plain> { parent: Size, to: To, saving: Total, is_spare: Bool = false }

// It goes to the detection at this index.
pub type Link = Branch<Size>

// The detection at this index in a new frame could be a node's daughter.
pub data PossibleDaughter { parent: Size, index: Size }

// The tree of the track that a detection would start, if it can start one.
pub fn plant<C: Costs>(costs: C, frame: Frame<C.Detection>, index: Size) -> Tree<C.State>? {
  claim if fails bad {
    bad.earlier is none and bad.detection == DetectionId { frame: frame.number, index }
  }

  claim if succeeds and result is some(tree) {
    tree.nodes.size == 1
      and tree.track is none
      and index < frame.detections.size
      and tree.root() == DetectionId { frame: frame.number, index }
      and identical(tree.nodes[0].state, costs.first_state(frame.detections[index]))
  }

  claim if succeeds {
    (result is none) == (costs.start_cost(frame.detections[index]) is none)
  }

  claim if succeeds and result is some(tree) {
    identical(
      tree.gain_as_start(),
      saving_alone(costs, frame.detections[index], frame.noise_costs[index]),
    )
  }

  detection = DetectionId { frame: frame.number, index }
  cost = checked(try costs.start_cost(frame.detections[index]), :start_cost, detection)
  state = costs.first_state(frame.detections[index])
  end_cost = checked(costs.end_cost(state), :end_cost, detection)
  saving = Total(frame.noise_costs[index]).minus(Total(cost))
  root = Node { parent: none, detection, state, saving, end_cost }
  Tree { nodes: [root] }
}

// The tree of the track that a detection would start as this history's daughter.
pub fn plant_daughter<C: Costs>(
  costs: C,
  frame: Frame<C.Detection>,
  index: Size,
  mother: Node<C.State>,
) -> Tree<C.State> {
  claim if fails bad { bad.earlier == mother.detection }
  claim if succeeds {
    result.nodes.size == 1
      and result.track is none
      and index < frame.detections.size
      and result.root() == DetectionId { frame: frame.number, index }
  }

  detection = DetectionId { frame: frame.number, index }
  missed = mother.missed_before(frame.number)
  state = costs.daughter_state(mother.state, frame.detections[index], missed)
  end_cost = checked(costs.end_cost(state), :end_cost, detection, earlier: mother.detection)
  root = Node { parent: none, detection, state, saving: Total(0.0), end_cost }
  Tree { is_daughter: true, nodes: [root] }
}

// Works out the ways for each history to take a detection from the next frame, or to miss it.
pub fn growth_of<C: Costs>(
  edit twins: Twins,
  tree: Tree<C.State>,
  costs: C,
  frame: Frame<C.Detection>,
  horizon: Horizon,
  max_branches: Size,
) -> Growth<C.State> {
  require frame.number == horizon.frame_count
  claim if succeeds { result.fits(tree.nodes, frame.detections.size, horizon) }

  claim if succeeds and is_placed_by(frame, costs) {
    has_every_link(result, tree.nodes, costs, frame, horizon)
  }

  claim if fails bad {
    bad.earlier is some(id)
      and not horizon.closed.has(id)
      and any node in tree.nodes { node.detection == id }
  }

  claim if succeeds {
    every each in result.possible_daughters { may_go_on(tree.nodes, each.parent, horizon) }
  }

  // No link is grown that `continue_cost` rules out.
  claim if succeeds {
    every node in result.sprouts { follows_by(costs, tree.nodes, frame, node) }
  }

  var links = List<Link>(), missed_costs = tree.nodes.map(node => node.missed_cost)
  var possible_daughters = List<PossibleDaughter>()
  for at, node in tree.nodes {
    invariant every link in links {
      link.parent < at
        and may_go_on(tree.nodes, link.parent, horizon)
        and has_cost(costs, tree.nodes[link.parent], frame, link.to)
    }

    invariant if is_placed_by(frame, costs) {
      every done in 0..at {
        every index, detection in frame.detections {
          if is_allowed(costs, tree.nodes[done], frame.number, detection, horizon.max_missed)
              and not horizon.closed.has(tree.nodes[done].detection) {
            has_branch(links, done, index)
          }
        }
      }
    }

    if not horizon.can_continue(node.detection) { continue }
    add_links(edit links, edit possible_daughters, at, node, costs, frame)
    missed = node.missed_before(frame.number)
    if missed < horizon.max_missed {
      last = node.detection
      cost = checked(costs.miss_cost(node.state, missed), :miss_cost, last, earlier: last)
      missed_costs[at] = node.missed_cost.plus(Total(cost))
    }
  }

  spec unmarked = links
  twins.mark_spares(tree, edit links)
  is_trimmed = links.size > max_branches
  if is_trimmed {
    tree.keep_most_promising(edit links, max_branches)

    // Ties in the search go by this order, so a lane has to have the same one as a voice alone.
    links.sort_by_int(link => link.parent)
  }

  var sprouts = List<Node<C.State>>()
  sprouts.reserve(links.size)
  for done, link in links {
    invariant sprouts.size == done
    invariant every at, node in sprouts {
      node.parent == links[at].parent
        and node.detection == DetectionId { frame: frame.number, index: links[at].to }
        and links[at].to < frame.detections.size
        and follows_by(costs, tree.nodes, frame, node)
    }

    sprouts.push(sprout(tree.nodes[link.parent], link, costs, frame))
  }

  // Unless some were dropped, each link has a sprout.
  prove is_trimmed or every link in unmarked {
    any node in sprouts {
      node.parent == link.parent and node.detection.index == link.to
    }
  }

  Growth { missed_costs, sprouts, is_trimmed, possible_daughters }
}

// Adds what a history could do with each detection that's in its reach.
fn add_links<C: Costs>(
  edit links: List<Link>,
  edit possible_daughters: List<PossibleDaughter>,
  parent: Size,
  node: Node<C.State>,
  costs: C,
  frame: Frame<C.Detection>,
) {
  claim every link in links {
    (link.parent == parent and has_cost(costs, node, frame, link.to))
      or has_branch(old links, link.parent, link.to)
  }

  claim every each in possible_daughters {
    each.parent == parent or (old possible_daughters).has(each)
  }

  claim if fails bad { bad.earlier == node.detection }
  claim every link in old links { has_branch(links, link.parent, link.to) }
  claim if succeeds and is_placed_by(frame, costs) {
    every index, detection in frame.detections {
      if is_allowed(costs, node, frame.number, detection, frame.number) {
        has_branch(links, parent, index)
      }
    }
  }

  last = node.detection
  missed = node.missed_before(frame.number)
  reach = costs.reach(node.state, missed)
  low = checked(reach.0, :reach, last, earlier: last)
  high = checked(reach.1, :reach, last, earlier: last)
  places = frame.between(low, high)
  for done, place in places {
    invariant every each in places[..done] {
      each.index < frame.detections.size
        and (costs.continue_cost(node.state, frame.detections[each.index], missed) is none
          or has_branch(links, parent, each.index))
    }

    index = place.index
    if costs.could_be_daughter(node.state, frame.detections[index], missed) {
      possible_daughters.push(PossibleDaughter { parent, index })
    }

    cost = costs.continue_cost(node.state, frame.detections[index], missed) else continue
    detection = DetectionId { frame: frame.number, index }
    link_cost = checked(cost, :continue_cost, detection, earlier: last)
    saving = Total(frame.noise_costs[index]).minus(Total(link_cost)).minus(node.missed_cost)
    links.push(Link { parent, to: index, saving })
  }
}

// Keeps the branches whose histories save most. Up to half of the places go first to the history
// that was last chosen, if any was, since those that look better alone may all need a detection
// that a rival has won. Spares only get the other places if there are some left over.
pub fn Tree.keep_most_promising<State: Owned, To: Plain + Equal>(
  self,
  edit branches: List<Branch<To>>,
  count: Size,
) {
  claim every branch in branches { has_branch(old branches, branch.parent, branch.to) }

  savings = @savings_of_links()
  branches.sort_by(branch => savings[branch.parent].plus(branch.saving).negated().sort_key())

  favorite = @favorite()
  var favored = List<Branch<To>>(), others = List<Branch<To>>(), spares = List<Branch<To>>()
  for branch in branches {
    invariant every each in favored + others + spares {
      has_branch(old branches, each.parent, each.to)
    }

    if branch.parent == favorite and favored.size < count.ceil_div(2) {
      favored.push(branch)
    } else if branch.is_spare {
      spares.push(branch)
    } else {
      others.push(branch)
    }
  }

  branches = favored + others + spares
  branches.truncate(count)
}

// The history that the last search chose, if it chose the track.
pub fn Tree.favorite(self) -> Size? { @track.map(_ => @chosen) }

fn sprout<C: Costs>(
  parent: Node<C.State>,
  link: Link,
  costs: C,
  frame: Frame<C.Detection>,
) -> Node<C.State> {
  detection = DetectionId { frame: frame.number, index: link.to }
  missed = parent.missed_before(frame.number)
  state = costs.next_state(parent.state, frame.detections[link.to], missed)
  end_cost = checked(costs.end_cost(state), :end_cost, detection, earlier: parent.detection)
  Link { saving, is_spare, .. } = link
  Node { parent: link.parent, detection, state, saving, end_cost, is_spare }
}

pub fn Node.missed_before(self, frame: Size) -> Size { frame - @detection.frame - 1 }

internal fn Tree.grow(edit self, take growth: Growth<State>) {
  proved require growth.is_rooted_in(@nodes)
  claim @track == old @track and @is_settled == old @is_settled
  claim @nodes.size == old @nodes.size + growth.sprouts.size
  claim every at, node in @nodes {
    was = (old @nodes + growth.sprouts)[at]
    node.parent == was.parent
      and node.detection == was.detection
      and identical(node.state, was.state)
  }

  for at, cost in growth.missed_costs { @nodes[at].missed_cost = cost }
  @nodes.append(take growth.sprouts)
}

// Whether the track's first detection is decided apart from its histories: by settling, or by a
// division.
pub fn Tree.is_root_given(self) -> Bool { @is_settled or @is_daughter }

// What each history gains up to the horizon over choosing none, which leaves its open
// detections as noise, and a settled track or a daughter at its root.
pub fn Tree.gains(self, horizon: Horizon) -> List<Total> {
  claim result.size == @nodes.size
  claim every at, gain in result { identical(gain, @gain(at, horizon)) }

  var gains = @savings(horizon)
  if @is_root_given() {
    baseline = gains[0]
    for edit gain in gains { gain = gain.minus(baseline) }
    gains[0] = Total(0.0)
  }

  gains
}

// What a history would gain if there were nothing to pay after its last detection.
pub fn Tree.gain_before_ending(self, history: Size, horizon: Horizon) -> Total {
  saving = @saving_up_to(history)
  if not @is_root_given() { return saving }
  saving.plus(@nodes[0].cost_of_stopping(horizon))
}

// What a history's links save, and its start.
pub fn Tree.saving_up_to(self, history: Size) -> Total {
  var at = history, saving = @nodes[history].saving
  while @nodes[at].parent is some(parent) {
    saving = saving.plus(@nodes[parent].saving)
    at = parent
  }

  saving
}

// The beginning of a history that gains most, which may be all of it, and its gain. It's none if
// nothing is gained.
pub fn Tree.best_beginning(self, history: Size, gains: [Total]) -> (Size?, Total) {
  var best: Size? = none, best_gain = Total(0.0), next: Size? = history
  while next is some(at) {
    if gains[at].exceeds(best_gain) { (best, best_gain) = (at, gains[at]) }
    next = @nodes[at].parent
  }

  (best, best_gain)
}

// The histories that could be in a cheapest reading. One that gains no more than a beginning of
// itself is left out, since that needs fewer detections.
pub fn Tree.worthwhile_histories(self, gains: [Total]) -> List<Size> {
  claim every history in result { history < @nodes.size }
  claim if result.has(0) { gains[0].exceeds(Total(0.0)) }
  claim every at in 0..@nodes.size {
    if gains[at].exceeds(Total(0.0)) {
      any history in result { begins(@nodes, history, at) }
    }
  }

  var histories = List<Size>(), best_gains = List<Total>()
  histories.reserve(@nodes.size)
  best_gains.reserve(@nodes.size)
  for at, node in @nodes {
    invariant best_gains.size == at and every history in histories { history < at }
    invariant every done in 0..at {
      (identical(best_gains[done], Total(0.0)) and not gains[done].exceeds(Total(0.0)))
        or any history in histories { begins(@nodes, history, done) }
    }

    to_beat = if node.parent is some(parent) { best_gains[parent] } else { Total(0.0) }
    is_worthwhile = gains[at].exceeds(to_beat)
    best_gains.push(if is_worthwhile { gains[at] } else { to_beat })
    if is_worthwhile { histories.push(at) }
  }

  histories
}

// What each history saves up to the horizon, compared with leaving its detections as
// noise.
fn Tree.savings(self, horizon: Horizon) -> List<Total> {
  claim result.size == @nodes.size
  claim every at, saving in result { identical(saving, saving_of(@nodes, at, horizon)) }

  var savings = @savings_of_links()
  for at, node in @nodes {
    savings[at] = savings[at].minus(node.cost_of_stopping(horizon))
  }

  savings
}

// A track that may yet be seen again has either ended or gone unseen, whichever is cheaper.
pub fn Node.cost_of_stopping(self, horizon: Horizon) -> Total {
  may_return = horizon.can_continue(@detection)
  if may_return { @missed_cost.least(Total(@end_cost)) } else { Total(@end_cost) }
}

pub fn Tree.savings_of_links(self) -> List<Total> {
  claim result.size == @nodes.size
  claim every at, saving in result { identical(saving, saving_of_links(@nodes, at)) }

  var savings = List<Total>()
  savings.reserve(@nodes.size)
  for node in @nodes {
    savings.push(if node.parent is some(at) { savings[at].plus(node.saving) } else { node.saving })
  }

  savings
}

pub fn Tree.root(self) -> DetectionId { @nodes[0].detection }

// Replaces the list with a history's detections that aren't settled, newest first.
pub fn Tree.list_open_detections(self, history: Size, edit ids: List<DetectionId>) {
  claim every id: DetectionId {
    ids.has(id) == (takes(@nodes, history, id) and not (@is_settled and id == @root()))
  }

  ids.clear()
  var at = history
  while @nodes[at].parent is some(parent) {
    invariant every id: DetectionId {
      takes(@nodes, history, id) == (ids.has(id) or takes(@nodes, at, id))
    }

    proof root_is_oldest(@nodes)
    ids.push(@nodes[at].detection)
    at = parent
  }

  if not @is_settled { ids.push(@root()) }
}

// Whether a history is a beginning of the one that was last chosen, or is all of that and a
// detection from the newest frame. Those of different trees can only clash in that frame.
pub fn Tree.agrees_with_choice(self, history: Size, newest_frame: Size) -> Bool {
  if @track is none { return false }
  node = @nodes[history]
  if node.detection.frame == newest_frame { return node.parent == @chosen }

  var at = @chosen
  while at > history and @nodes[at].parent is some(parent) { at = parent }
  at == history
}

// The frame of a history's first detection that the last choice didn't give this track, if any.
pub fn Tree.departure(self, history: Size) -> Size? {
  if @track is none { return @root().frame }

  var at = history, chosen = @chosen, frame: Size? = none
  while at != chosen {
    if at > chosen { frame = @nodes[at].detection.frame }
    edit later = if at > chosen { at } else { chosen }
    later = @nodes[later].parent else panic("only the root has no parent")
  }

  frame
}

// Records what a search decided. The track is only for a tree that isn't settled.
pub fn Tree.choose(edit self, history: Size, track: TrackId?) {
  require history < @nodes.size
  claim @chosen == history and @track == if old @is_settled { old @track } else { track }
  claim @is_settled == old @is_settled and @is_daughter == old @is_daughter
  claim identical(@nodes, old @nodes)

  @chosen = history
  if not @is_settled { @track = track }
}

// Commits to what the chosen history takes from the oldest open frame, and drops the histories that
// disagree. If that's nothing, whether the track was missed or had ended is left open. Returns
// each node's new position, or none if it was dropped.
internal fn Tree.settle(edit self, frame: Size) -> List<Size?> {
  proved require @track is not none and @root().frame <= frame
  claim never panics
  claim @is_settled and @track == old @track
  claim @root().frame <= frame and takes(old @nodes, old @chosen, @root())
  claim every at in 1..@nodes.size { @nodes[at].detection.frame > frame }
  claim every node in @nodes {
    any was in old @nodes { was.detection == node.detection }
  }

  claim every max_missed: Size {
    if has_short_gaps(old @nodes, max_missed) { has_short_gaps(@nodes, max_missed) }
  }

  claim every closed: Closings {
    if has_no_closed_link(old @nodes, closed) { has_no_closed_link(@nodes, closed) }
  }

  claim every id: DetectionId {
    if takes(old @nodes, old @chosen, id) and id.frame <= frame { id.frame <= @root().frame }
  }

  spec before = @nodes
  proof last_by_is_latest(before, @chosen, frame)
  var root = @chosen
  while @nodes[root].detection.frame > frame and @nodes[root].parent is some(parent) {
    invariant root <= @chosen and last_by(before, root, frame) == last_by(before, @chosen, frame)

    root = parent
  }

  var moved_to = List<Size?>.filled(@nodes.size, none), kept: Size = 0
  spec var came_from = List<Size>()
  for at in root..@nodes.size {
    invariant @nodes.size == before.size
      and moved_to.size == before.size
      and kept <= at - root
      and came_from.size == kept
    invariant (kept > 0) == (at > root)
    invariant every later in at..before.size { identical(@nodes[later], before[later]) }
    invariant every was_at in 0..before.size {
      (moved_to[was_at] is not none) == (was_at < at and last_by(before, was_at, frame) == root)
    }

    invariant every was_at in 0..before.size {
      if moved_to[was_at] is some(now) { now < kept and came_from[now] == was_at }
    }

    invariant every now in 0..kept {
      came_from[now] < at and @nodes[now].detection == before[came_from[now]].detection
    }

    invariant if kept > 0 { came_from[0] == root and @nodes[0].parent is none }
    invariant every now in 1..kept {
      @nodes[now].detection.frame > frame
        and @nodes[now].parent is some(parent)
        and parent < now
        and before[came_from[now]].parent == came_from[parent]
    }

    parent = if @nodes[at].parent is some(was_at) { moved_to[was_at] } else { none }
    if at == root or (parent is not none and @nodes[at].detection.frame > frame) {
      @nodes.swap(kept, at)
      @nodes[kept].parent = parent
      moved_to[at] = kept
      kept += 1
      spec came_from = came_from + [at]
    }
  }

  @nodes.truncate(kept)
  @nodes[0].saving = Total(0.0)
  @is_settled = true
  @is_daughter = false
  @chosen = moved_to[@chosen] else panic("the chosen history agrees with itself")
  moved_to
}
