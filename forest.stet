// The trees of all the tracks that are alive or might be, and the choice of one history from each.

import ./choice { Choice }
import ./costs { BadNumber, Costs }
import ./frame { prepare }
import ./packing { Problem }
import ./reading { DetectionId, Label, TrackId, can_link }
import ./search { best_packing }
import ./total { Total }
import ./tree { Tree, growth_of, plant }

pub type Forest<State: Owned> {
  max_missed: Size,
  max_branches: Size,
  // These are in the order of their tracks' first detections, which is also that of their ids.
  trees: List<Tree<State>> = [],
  // The frames that are open are first_open..frame_count.
  first_open: Size = 0,
  frame_count: Size = 0,
  next_track: TrackId = 0,
  // The latest frame in which a tree had more than max_branches ways to grow.
  last_trimmed: Size? = none,
}

// Whether a reading is known to be the cheapest of those that agree with what was settled before.
// One that isn't still keeps every rule about tracks. If several doubts apply, it's the last of
// them.
pub type Certainty =
  | cheapest
  // The costs span too many digits to add up exactly, so a close choice may have gone the wrong
  // way.
  | costs_rounded
  // Histories were dropped because of Settings.max_branches.
  | histories_dropped
  // The search reached Settings.search_effort.
  | search_cut_short

// A node of one of the trees.
data History { tree: Size, node: Size }

pub fn Forest.new(max_missed: Size, max_branches: Size) -> Forest<State> {
  Forest { max_missed, max_branches }
}

// Whether the trees have every possible history of the open frames.
fn Forest.is_complete(self) -> Bool { not (@last_trimmed is some(frame) and frame >= @first_open) }

// Opens the next frame.
pub fn grow<C: Costs>(edit forest: Forest<C.State>, costs: C, detections: [C.Detection])
    fails BadNumber {
  claim if fails { identical(forest, old forest) }

  frame = prepare(costs, forest.frame_count, detections)
  growths =
    forest.trees.map(tree => growth_of(tree, costs, frame, forest.max_missed, forest.max_branches))
  var seedlings = List<Tree<C.State>>()
  for index in 0..detections.size {
    if take plant(costs, frame, index) is some(tree) { seedlings.push(tree) }
  }

  if growths.any(growth => growth.is_trimmed) { forest.last_trimmed = frame.number }
  for at, growth in take growths { forest.trees[at].grow(growth) }
  forest.trees.append(seedlings)
  forest.frame_count += 1
}

// Searches for the cheapest set of histories that share no detection, and gives the detections of
// the open frames their labels from it.
pub fn Forest.relabel(edit self, edit labels: List<List<Label>>, effort: Size) -> Certainty {
  claim every at, frame in labels { frame.size == (old labels)[at].size }

  (problem, histories, has_doubtful_gain) = @packing_problem(labels.map(frame => frame.size))
  answer = best_packing(problem, effort)

  var choice = Choice(@first_open, labels, @trees.size), is_best = not answer.gave_up
  for name in answer.names {
    if not choice.offer(@trees, histories[name].tree, histories[name].node) { is_best = false }
  }

  // A search that was cut short may have left room for more.
  for history in histories { _ = choice.offer(@trees, history.tree, history.node) }

  var next_track = @next_track
  for at, edit tree in @trees {
    history = choice.histories[at]
    tree.choose(history else 0, history.map(_ => next_track))
    if history is not none and not tree.is_settled { next_track += 1 }
  }

  labels = choice.owners.map(frame => frame.map(owner => @trees[try owner].track))

  if not is_best {
    :search_cut_short
  } else if not @is_complete() {
    :histories_dropped
  } else if answer.is_rounded or has_doubtful_gain {
    :costs_rounded
  } else {
    :cheapest
  }
}

// The items are the open detections and then the trees, and a candidate's name is its position in
// the list of histories. It also says whether rounding has left any history's gain in doubt.
fn Forest.packing_problem(self, frame_sizes: [Size]) -> (Problem<Total>, List<History>, Bool) {
  var first_items = List<Size>(), detection_count = 0
  for size in frame_sizes {
    first_items.push(detection_count)
    detection_count += size
  }

  var problem = Problem<Total>.new(detection_count + @trees.size)
  var histories = List<History>()
  var ids = List<DetectionId>()
  var items = List<u32>()
  var has_doubtful_gain = false
  for at, tree in @trees {
    gains = tree.gains(@frame_count - 1, @max_missed)
    if gains.any(gain => gain.is_doubtful_gain()) { has_doubtful_gain = true }
    for node in tree.worthwhile_histories(gains) {
      items.clear()

      // Histories of a track that isn't settled already compete for its first detection.
      if tree.is_settled { items.push(u32(detection_count + at)) }
      tree.list_open_detections(node, edit ids)
      for id in ids {
        items.push(u32(first_items[id.frame - @first_open] + id.index))
      }

      problem.add(histories.size, gains[node], items)
      histories.push(History { tree: at, node })
    }
  }

  (problem, histories, has_doubtful_gain)
}

// Commits to the labels that `relabel` gave the oldest open frame, and drops every history that
// disagrees with them.
pub fn Forest.settle(edit self, labels: [Label]) {
  for edit tree in @trees {
    if tree.track is not none and tree.root().frame <= @first_open { tree.settle(@first_open) }
  }

  for label in labels {
    if label is some(track) { @next_track = max(@next_track, track + 1) }
  }

  // A track is over once no open frame is in its reach, and a start that wasn't chosen is dropped.
  @first_open += 1
  @trees.retain(
    tree => tree.root().frame >= @first_open
      or (tree.is_settled and can_link(tree.root().frame, @first_open, @max_missed))
  )
}
