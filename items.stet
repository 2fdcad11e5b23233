// Numbers the things that histories compete for, as the items of a packing problem: the open
// detections, then the trees, and then a birth for each tree.

import ./reading { DetectionId }
import ./tree { Tree }

pub type Items {
  first_open: Size,
  // By open frame.
  first_items: List<Size>,
  detection_count: Size,
  tree_count: Size,
  // Scratch space.
  ids: List<DetectionId> = [],
}

pub fn Items.new(first_open: Size, frame_sizes: [Size], tree_count: Size) -> Items {
  var first_items = List<Size>(), detection_count = 0
  for size in frame_sizes {
    first_items.push(detection_count)
    detection_count += size
  }

  Items { first_open, first_items, detection_count, tree_count }
}

pub fn Items.count(self, with_births: Bool) -> Size {
  @detection_count + @tree_count + if with_births { @tree_count } else { 0 }
}

pub fn Items.of_detection(self, id: DetectionId) -> u32 {
  u32(@first_items[id.frame - @first_open] + id.index)
}

// The frame of the detection that an item stands for, or none if it's a tree or a birth.
pub fn Items.frame_of(self, item: u32) -> Size? {
  if item >= @detection_count { return none }
  @first_open + @first_items.partition_point(first => first <= item) - 1
}

pub fn Items.of_tree(self, at: Size) -> u32 { u32(@detection_count + at) }
pub fn Items.of_birth(self, at: Size) -> u32 { u32(@detection_count + @tree_count + at) }

// Replaces the list with the items that a history of the tree at this position uses.
pub fn Items.list<State: Owned>(
  edit self,
  tree: Tree<State>,
  at: Size,
  history: Size,
  edit items: List<u32>,
) {
  items.clear()

  // Histories of a track that would start by itself already compete for its first detection.
  if tree.is_root_given() { items.push(@of_tree(at)) }
  tree.list_open_detections(history, edit @ids)

  // A daughter's first detection is used by the division.
  if tree.is_daughter { @ids.pop() }
  for id in @ids { items.push(@of_detection(id)) }
}
