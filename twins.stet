// Detections in one place are twins, which no history can tell apart, and so are the trees that
// follow them. Left to themselves, those would all keep the same few of their many tied histories,
// which only one of them can have. So they take turns, and each has its own twin in every frame. A
// history that takes another's is a spare, for as long as it's tied with one that isn't. Without
// the spares, a unison falls into lanes, each of which is just like one voice alone. Parts that
// meet on one note share its twins out between them, as far as those go.
//
// Likeness is judged by hashes. If two collide, that only changes which histories are preferred.

import splitmix
import ./total { Total }
import ./tree { Link, Tree }

// It serves for one new frame.
pub type Twins {
  // How many trees have been given a twin as their own, by its index and the hash of what they
  // could do in this frame, and by its index and the frame of their roots.
  owners_by_likeness: Map<(Size, u64), Int> = Map(),
  owners_by_root: Map<(Size, Size), Int> = Map(),
  // Scratch space. By detection, the hash of one tree's links to it, or 0 if it has none, and then
  // the detections that have one.
  hashes: List<u64>,
  indexes: List<Size> = [],
}

pub fn Twins.new(frame_size: Size) -> Twins { Twins { hashes: List.filled(frame_size, u64(0)) } }

// Marks the spares among all of a tree's links to the frame.
pub fn Twins.mark_spares<State: Owned>(edit self, tree: Tree<State>, edit links: [Link]) {
  claim every at, link in links {
    link.parent == (old links)[at].parent and link.to == (old links)[at].to
  }

  groups = @groups_in(links)
  if groups.is_empty() and not tree.nodes.any(node => node.is_spare) { return }

  // An outcome is where a history gets to, and what it has saved by then.
  savings = tree.savings_of_links()
  var outcomes = Set<u64>(), likeness = u64(tree.root().frame)
  for link in links {
    if tree.nodes[link.parent].is_spare { continue }
    outcome = hash_of(link.to, savings[link.parent].plus(link.saving))
    outcomes.add(outcome)
    likeness = mixed(likeness, outcome)
  }

  var of_others = Set<Size>()
  for group in groups {
    own = @take_turn(group, likeness, tree.root().frame)
    of_others.extend(group.filter(index => index != own))
  }

  for edit link in links {
    link.is_spare = of_others.has(link.to)
      or (tree.nodes[link.parent].is_spare
        and outcomes.has(hash_of(link.to, savings[link.parent].plus(link.saving))))
  }
}

// Gives a tree the twin that the fewest trees like it have, and among those the one that the fewest
// of its rivals do. Only those with roots in the same frame count, since one voice has a tree for
// each open frame, and they should all be in one lane.
fn Twins.take_turn(edit self, group: [Size], likeness: u64, root_frame: Size) -> Size {
  own = group.min_by(index => {
    alike = @owners_by_likeness.get((index, likeness)) else 0
    (alike, @owners_by_root.get((index, root_frame)) else 0)
  }) else panic("a group has twins")

  @owners_by_likeness.increment((own, likeness))
  @owners_by_root.increment((own, root_frame))
  own
}

// The groups of twins: detections that have links from the same histories, which save the same.
// Each is in the frame's order.
fn Twins.groups_in(edit self, links: [Link]) -> List<List<Size>> {
  for link in links {
    edit hash = @hashes[link.to]
    if hash == 0 { @indexes.push(link.to) }
    hash = mixed(hash, hash_of(link.parent, link.saving)) | 1
  }

  @indexes.sort_by(index => (@hashes[index], index))
  var groups = List<List<Size>>()
  for group in @indexes.chunks_by(index => @hashes[index]) {
    if group.size > 1 { groups.push(group) }
  }

  for index in @indexes { @hashes[index] = 0 }
  @indexes.clear()
  groups
}

fn hash_of(number: Size, saving: Total) -> u64 {
  (high, low) = saving.sort_key()
  mixed(mixed(u64(number), high.bits()), low.bits())
}

fn mixed(hash: u64, word: u64) -> u64 { splitmix.mix(hash +% splitmix.increment) ^ word }
