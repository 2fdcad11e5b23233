// Detections in one place are twins, which no history can tell apart, and so are the trees that
// follow them. Left to themselves, those would all keep the same few of their many tied histories,
// which only one of them can have. So they take turns, and each has its own twin in every frame. A
// history that takes another's is a spare, for as long as it's tied with one that isn't. Without
// the spares, a unison falls into lanes, each of which is just like one voice alone.
//
// Likeness is judged by hashes. If two collide, that only changes which histories are preferred.

import splitmix
import ./total { Total }
import ./tree { Link, Tree }

// It serves for one new frame.
pub type Twins {
  // How many trees have had a turn, by the hash of what they could do in this frame.
  turns: Map<u64, Size> = Map(),
  // Scratch space. By detection, the hash of one tree's links to it, or 0 if it has none, and then
  // the detections that have one.
  hashes: List<u64>,
  indexes: List<Size> = [],
}

pub fn Twins.new(frame_size: Size) -> Twins { Twins { hashes: List.filled(frame_size, u64(0)) } }

// Marks the spares among all of a tree's links to the frame.
pub fn Twins.mark_spares<State: Owned>(edit self, tree: Tree<State>, edit links: [Link]) {
  claim every at, link in links {
    link.parent == (old links)[at].parent and link.index == (old links)[at].index
  }

  groups = @groups_in(links)
  if groups.is_empty() and not tree.nodes.any(node => node.is_spare) { return }

  // An outcome is where a history gets to, and what it has saved by then.
  savings = tree.savings_of_links()
  var outcomes = Set<u64>(), likeness = u64(tree.root().frame)
  for link in links {
    if tree.nodes[link.parent].is_spare { continue }
    outcome = hash_of(link.index, savings[link.parent].plus(link.saving))
    outcomes.add(outcome)
    likeness = mixed(likeness, outcome)
  }

  turn = @turns.get(likeness) else 0
  @turns[likeness] = turn + 1
  var of_others = Set<Size>()
  for group in groups {
    of_others.extend(group.filter(index => index != group[turn % group.size]))
  }

  for edit link in links {
    link.is_spare = of_others.has(link.index)
      or (tree.nodes[link.parent].is_spare
        and outcomes.has(hash_of(link.index, savings[link.parent].plus(link.saving))))
  }
}

// The groups of twins: detections that have links from the same histories, which save the same.
// Each is in the frame's order.
fn Twins.groups_in(edit self, links: [Link]) -> List<List<Size>> {
  for link in links {
    edit hash = @hashes[link.index]
    if hash == 0 { @indexes.push(link.index) }
    hash = mixed(hash, hash_of(link.parent, link.saving)) | 1
  }

  @indexes.sort_by(index => (@hashes[index], index))
  var groups = List<List<Size>>()
  for group in @indexes.chunks_by(index => @hashes[index]) {
    if group.size > 1 { groups.push(group) }
  }

  for index in @indexes { @hashes[index] = 0 }
  @indexes.clear()
  groups
}

fn hash_of(number: Size, saving: Total) -> u64 {
  (high, low) = saving.sort_key()
  mixed(mixed(u64(number), high.bits()), low.bits())
}

fn mixed(hash: u64, word: u64) -> u64 { splitmix.mix(hash +% splitmix.increment) ^ word }
