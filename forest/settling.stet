// Settles the oldest open frame, and prunes the trees and forks to agree with it.

part of forest

// Commits to the labels that `relabel` gave the oldest open frame, and drops every history that
// disagrees with them.
internal fn Forest.settle(edit self, labels: [Label]) {
  proved require @is_labeled() and @first_open < @labels.size and labels == @labels[@first_open]
  claim @labels == old @labels
    and @first_open == old @first_open + 1
    and identical(@horizon, old @horizon)

  var node_moves = Map<Size, List<Size?>>()
  spec before = @trees
  for at, edit tree in @trees {
    invariant every later in at..before.size { identical(@trees[later], before[later]) }
    invariant every done in 0..at {
      now = @trees[done]
      now.track == before[done].track
        and if now.is_settled or now.root().frame > @first_open {
          is_sound(now, @labels, @first_open + 1, @horizon)
        }
    }

    if tree.track is not none and tree.root().frame <= @first_open {
      moved_to = tree.settle(@first_open)
      if not @forks.is_empty() { node_moves[at] = moved_to }
    }
  }

  for index, label in labels {
    invariant every done in 0..index {
      if labels[done] is some(track) { track < @next_track }
    }

    if label is some(track) { @next_track = max(@next_track, track + 1) }
  }

  // A track is over once no open frame is in its reach, and a start that wasn't chosen is dropped.
  @first_open += 1
  var is_kept = @trees.map(tree => {
    tree.root().frame >= @first_open
      or (tree.is_settled and can_link(tree.root().frame, @first_open, @horizon.max_missed))
  })

  @forks = settle_forks(@forks, @trees, @first_open, node_moves, edit is_kept)
  @divisions.retain(division => division.frame >= @first_open)
  spec settled = @trees
  var done = 0
  @trees.retain(tree => {
    prove done < settled.size and identical(tree, settled[done])
    done += 1
    is_kept[done - 1]
  })
}
