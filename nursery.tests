import ./frame { prepare }
import ./sample_costs { Line, Motion }
import ./sample_trees { trees_after }
import ./tree { growth_of }
import ./twins { Twins }

const line = Line { division: 1.0 }

// A track starts at 0, and may be seen next at 0 or 4. Its histories are then 0, 1 and 2.
fn mother() -> Tree<Motion> { trees_after([0.0], [[0.0, 4.0]], line, max_missed: 1)[0] }

fn nursery_of(tree: Tree<Motion>, points: [F64], take allowance: Allowance) -> Nursery<Motion> {
  var nursery = Nursery<Motion>.new(), twins = Twins(points.size)
  frame = prepare(line, 2, points)
  growth = growth_of(edit twins, tree, line, frame, Horizon { frame_count: 2, max_missed: 1 }, 100)
  add_forks(edit nursery, 7, tree, growth.possible_daughters, line, frame, edit allowance)
  nursery
}

// Each fork as its history and its daughters, where "1ac" has the first and third detections.
fn forks(nursery: Nursery<Motion>) -> List<Text> {
  nursery.forks.map(fork => {
    letters = fork.daughters.map(at => "{Char(u8('a' + nursery.daughters[at].root().index))}")
    "{fork.mother.node}{letters.join("")}"
  })
}

test "a history may divide into each pair of its possible daughters, who have one tree each" {
  nursery = nursery_of(mother(), [2.0, -2.0, 50.0, -4.0], Allowance(100))
  expect forks(nursery) == ["1ab", "1ad", "1bd", "0ab", "0ad", "0bd"]
  expect nursery.daughters.size == 6 and not nursery.is_trimmed
}

test "a division saves two detections from being noise, and pays for the misses before it" {
  nursery = nursery_of(mother(), [-2.0, -4.0], Allowance(100))
  expect nursery.forks.map(fork => fork.saving) == [Total(6.0), Total(4.0)]
}

test "the most promising divisions are kept, and some of the chosen history's" {
  var tree = mother()
  tree.choose(0, 7)
  nursery = nursery_of(tree, [2.0, -2.0, -4.0], Allowance(3))
  expect forks(nursery) == ["0ab", "0ac", "1ab"] and nursery.is_trimmed
}

test "if not all pairs may be tried, the chosen history's go first, and then the most promising" {
  var tree = mother()
  tree.choose(2, 7)
  allowance = Allowance { ..Allowance(100), pairs: each(0..=3) }
  nursery = nursery_of(tree, [3.0, 4.0], allowance)
  in_turn: List<Text> = ["2ab", "1ab", "0ab"]
  expect forks(nursery).sorted() == in_turn.first_items(allowance.pairs).sorted()
  expect nursery.is_trimmed == (allowance.pairs < 3)
}
