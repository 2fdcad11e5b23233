import ./sample_costs { Line, Motion }
import ./sample_trees { choose_division, trees_and_forks_after }

// The only history that isn't a daughter's is the first track's stopping at once.
const stopping = [History { tree: 0, node: 0 }]

fn moves_of(trees: [Tree<Motion>], forks: [Fork], frames: [List<F64>]) -> Moves<Motion> {
  items = Items(0, [Size(1)] + frames.map(frame => frame.size), trees.size)
  var problem = Problem<Total>.new(items.count(with_births: true))
  problem.add(0, Total(1.0), [0])
  horizon = Horizon { frame_count: frames.size + 1, max_missed: 0 }
  Moves<Motion>.new(edit problem, items, stopping, trees, forks, horizon)
}

// The moves, in the order of their names, by the positions of their trees.
fn Moves.described(self) -> List<Text> {
  ["0 stops"].map(text => copy text) + @added.map(move => match move {
    :follow(history) | :go_on(history, _) => "{history.tree} goes on"
    :divide(at) => {
      fork = @splits[at].fork
      "{fork.mother.tree} into {fork.daughters}"
    }
    :stay_unborn(at) => "{at} unborn"
  })
}

fn Moves.name_of(self, text: Str) -> Size {
  @described().find_where(each => each == text) else panic("it's there")
}

fn Moves.proposal_of(self, taken: [Str]) -> Proposal {
  @proposal(taken.map(text => @name_of(text)))
}

// Trees 1 and 2 may go on to frame 2, and tree 3 may not.
const parting: List<List<F64>> = [[-4.0, 4.0, 0.0], [-8.0, 8.0]]

test "the fallback has the chosen division, its daughters' links, and the others' staying unborn" {
  var (trees, forks) = trees_and_forks_after([0.0], parting, Line { division: 1.0 })
  choose_division(edit trees, [1, 3])

  moves = moves_of(trees, forks, parting)
  var fallback = List<Text>()
  for name, text in moves.described() {
    if moves.is_fallback(name) { fallback.push(text) }
  }

  expect fallback.sorted() == ["0 into [1, 3]", "1 goes on", "2 unborn"]
}

test "a daughter's candidates depart from the last choice as early as her birth does" {
  var (trees, forks) = trees_and_forks_after([0.0], parting, Line { division: 1.0 })
  choose_division(edit trees, [1, 3])

  moves = moves_of(trees, forks, parting)
  texts = ["0 into [1, 3]", "0 into [1, 2]", "1 goes on", "2 goes on", "2 unborn"]
  expect texts.map(text => moves.departure(moves.name_of(text))) == [none, 1, 2, 1, none]
}

test "a daughter who isn't born doesn't go on" {
  (trees, forks) = trees_and_forks_after([0.0], parting, Line { division: 1.0 })
  taken = ["0 into [1, 3]", "1 goes on", "2 goes on"]
  proposal = moves_of(trees, forks, parting).proposal_of(taken)
  expect proposal.forks.map(at => forks[at].daughters) == [[1, 3]]
  expect proposal.histories == [History { tree: 1, node: 1 }, History { tree: 3, node: 0 }]
}

// With one daughter going on, the family saves 20, and costs 10 and the division.
test "a family that's no cheaper than noise isn't proposed" {
  division = each(9.0, 10.0, 11.0)
  (trees, forks) = trees_and_forks_after([0.0], parting, Line { division })
  proposal = moves_of(trees, forks, parting).proposal_of(["0 into [1, 2]", "1 goes on"])
  expect proposal.forks.size == Int(division < 10.0)
  expect proposal.histories.size == 2 * proposal.forks.size
}

test "a mother whose division doesn't pay keeps what she'd gain without it" {
  (trees, forks) = trees_and_forks_after([0.0], parting, Line { start: 1.0, division: 11.0 })
  proposal = moves_of(trees, forks, parting).proposal_of(["0 into [1, 2]"])
  expect proposal.forks.is_empty() and proposal.histories == [History { tree: 0, node: 0 }]
}

test "rounding is reported, whether it's of a division's gain or of a daughter's" {
  (line, frames) = each<(Line, List<List<F64>>)>(
    (Line { noise: 1e60, start: 1.0, division: 1e30 }, [[-4.0, 4.0]]),
    (Line { noise: 1e60, end: 1e30, division: 1e100 }, parting),
  )
  (trees, forks) = trees_and_forks_after([0.0], frames, line)
  expect moves_of(trees, forks, frames).has_doubtful_gain
}
