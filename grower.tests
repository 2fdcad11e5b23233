import ./frame { prepare }
import ./sample_costs { Line, Motion }
import ./sample_trees { trees_after }

test "links, divisions and the pairs that are tried come out of the turn's allowance" {
  line = Line { division: 1.0 }
  tree = trees_after([0.0], [[0.0, 4.0]], line, max_missed: 1)[0]
  frame = prepare(line, 2, [-2.0, -4.0])
  var grower = Grower<Line>.new(line, frame, 10), nursery = Nursery<Motion>.new()
  left = [true, false, true].map(has_new_allowance => {
    turn = Turn { tree: 7, has_new_allowance }
    _ = grower.take_turn(turn, tree, Horizon { frame_count: 2, max_missed: 1 }, edit nursery)
    grower.allowance
  })

  after_one = Allowance { links: 6, divisions: 8, pairs: 998 }
  expect left == [after_one, Allowance { links: 2, divisions: 6, pairs: 996 }, after_one]
}
