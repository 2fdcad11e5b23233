import tracklink { link }

test "nearly every real division is found, and few false ones" {
  dish = Dish(cell_count: 100, frame_count: 30, side: 1000.0, seed: each(1, 2))
  marks = dish.mark(link(dish.frames, dish.costs).0)
  expect marks.real > 40
  expect marks.found * 100 > marks.real * 85 and marks.wrong * 100 < marks.real * 10
}
