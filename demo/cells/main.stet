// Follows made-up films of dividing cells, and counts the divisions that it gets right and wrong.
// cells.stet has the costs, which are the part to copy for data of your own.

import tracklink { link }
import ./dish { Dish }

fn main() {
  for (name, side) in [("well spaced", 3000.0), ("crowded", 1000.0)] {
    dish = Dish(cell_count: 1000, frame_count: 40, side: side)
    start = Clock.monotonic()
    (reading, certainty) = link(dish.frames, dish.costs)
    time = (Clock.monotonic() - start) / dish.frames.size
    Console.print("1,000 cells, {name}: {dish.mark(reading)} ({certainty.name}, {time} a frame)")
  }
}
