// Runs divisions at real sizes, and where they multiply fastest.

import tracklink { Certainty, Settings }
import ../demo/cells/dish { Dish }
import ./checks { Failed, Ungated, check_row, timed }

fn check_dish(name: Str, dish: Dish, settings: Settings = Settings {}) -> Certainty {
  (reading, certainty) = timed(name, dish.frames, dish.costs, settings)
  marks = dish.mark(reading)
  if marks.found * 100 < marks.real * 85 or marks.wrong * 100 > marks.real * 10 {
    fail Failed { check: "{name}: {marks}" }
  }

  certainty
}

fn main() {
  if check_dish("1,000 cells", Dish(1000, 20, 3000.0)) != :cheapest {
    fail Failed { check: "1,000 cells weren't solved exactly" }
  }

  _ = check_dish("10,000 cells in a crowd", Dish(10_000, 6, 4000.0))
  _ = check_dish("a long delay", Dish(40, 20, 700.0), Settings { delay: 10 })

  costs = Ungated { divides: true }
  check_row("nothing ruled out", 20, 1.0, costs)
  check_row("the same, with a long delay", 3, 1.0, costs, 12, Settings { delay: 10 })
  check_row("every link and division tied", 100, 0.0, costs, 5)
}
