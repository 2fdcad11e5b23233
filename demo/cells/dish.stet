// Makes up a film of cells in a dish. It knows each cell's mother, so it can mark a reading.

import math { tau }
import random { Rng }
import tracklink { DetectionId, Reading }
import ./cells { Cells, Spot }

pub type Dish {
  // The costs that match how it was made.
  pub readonly costs: Cells,
  pub readonly frames: List<List<Spot>> = [],
  // For each detection, the number of its cell, or none if it's false.
  sources: List<List<Size?>> = [],
  // By the number of a cell.
  mothers: List<Size?> = [],
}

data Living { number: Size, spot: Spot, wait: Int }

// How many divisions there were, and how many were found with the right mother and daughters. The
// false ones are any others that were reported.
pub data Marks { real: Int, found: Int = 0, wrong: Int = 0 }

// Cells start anywhere in a square with this side. In each frame, one in fifty divides and as many
// die, and there's a false detection for every twenty.
pub fn Dish.new(cell_count: Size, frame_count: Size, side: F64, seed: Int = 1) -> Dish {
  density = F64(cell_count) / (side * side)
  costs = Cells { start_density: density / 500.0, noise_density: density / 20.0 }
  var rng = random.new(seed), dish = Dish { costs }
  var cells = List.filled_by(cell_count, _ => dish.new_cell(anywhere(edit rng, side), none))
  for number in 0..frame_count {
    if number > 0 { cells = dish.advance(edit rng, cells) }
    dish.shoot(edit rng, cells, side)
  }

  dish
}

fn Dish.new_cell(edit self, spot: Spot, mother: Size?) -> Living {
  @mothers.push(mother)
  Living { number: @mothers.size - 1, spot, wait: if mother is none { 0 } else { @costs.youth } }
}

// The cells one frame later.
fn Dish.advance(edit self, edit rng: Rng, cells: [Living]) -> List<Living> {
  // Those who are old enough make up for those who aren't.
  chance = @costs.division_chance * F64(cells.size) / F64(cells.count(cell => cell.wait <= 1))
  var next = List<Living>()
  for cell in cells {
    spot = moved(cell.spot, rng.normal(), rng.normal(), @costs.step_spread)
    if cell.wait <= 1 and rng.chance(chance) {
      angle = rng.float() * tau
      half = (@costs.separation + rng.normal() * @costs.separation_spread) / 2.0
      for distance in [half, -half] {
        next.push(@new_cell(moved(spot, angle.cos(), angle.sin(), distance), cell.number))
      }
    } else if not rng.chance(@costs.end_chance) {
      next.push(Living { ..cell, spot, wait: cell.wait - 1 })
    }
  }

  next
}

fn Dish.shoot(edit self, edit rng: Rng, cells: [Living], side: F64) {
  var seen = List<(Spot, Size?)>.filled_by(cells.size / 20, _ => (anywhere(edit rng, side), none))
  for cell in cells {
    if not rng.chance(@costs.miss_chance) { seen.push((cell.spot, cell.number)) }
  }

  rng.shuffle(edit seen)
  @frames.push(seen.map(each => each.0))
  @sources.push(seen.map(each => each.1))
}

fn anywhere(edit rng: Rng, side: F64) -> Spot {
  Spot { x: rng.float() * side, y: rng.float() * side }
}

fn moved(spot: Spot, x: F64, y: F64, times: F64) -> Spot {
  Spot { x: spot.x + x * times, y: spot.y + y * times }
}

pub fn Dish.mark(self, reading: Reading) -> Marks {
  var marks = Marks { real: @mothers.count(mother => mother is not none) / 2 }
  for track, daughters in reading.daughters {
    ids = reading.tracks[track]
    is_real = @source(ids[ids.size - 1]) is some(mother) and daughters.all(daughter => {
      @source(reading.tracks[daughter][0]) is some(cell) and @mothers[cell] == mother
    })

    if is_real { marks.found += 1 } else { marks.wrong += 1 }
  }

  marks
}

fn Dish.source(self, id: DetectionId) -> Size? { @sources[id.frame][id.index] }

Marks is Shown {
  fn text(self) -> Text {
    "{@found} of {@real} real divisions found, and {@wrong} false ones"
  }
}
