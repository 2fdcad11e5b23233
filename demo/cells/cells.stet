// Costs for cells that wander about a dish and divide. Each cost is minus the logarithm of a
// probability, or of a density per square pixel.

import math { tau }
import tracklink { Costs }

pub data Spot { x: F64, y: F64 }

// How cells behave, in pixels and frames. Each spread is a standard deviation along one axis.
pub data Cells {
  step_spread: F64 = 1.5,
  // How far apart two daughters are when they appear, on either side of their mother.
  separation: F64 = 12.0,
  separation_spread: F64 = 1.5,
  // A daughter can't divide until this many frames after she appears.
  youth: Int = 4,
  division_chance: F64 = 0.02,
  miss_chance: F64 = 0.02,
  end_chance: F64 = 0.02,
  // How many new cells, and how many false detections, each frame has in a square pixel.
  start_density: F64,
  noise_density: F64,
}

// Where a cell was last seen, and in how many frames from then she could divide.
pub data Cell { spot: Spot, wait: Int }

// Nothing is more than this many standard deviations from what's expected.
const gate = 4.0

pub Cells is Costs {
  // If a cell wasn't seen being born, she may be of any age.
  fn first_state(self, spot: Spot) -> Cell { Cell { spot, wait: 0 } }

  fn next_state(self, cell: Cell, spot: Spot, missed: Size) -> Cell {
    Cell { spot, wait: cell.wait - missed - 1 }
  }

  fn daughter_state(self, _mother: Cell, spot: Spot, _missed: Size) -> Cell {
    Cell { spot, wait: @youth }
  }

  fn continue_cost(self, cell: Cell, spot: Spot, missed: Size) -> F64? {
    (try @move_cost(cell, spot, missed)) - (1.0 - @miss_chance).ln()
  }

  fn could_be_daughter(self, mother: Cell, spot: Spot, missed: Size) -> Bool {
    mother.wait <= missed + 1 and spot.distance_to(mother.spot) <= @radius(missed)
  }

  // The middle of the pair is where the mother moved to, and they may part in any direction.
  fn division_cost(self, mother: Cell, first: Spot, second: Spot, missed: Size) -> F64? {
    deviations = (first.distance_to(second) - @separation) / @separation_spread
    if deviations.abs() > gate { return none }
    parting_area = tau.sqrt() * @separation_spread * tau * @separation / 2.0
    parting_cost = deviations * deviations / 2.0 + parting_area.ln()
    middle = Spot { x: (first.x + second.x) / 2.0, y: (first.y + second.y) / 2.0 }
    (try @move_cost(mother, middle, missed)) + parting_cost - @division_chance.ln()
  }

  fn start_cost(self, _spot: Spot) -> F64? { -@start_density.ln() }
  fn miss_cost(self, _cell: Cell, _missed: Size) -> F64 { -@miss_chance.ln() }
  fn end_cost(self, _cell: Cell) -> F64 { -@end_chance.ln() }
  fn noise_cost(self, _spot: Spot) -> F64 { -@noise_density.ln() }

  fn position(self, spot: Spot) -> F64 { spot.x }

  // This has to take in her daughters, who may be further off than she could have moved.
  fn reach(self, cell: Cell, missed: Size) -> (F64, F64) {
    (cell.spot.x - @radius(missed), cell.spot.x + @radius(missed))
  }
}

fn Cells.move_cost(self, cell: Cell, spot: Spot, missed: Size) -> F64? {
  spread = @move_spread(missed)
  deviations = spot.distance_to(cell.spot) / spread
  if deviations > gate { return none }
  deviations * deviations / 2.0 + (tau * spread * spread).ln()
}

fn Cells.move_spread(self, missed: Size) -> F64 { @step_spread * F64(missed + 1).sqrt() }

// The furthest that a daughter can be from where her mother was last seen.
fn Cells.radius(self, missed: Size) -> F64 {
  gate * @move_spread(missed) + (@separation + gate * @separation_spread) / 2.0
}

fn Spot.distance_to(self, other: Spot) -> F64 {
  ((@x - other.x).powi(2) + (@y - other.y).powi(2)).sqrt()
}
