// Makes up a film of bubbles. It knows which detection is which, so it can mark a reading.

import random { Rng }
import tracklink { DetectionId, Reading }
import ./bubbles { Bubbles, Point }

pub type Film {
  // The costs that match how it was made.
  pub readonly costs: Bubbles,
  pub readonly frames: List<List<Point>>,
  // For each detection, the same bubble's last one before it, if there was one.
  predecessors: List<List<DetectionId?>>,
}

data Bubble { position: Point, velocity: Point, last_seen: DetectionId? = none }

// Of the links between one sighting of a bubble and its next, how many there were and how many were
// found. The wrong ones are any others that were reported.
pub data Marks { real: Int = 0, found: Int = 0, wrong: Int = 0 }

// Bubbles start in a square with this side. Each frame has a false detection for every five
// bubbles.
pub fn Film.new(bubble_count: Size, frame_count: Size, side: F64, seed: Int = 1) -> Film {
  density = F64(bubble_count) / (side * side)
  costs = Bubbles { start_density: density / 50.0, noise_density: density / 5.0 }
  var rng = random.new(seed), film = Film { costs, frames: [], predecessors: [] }
  var bubbles = List.filled_by(bubble_count, _ => new_bubble(edit rng, costs, side))
  for _ in 0..frame_count {
    film.shoot(edit rng, edit bubbles, side)
    for edit bubble in bubbles {
      bubble.velocity = jitter(edit rng, bubble.velocity, costs.acceleration_spread)
      bubble.position = bubble.position.plus(bubble.velocity, 1.0)
      if rng.chance(costs.end_chance) { bubble = new_bubble(edit rng, costs, side) }
    }
  }

  film
}

fn Film.shoot(edit self, edit rng: Rng, edit bubbles: [Bubble], side: F64) {
  var sources = List<Size?>.filled(bubbles.size / 5, none)
  for at in 0..bubbles.size {
    if not rng.chance(@costs.miss_chance) { sources.push(at) }
  }

  rng.shuffle(edit sources)
  var points = List<Point>(), predecessors = List<DetectionId?>()
  for index, source in sources {
    if source is some(at) {
      points.push(jitter(edit rng, bubbles[at].position, @costs.position_spread))
      predecessors.push(bubbles[at].last_seen)
      bubbles[at].last_seen = DetectionId { frame: @frames.size, index }
    } else {
      points.push(anywhere(edit rng, side))
      predecessors.push(none)
    }
  }

  @frames.push(points)
  @predecessors.push(predecessors)
}

fn new_bubble(edit rng: Rng, costs: Bubbles, side: F64) -> Bubble {
  position = anywhere(edit rng, side)
  Bubble { position, velocity: jitter(edit rng, Point { x: 0.0, y: 0.0 }, costs.speed_spread) }
}

fn anywhere(edit rng: Rng, side: F64) -> Point {
  Point { x: rng.float() * side, y: rng.float() * side }
}

fn jitter(edit rng: Rng, point: Point, spread: F64) -> Point {
  point.plus(Point { x: rng.normal(), y: rng.normal() }, spread)
}

pub fn Film.mark(self, reading: Reading) -> Marks {
  var marks = Marks { real: @predecessors.sum(frame => frame.count(each => each is not none)) }
  for _, ids in reading.tracks {
    for at in 1..ids.size {
      is_real = @predecessors[ids[at].frame][ids[at].index] == ids[at - 1]
      if is_real { marks.found += 1 } else { marks.wrong += 1 }
    }
  }

  marks
}

Marks is Shown {
  fn text(self) -> Text {
    "{@found} of {@real} real links found, and {@wrong} wrong ones"
  }
}
