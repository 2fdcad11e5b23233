// Costs for bubbles that drift about a picture, from a Kalman filter with a steady velocity. Each
// cost is minus the logarithm of a probability, or of a density per square pixel.

import math { tau }
import tracklink { Costs }

pub data Point { x: F64, y: F64 }

// How bubbles behave, in pixels and frames. Each spread is a standard deviation along one axis.
pub data Bubbles {
  position_spread: F64 = 0.5,
  speed_spread: F64 = 4.0,
  acceleration_spread: F64 = 0.3,
  miss_chance: F64 = 0.1,
  end_chance: F64 = 0.02,
  // How many new bubbles, and how many false detections, each frame has in a square pixel.
  start_density: F64,
  noise_density: F64,
}

// What's believed about one bubble. Both axes have the same variances.
pub data Estimate {
  position: Point,
  velocity: Point,
  position_variance: F64,
  covariance: F64,
  velocity_variance: F64,
}

// A detection can't continue a track if it's more than this many standard deviations off course.
const gate = 4.0

pub Bubbles is Costs {
  fn first_state(self, point: Point) -> Estimate {
    Estimate {
      position: point,
      velocity: Point { x: 0.0, y: 0.0 },
      position_variance: @position_spread.powi(2),
      covariance: 0.0,
      velocity_variance: @speed_spread.powi(2),
    }
  }

  fn next_state(self, last: Estimate, point: Point, missed: Size) -> Estimate {
    guess = @predict(last, missed + 1)
    error = point.plus(guess.position, -1.0)
    position_gain = guess.position_variance / @error_variance(guess)
    velocity_gain = guess.covariance / @error_variance(guess)
    Estimate {
      position: guess.position.plus(error, position_gain),
      velocity: guess.velocity.plus(error, velocity_gain),
      position_variance: guess.position_variance * (1.0 - position_gain),
      covariance: guess.covariance * (1.0 - position_gain),
      velocity_variance: guess.velocity_variance - guess.covariance * velocity_gain,
    }
  }

  fn continue_cost(self, last: Estimate, point: Point, missed: Size) -> F64? {
    guess = @predict(last, missed + 1)
    error = point.plus(guess.position, -1.0)
    variance = @error_variance(guess)
    deviations_squared = (error.x * error.x + error.y * error.y) / variance
    if deviations_squared > gate * gate { return none }
    deviations_squared / 2.0 + (tau * variance / (1.0 - @miss_chance)).ln()
  }

  fn start_cost(self, _point: Point) -> F64? { -@start_density.ln() }
  fn miss_cost(self, _last: Estimate, _missed: Size) -> F64 { -@miss_chance.ln() }
  fn end_cost(self, _last: Estimate) -> F64 { -@end_chance.ln() }
  fn noise_cost(self, _point: Point) -> F64 { -@noise_density.ln() }

  fn position(self, point: Point) -> F64 { point.x }

  fn reach(self, last: Estimate, missed: Size) -> (F64, F64) {
    guess = @predict(last, missed + 1)
    radius = gate * @error_variance(guess).sqrt()
    (guess.position.x - radius, guess.position.x + radius)
  }
}

fn Bubbles.predict(self, last: Estimate, frames: Int) -> Estimate {
  time = F64(frames)
  drift = @acceleration_spread * @acceleration_spread * time
  Estimate {
    position: last.position.plus(last.velocity, time),
    velocity: last.velocity,
    position_variance: last.position_variance
      + time * (2.0 * last.covariance + time * (last.velocity_variance + drift / 3.0)),
    covariance: last.covariance + time * (last.velocity_variance + drift / 2.0),
    velocity_variance: last.velocity_variance + drift,
  }
}

// The variance of a detection's distance from where it was expected.
fn Bubbles.error_variance(self, guess: Estimate) -> F64 {
  guess.position_variance + @position_spread * @position_spread
}

pub fn Point.plus(self, other: Point, times: F64) -> Point {
  Point { x: @x + other.x * times, y: @y + other.y * times }
}
