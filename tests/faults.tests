// Draws costs that give a bad number in answer to some of the questions that they may be asked.

import random
import tracklink { Costs, DetectionId, NumberSource, Settings, Tracker, link }
import ../sample_ids { id }
import ./going_on { add_anyway, add_error_by_error }
import ./voices { nan }

// A detection is just a name for itself. `earlier` is the last detection from an earlier frame in
// the history that's asked about.
data Question {
  source: NumberSource,
  detection: DetectionId,
  earlier: DetectionId? = none,
  sister: DetectionId? = none,
}

// The last two detections of a history.
data Trail { last: DetectionId, before: DetectionId? }

data Faulty { faults: Set<Question>, divides: Bool }

fn Faulty.answer(self, question: Question, usual: F64) -> F64 {
  if @faults.has(question) { nan } else { usual }
}

Faulty is Costs {
  fn first_state(self, detection: DetectionId) -> Trail { Trail { last: detection, before: none } }

  fn next_state(self, trail: Trail, detection: DetectionId, _missed: Size) -> Trail {
    Trail { last: detection, before: trail.last }
  }

  fn start_cost(self, detection: DetectionId) -> F64? {
    @answer(Question { source: :start_cost, detection }, 2.0)
  }

  fn continue_cost(self, trail: Trail, detection: DetectionId, _missed: Size) -> F64? {
    @answer(Question { source: :continue_cost, detection, earlier: trail.last }, 1.0)
  }

  fn miss_cost(self, trail: Trail, _missed: Size) -> F64 {
    @answer(Question { source: :miss_cost, detection: trail.last, earlier: trail.last }, 0.5)
  }

  fn end_cost(self, trail: Trail) -> F64 {
    @answer(Question { source: :end_cost, detection: trail.last, earlier: trail.before }, 1.0)
  }

  fn noise_cost(self, detection: DetectionId) -> F64 {
    @answer(Question { source: :noise_cost, detection }, 3.0)
  }

  fn position(self, detection: DetectionId) -> F64 {
    @answer(Question { source: :position, detection }, 0.0)
  }

  fn reach(self, trail: Trail, _missed: Size) -> (F64, F64) {
    end = @answer(Question { source: :reach, detection: trail.last, earlier: trail.last }, 0.0)
    if trail.last.index % 2 == 0 { (end, 0.0) } else { (0.0, end) }
  }

  fn could_be_daughter(self, _mother: Trail, _detection: DetectionId, _missed: Size) -> Bool {
    @divides
  }

  fn division_cost(
    self,
    mother: Trail,
    first: DetectionId,
    second: DetectionId,
    _missed: Size,
  ) -> F64? {
    @answer(
      Question { source: :division_cost, detection: first, earlier: mother.last, sister: second },
      2.0,
    )
  }

  fn daughter_state(self, mother: Trail, detection: DetectionId, _missed: Size) -> Trail {
    Trail { last: detection, before: mother.last }
  }
}

fn random_frames(edit rng: random.Rng, count: Size) -> List<List<DetectionId>> {
  List.filled_by(count, frame => List.filled_by(rng.between(0, 3), index => id(frame, index)))
}

// All that could be asked about these frames, if another came after them.
fn questions_about(frames: [List<DetectionId>], divides: Bool) -> List<Question> {
  ids = frames.flat_map(frame => frame)
  var questions = List<Question>()
  for detection in ids {
    for source in NumberSource.all {
      if source is :start_cost | :end_cost | :noise_cost | :position {
        questions.push(Question { source, detection })
      }

      if source is :miss_cost | :reach {
        questions.push(Question { source, detection, earlier: detection })
      }

      if source is :continue_cost | :end_cost {
        for earlier in ids.filter(other => other.frame < detection.frame) {
          questions.push(Question { source, detection, earlier })
        }
      }

      if source is :division_cost and divides {
        for earlier in ids.filter(other => other.frame < detection.frame) {
          for sister in frames[detection.frame][detection.index + 1..] {
            questions.push(Question { source, detection, earlier, sister })
          }
        }
      }
    }
  }

  questions
}

test "whichever number is bad, the error names the detections that it was asked about" (seed: Int) {
  var rng = random.new(seed)
  var frames = random_frames(edit rng, 4)
  divides = each(false, true)
  fault = rng.choice(questions_about(frames, divides)) else return
  frames.push([])

  // With these settings, every question is asked.
  settings = Settings { delay: 4, max_missed: 4 }
  expect link(frames, Faulty { faults: Set.of([fault]), divides }, settings) fails bad
    and bad.source == fault.source
    and bad.detection == fault.detection
    and bad.earlier == fault.earlier
    and bad.sister == fault.sister
    and frames.flat_map(frame => frame).all(other => {
      "{bad}".contains("detection {other.index} of frame {other.frame}")
        == (other == fault.detection or other == fault.earlier or other == fault.sister)
    })
}

test "however many numbers are bad, acting on the errors gets each frame taken" (seed: Int) {
  var rng = random.new(seed)
  frames = random_frames(edit rng, 7)
  chance = rng.float().powi(3)
  divides = each(false, true)
  faults = Set.of(questions_about(frames, divides).filter(_ => rng.chance(chance)))
  costs = Faulty { faults, divides }
  settings = Settings {
    delay: rng.between(0, 3),
    max_missed: rng.between(0, 4),
    max_branches: rng.between(0, 30),
  }

  var tracker = Tracker<Faulty>.new(costs, settings)
  for number, offered in frames {
    var frame = copy offered
    _ = add_error_by_error(edit tracker, edit frame)
    expect tracker.reading().labels[number].size == frame.size

    // Only a detection that's bad by itself is left out.
    expect frame == offered.filter(detection => {
      not costs.faults.any(fault => fault.detection == detection and fault.earlier is none)
    })
  }
}

test "however many numbers are bad, README.md's loop is refused at most twice a frame" (seed: Int) {
  var rng = random.new(seed)
  frames = random_frames(edit rng, 6)
  chance = rng.float().powi(3)
  divides = each(false, true)
  faults = Set.of(questions_about(frames, divides).filter(_ => rng.chance(chance)))

  // No limit is reached, so closing one detection doesn't make room for questions about another.
  settings = Settings {
    delay: rng.between(0, 2),
    max_missed: rng.between(0, 3),
    max_branches: 9999,
  }

  var tracker = Tracker<Faulty>.new(Faulty { faults, divides }, settings)
  var one_at_a_time = copy tracker
  for offered in frames {
    var frame = copy offered, same_frame = copy offered
    refusals = add_anyway(edit tracker, edit frame)
    expect refusals <= 2

    // It closes and leaves out just what acting on each error in turn does.
    _ = add_error_by_error(edit one_at_a_time, edit same_frame)
    expect frame == same_frame and tracker.reading() == one_at_a_time.reading()
  }
}
