import tracklink { BadCost, CostKind, Costs, DetectionId, Tracker, link }

// Each detection can spoil one kind of cost.
data Spoiler { kind: CostKind? = none, cost: F64 = 0.0 }

fn Spoiler.cost_of(self, kind: CostKind, usual: F64) -> F64 {
  if @kind == kind { @cost } else { usual }
}

data Spoilable {}

Spoilable is Costs {
  fn first_state(self, detection: Spoiler) -> Spoiler { detection }
  fn next_state(self, _last: Spoiler, detection: Spoiler, _missed: Size) -> Spoiler { detection }
  fn start_cost(self, detection: Spoiler) -> F64? { detection.cost_of(:starting, 2.0) }

  fn continue_cost(self, _last: Spoiler, detection: Spoiler, _missed: Size) -> F64? {
    detection.cost_of(:continuing, 1.0)
  }

  fn miss_cost(self, last: Spoiler, _missed: Size) -> F64 { last.cost_of(:missing, 1.0) }
  fn end_cost(self, last: Spoiler) -> F64 { last.cost_of(:ending, 1.0) }
  fn noise_cost(self, detection: Spoiler) -> F64 { detection.cost_of(:noise, 3.0) }
}

const good = Spoiler {}

test "a cost that isn't a number in range is refused, and named" {
  kind = each(CostKind.all)
  cost = each(0.0 / 0.0, F64.infinity(), -F64.infinity(), 1.1e100, -1.1e100)
  expect link([[good], [good, Spoiler { kind, cost }], [good]], Spoilable {}) fails bad
    and bad.kind == kind
    and bad.detection == DetectionId { frame: 1, index: 1 }
}

test "the largest costs are accepted" {
  large = Spoiler { kind: each(CostKind.all), cost: each(1e100, -1e100) }
  expect link([[large, good], [good, large], [large], [], [large]], Spoilable {}) succeeds
}

test "after a frame is refused, tracking goes on as if it had never come" {
  bad = Spoiler { kind: each(:starting, :continuing, :ending, :noise), cost: 0.0 / 0.0 }
  frames: List<List<Spoiler>> = [[good], [good, good], [], [good], [good, good], [good]]
  var tracker = Tracker<Spoilable>.new(Spoilable {})
  for at, frame in frames {
    if at > 0 { expect tracker.add_frame([good, bad]) fails BadCost { .. } }
    _ = tracker.add_frame(frame)
  }

  expect tracker.reading().labels == link(frames, Spoilable {}).0.labels
}

expect "{BadCost { kind: :noise, detection: DetectionId { frame: 4, index: 2 }, cost: F64.infinity() }}"
  == "the noise cost for detection 2 of frame 4 is Infinity, but has to be from -1e100 to 1e100"
