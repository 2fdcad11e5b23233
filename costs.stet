// The costs that a user supplies, and the check that each one passes on its way in.

import ./reading { DetectionId }

// Says how unlikely each event is. Only differences between costs matter, so they may be negative.
// The usual choice is minus the logarithm of a probability.
//
// A State is what a track remembers of its detections, such as a position and a velocity. Each
// rival history has its own. `missed` is the number of frames that have gone by since the track's
// last detection, not counting the frame in question, so it's 0 if it was seen in the one before.
pub trait Costs: Owned {
  type Detection
  type State: Owned

  // The state of a track whose only detection is this one.
  first_state(self, detection: Self.Detection) -> Self.State

  // The state of a track after it takes this detection.
  next_state(self, state: Self.State, detection: Self.Detection, missed: Size) -> Self.State

  // The cost of starting a track with this detection, or none if no track can start there.
  start_cost(self, detection: Self.Detection) -> F64?

  // The cost of continuing a track with this detection, or none if that's out of the question. Rule
  // out all that you can, since each link that's allowed grows another history.
  continue_cost(self, state: Self.State, detection: Self.Detection, missed: Size) -> F64?

  // The cost of a track's going unseen for one more frame.
  miss_cost(self, state: Self.State, missed: Size) -> F64

  // The cost of a track's ending after its last detection.
  end_cost(self, state: Self.State) -> F64

  // The cost of leaving this detection out of every track.
  noise_cost(self, detection: Self.Detection) -> F64
}

// This is low enough that no sum of costs can overflow.
pub const max_cost = 1e100

pub type CostKind = starting | continuing | missing | ending | noise

// A cost wasn't a number from -max_cost to max_cost. For missing and ending, the detection is the
// track's last one.
pub data BadCost { kind: CostKind, detection: DetectionId, cost: F64 }

BadCost is Shown {
  fn text(self) -> Text {
    place = "detection {@detection.index} of frame {@detection.frame}"
    "the {@kind.name} cost for {place} is {@cost}, but has to be from -1e100 to 1e100"
  }
}

pub fn checked(cost: F64, kind: CostKind, detection: DetectionId) -> F64 fails BadCost {
  if not -max_cost <= cost <= max_cost { fail BadCost { kind, detection, cost } }
  cost
}
