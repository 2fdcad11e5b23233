// The costs that a user supplies, and the check that each one passes on its way in.

import ./reading { DetectionId }

// Says how unlikely each event is. Only differences between costs matter, so they may be negative.
// The usual choice is minus the logarithm of a probability.
//
// A State is what a track remembers of its detections, such as a position and a velocity. Each
// rival history has its own. `missed` is the number of frames that have gone by since the track's
// last detection, not counting the frame in question, so it's 0 if it was seen in the one before.
pub trait Costs: Owned {
  type Detection
  type State: Owned

  // The state of a track whose only detection is this one.
  first_state(self, detection: Self.Detection) -> Self.State

  // The state of a track after it takes this detection.
  next_state(self, state: Self.State, detection: Self.Detection, missed: Size) -> Self.State

  // The cost of starting a track with this detection, or none if no track can start there.
  start_cost(self, detection: Self.Detection) -> F64?

  // The cost of continuing a track with this detection, or none if that's out of the question. Rule
  // out all that you can, since each link that's allowed grows another history.
  continue_cost(self, state: Self.State, detection: Self.Detection, missed: Size) -> F64?

  // The cost of a track's going unseen for one more frame.
  miss_cost(self, state: Self.State, missed: Size) -> F64

  // The cost of a track's ending after its last detection.
  end_cost(self, state: Self.State) -> F64

  // The cost of leaving this detection out of every track.
  noise_cost(self, detection: Self.Detection) -> F64

  // These two are optional, and make large frames much quicker. `position` places a detection along
  // any one axis, and `reach` gives the lowest and the highest position at which a track could be
  // seen next. No link or daughter outside that range is tried.
  position(self, detection: Self.Detection) -> F64 { 0.0 }
  reach(self, state: Self.State, missed: Size) -> (F64, F64) { (-F64.infinity(), F64.infinity()) }

  // The rest are optional too. Give the first two of them to let a track end by dividing into two
  // new ones. The state and `missed` are the mother's.

  // Whether this detection could be the first of one of her daughters. Only pairs of those are
  // tried, so rule out all that you can.
  could_be_daughter(self, mother: Self.State, detection: Self.Detection, missed: Size) -> Bool {
    false
  }

  // The cost of dividing into these two, which are in the frame's order, or none if that's out of
  // the question. It takes the place of her end cost and of both their start costs.
  division_cost(
    self,
    mother: Self.State,
    first: Self.Detection,
    second: Self.Detection,
    missed: Size,
  ) -> F64? {
    none
  }

  // The state of a daughter whose only detection is this one.
  daughter_state(self, mother: Self.State, detection: Self.Detection, missed: Size) -> Self.State {
    @first_state(detection)
  }
}

// This is low enough that no sum of costs can overflow.
const max_cost = 1e100

// The members of Costs that return numbers.
pub type NumberSource =
  | start_cost
  | continue_cost
  | miss_cost
  | end_cost
  | noise_cost
  | position
  | reach
  | division_cost

// A member of Costs returned NaN, or a cost outside -1e100 to 1e100.
pub data BadNumber {
  source: NumberSource,
  // If the member was only given a state, this is that history's last detection.
  detection: DetectionId,
  number: F64,
  // If it was asked about a history with detections from before the new frame, this is the last of
  // those. For `miss_cost` and `reach`, it's the same as `detection`.
  earlier: DetectionId? = none,
  // For `division_cost`, `detection` is the first of the pair, and this is the second.
  sister: DetectionId? = none,
}

BadNumber is Shown {
  fn text(self) -> Text {
    sister = if @sister is some(id) { " and {id.description()}" } else { "" }
    after = if @earlier is some(id) and id != @detection {
      ", after {id.description()}"
    } else {
      ""
    }

    limit = if @number.is_nan() { "" } else { ", but a cost has to be from -1e100 to 1e100" }
    "{@source.name} returned {@number} for {@detection.description()}{sister}{after}{limit}"
  }
}

pub fn checked(
  number: F64,
  source: NumberSource,
  detection: DetectionId,
  earlier: DetectionId? = none,
  sister: DetectionId? = none,
) -> F64 fails BadNumber {
  limit = if source is :position | :reach { F64.infinity() } else { max_cost }
  if not -limit <= number <= limit {
    fail BadNumber { source, detection, number, earlier, sister }
  }

  number
}
