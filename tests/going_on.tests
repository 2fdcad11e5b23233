// What a caller does about a refused frame, for tests.

import tracklink { Certainty, Costs, Tracker }

// Acts on each error and offers the frame again, until it's taken. No detection should need acting
// on twice.
pub fn add_error_by_error<C: Costs>(
  edit tracker: Tracker<C>,
  edit frame: List<C.Detection>,
) -> Certainty {
  detection_count = tracker.reading().labels.sum(labels => labels.size) + frame.size
  for _ in 0..=detection_count {
    return tracker.add_frame(frame) catch bad {
      match bad.earlier {
        some(earlier) => tracker.close(earlier)
        none => _ = frame.remove(bad.detection.index)
      }

      continue
    }
  }

  panic("the frame is still refused")
}

// README.md's loop of this name, for costs that always give the same answer. It returns how many
// times the frame was refused.
pub fn add_anyway<C: Costs>(edit tracker: Tracker<C>, edit frame: List<C.Detection>) -> Int {
  var refusals = 0
  loop {
    _ = tracker.add_frame(frame) catch _ {
      all = tracker.bad_numbers(frame)
      expect not all.is_empty()
      for bad in all {
        match bad.earlier {
          some(earlier) => tracker.close(earlier)
          none => _ = frame.remove(bad.detection.index)
        }
      }

      refusals += 1
      continue
    }

    return refusals
  }
}
