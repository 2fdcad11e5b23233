// A short way for tests to name a detection.

import ./reading { DetectionId }

pub fn id(frame: Size, index: Size) -> DetectionId { DetectionId { frame, index } }
