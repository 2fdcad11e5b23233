// How far the frames have got, and what decides whether a history may go on beyond them.

import ./reading { Closings, DetectionId, can_link }

pub data Horizon { frame_count: Size = 0, max_missed: Size, closed: Closings = Map() }

pub fn Horizon.newest_frame(self) -> Size { @frame_count - 1 }

// Whether a history that stops at this detection may take one from the next frame.
pub fn Horizon.can_continue(self, last: DetectionId) -> Bool {
  can_link(last.frame, @frame_count, @max_missed) and not @closed.has(last)
}

// Stops the next frame, and all those after it, from continuing this detection.
pub fn Horizon.close(edit self, id: DetectionId) {
  if not @closed.has(id) { @closed[id] = @frame_count }
}
