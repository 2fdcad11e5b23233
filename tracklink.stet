// Links unlabeled detections across successive frames into tracks.

pub module
