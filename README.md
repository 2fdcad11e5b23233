# tracklink

Links unlabeled detections across successive frames into tracks, keeping rival readings alive for a
few frames before committing to one. SPEC.md describes it.
