# Notes

## Open questions about the spec
- **What does noise cost?** SPEC.md names four costs, and none for noise. If noise were always free,
  positive costs would make everything noise, so the user gives a fifth cost for it.
- **Does a track pay for ending when the frames run out?** Decided: no, since it's the recording
  that ended. A track that's missing from the last frames pays for those misses or for ending,
  whichever is less.

## Rules that must always hold
1. Each of my detections belongs to exactly one track or to noise.
2. No track takes two detections from one frame.
3. A settled link is never withdrawn.
4. No track bridges more missed frames than I allow.
5. Of the readings that agree with what's settled, I get the cheapest, or I'm told that I may not have.
6. A frame that's refused changes nothing.
