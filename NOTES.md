# Notes

## Open questions about the spec
- **What does noise cost?** SPEC.md names four costs, and none for noise. If noise were always free,
  positive costs would make everything noise, so the user gives a fifth cost for it.
- **Does a track pay for ending when the frames run out?** Decided: no, since it's the recording
  that ended. A track that's missing from the last frames pays for those misses or for ending,
  whichever is less.
- **What if the cheapest set takes too long to find?** SPEC.md gives no limit, but the problem is
  NP-hard. Decided: two settings bound the work, and the caller is told whenever one was reached.
  Raise both to always finish the search.
- **What if the costs are too far apart to add up exactly?** Any from -1e100 to 1e100 are accepted,
  and no fixed number of digits holds all of their sums. Decided: rule 5 allows no tolerance, so the
  caller is told by `:costs_rounded` whenever rounding might have mattered, however little.
  Tiny costs do that as well as huge ones: a point that moves 0.1 a frame gets it if a link costs
  its squared error, which is then about 1e-33. The alternative is to ignore doubts below some
  fraction of the largest cost.

## Rules that must always hold
1. Each of my detections belongs to exactly one track or to noise.
2. No track takes two detections from one frame.
3. A settled link is never withdrawn.
4. No track bridges more missed frames than I allow.
5. Of the readings that agree with what's settled and respect what I'd closed before the last frame,
   I get the cheapest, or I'm told that I may not have.
6. A frame or a closing that's refused changes nothing.
7. Whatever numbers my costs return, I can get a frame taken by closing the earlier detections that
   the errors name, and leaving out the new one when an error names no earlier one.
8. Once I've closed a detection, nothing that I add later comes straight after it in a track.
9. Closing never withdraws a settled link or loses a detection.

## Other rules
- Settling a frame decides its detections, and nothing else. Whether an unseen track was missed or
  had ended stays open for `max_missed` frames, even if that's longer than the delay.
- Tracks are numbered from 0, in the order of their first detections.
- A track may have just one detection, if that's cheaper than noise, or if the links that it was
  started for were given up after its start was settled.
- Costs are compared as the floats that they are, so 0.1 and 0.2 together cost a little more than
  0.3.
- If a track is no cheaper than leaving its detections as noise, they're noise. Other ties go either
  way, but the same input always gives the same answer.
- NaN from any member of Costs refuses the frame, and so does a cost outside -1e100 to 1e100, since
  sums of those could overflow. A start or a link is ruled out by none, and not by infinity.
- When a track has more than `max_branches` links in a frame, half of the places, rounded up, go
  first to the history that was last chosen, if any was. The rest go to the histories that save
  most, and among equal ones to the earliest. So a heap of more tied detections than half of
  `max_branches` may be broken into short tracks.
- Whatever limit is reached, a reading is no dearer than the one before it with the new frame as
  noise, apart from any rounding. Both are priced with the detections that have since been closed.
- `:histories_dropped` is reported for each frame until the one that they were dropped from is
  settled. If the search was cut short as well, it's `:search_cut_short`.
- `:costs_rounded` is only reported if neither limit is. `link` gives the first limit that any frame
  reached, even if an earlier frame was rounded.
