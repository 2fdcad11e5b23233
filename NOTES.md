# Notes

## Open questions about the spec
None.

## Rules that must always hold
1. Each of my detections belongs to exactly one track or to noise.
2. No track takes two detections from one frame.
3. A settled link is never withdrawn.
4. No track bridges more missed frames than I allow.
5. Of the readings that agree with what's settled and respect what I'd closed before the last frame,
   I get the cheapest, divisions included, or I'm told that I may not have.
6. A frame or a closing that's refused changes nothing.
7. Whatever numbers my costs return, I can get a frame taken by closing the earlier detections that
   the errors name, and leaving out the new one when an error names no earlier one.
8. Once I've closed a detection, nothing that I add later comes straight after it, in its track
   or as its daughter.
9. Closing never withdraws a settled link or loses a detection.
10. A track has at most one mother, and no daughters or exactly two. They begin in one frame, after
    her last detection and within the missed frames that I allow.
11. A settled division is never withdrawn, and a track whose beginning is settled never gains, loses
    or changes its mother.
12. Leaving out short tracks never leaves out or changes a track that's long enough.
13. The reading without short tracks has the same detections as the old one, each listed once, and
    no link that the old one lacks.
14. When short tracks are left out, a track that stays never gains, loses or changes its mother or
    its daughters.

Rules 3, 5 and 11 are about what a tracker or `link` gives me. Leaving out short tracks changes none
of that. It makes a separate reading, which may lack links and divisions that were settled.

## Other rules
- Noise has a cost of its own, beside SPEC.md's four. If it were free, positive costs would make
  everything noise.
- A track doesn't pay for ending when the frames run out, since it's the recording that ended. One
  that's missing from the last frames pays for those misses or for ending, whichever is less, unless
  its last detection is closed.
- The search is bounded by two settings, and the caller is told whenever one was reached. Raising
  both far enough always finishes it. Each of the smaller searches that may go with it, of a
  unison's voices or with a shorter delay, gets the same effort for its size.
- Rule 5 allows no tolerance. The caller is told by `:costs_rounded` whenever rounding might have
  mattered, however small the doubt.
- A bad number refuses the frame, and never ends a track or closes a detection by itself. If a frame
  has several, the error gives only one. While `noise_cost` or `position` has one, `bad_numbers`
  lists only those, and if a limit is reached, it may list a few more or fewer than the errors
  would.
- Settling a frame decides its detections and the divisions whose daughters begin there, and nothing
  else. Whether an unseen track was missed, had ended or has divided stays open for `max_missed`
  frames, even if that's longer than the delay.
- Tracks are numbered from 0, in the order of their first detections, and so are daughters. Leaving
  out short tracks keeps the numbers and their order, so there may then be gaps.
- A track may have just one detection, if that's cheaper than noise, if it's a mother or a daughter,
  or if the links or the division that it was started for were given up after its start was settled.
- Costs are compared as the floats that they are, so 0.1 and 0.2 together cost a little more than
  0.3.
- If a track is no cheaper than leaving its detections as noise, they're noise. A family is weighed
  as a whole. Other ties go either way, but the same input always gives the same answer.
- NaN from any member of Costs refuses the frame, and so does a cost outside -1e100 to 1e100, since
  sums of those could overflow. A start, a link or a division is ruled out by none, and not by
  infinity.
- When a track has more than `max_branches` links in a frame, half of the places, rounded up, go
  first to the history that was last chosen, if any was. The rest go to the histories that save
  most, and among equal ones to the earliest. But tracks take turns at detections that are tied,
  with a different one for each of those that are alike, and a history that takes another track's
  only gets a place that's left over.
- Rule 5 comes before keeping a unison whole. A frame that reaches no limit breaks one up if that's
  cheaper, and later frames may carry that on.
- Once histories have been dropped, a unison's voices are searched one at a time, and not together.
  Doubled parts that meet or pass close by aren't a unison, and are searched together. But a history
  that takes another voice's tied detection is then only tried if a delay of 1 would have left it.
- A track has another `max_branches` places for its divisions, which are given out in the same way,
  so divisions never crowd out its links. For each of those places, 100 pairs may be tried, starting
  with those of the history that was last chosen, and then of those that save most.
- A daughter who was in the last reading has places of her own. Those who weren't share one more set
  with all the others who descend from the same track, and the daughter who saves most goes first.
- Whatever limit is reached, a reading is no dearer than the one before it with the new frame as
  noise, apart from any rounding. Both are priced with the detections that have since been closed.
- `:histories_dropped` is reported for each frame until the one that they were dropped from is
  settled. If the search was cut short as well, it's `:search_cut_short`.
- `:costs_rounded` is only reported if neither limit is. `link` gives the first limit that any frame
  reached, even if an earlier frame was rounded.
