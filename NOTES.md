# Notes

## Open questions about the spec
None.

## Rules that must always hold
1. Each of my detections belongs to exactly one track or to noise, whatever I close.
2. No track takes two detections from one frame.
3. No track bridges more missed frames than I allow.
4. A track has at most one mother, and no daughters or exactly two. They begin in one frame, after
   her last detection and within the missed frames that I allow.
5. Whatever I add or close, a settled link or division is never withdrawn, and a track whose
   beginning is settled never gains, loses or changes its mother.
6. Of the readings that agree with what's settled and respect what I'd closed before the last frame,
   I get the cheapest, divisions included, or I'm told that I may not have.
7. A frame or a closing that's refused changes nothing.
8. Whatever numbers my costs return, I can get a frame taken by closing the earlier detections that
   the errors name, and leaving out the new one when an error names no earlier one.
9. Once I've closed a detection, nothing that I add later comes straight after it, in its track
   or as its daughter.
10. When short tracks are left out, each track that's long enough stays, and a track that stays
    keeps just the detections, the mother and the daughters that it had.
11. The reading without short tracks has the same detections as the old one, each listed once, and
    no link that the old one lacks.

Rules 5 and 6 are about what a tracker or `link` gives me. The reading without short tracks is a
separate one, which may lack links and divisions that were settled.

## Other rules
Costs and ties:
- A track doesn't pay for ending when the frames run out, since it's the recording that ended. One
  that's missing from the last frames pays for those misses or for ending, whichever is less, unless
  its last detection is closed.
- Costs are compared as the floats that they are, so 0.1 and 0.2 together cost a little more than
  0.3.
- If a track is no cheaper than leaving its detections as noise, they're noise. Other ties go either
  way, but the same input always gives the same answer.

Readings:
- Settling a frame decides its detections and the divisions whose daughters begin there, and nothing
  else. Whether an unseen track was missed, had ended or has divided stays open for `max_missed`
  frames, even if that's longer than the delay.
- Tracks are numbered from 0, in the order of their first detections, and so are daughters.
- A track may have just one detection, if that's cheaper than noise, if it's a mother or a daughter,
  or if the links or the division that it was started for were given up after its start was settled.

Bad numbers:
- While `noise_cost` or `position` has a bad number, `bad_numbers` lists only those. If a limit is
  reached, it may list a few more or fewer than the errors would.

At a limit:
- Raising `max_branches` and `search_effort` far enough always finishes the search. Each of the
  smaller searches that may go with it, of a unison's voices or with a shorter delay, gets the same
  effort for its size.
- When a track has more than `max_branches` links in a frame, half of the places, rounded up, go
  first to the history that was last chosen, if any was. The rest go to the histories that save
  most, and among equal ones to the earliest. But tracks take turns at detections that are tied,
  with a different one for each of those that are alike, and a history that takes another track's
  only gets a place that's left over.
- A track's places for divisions are given out in the same way, and never crowd out its links. Pairs
  of daughters are tried first for the history that was last chosen, and then for those that save
  most.
- Among the possible daughters who share their places, the one who saves most goes first.
- Rule 6 comes before keeping a unison whole, and once a frame has broken one up, later frames may
  carry that on.
- Once histories have been dropped, a unison's voices are searched one at a time, and not together.
  Doubled parts that meet or pass close by aren't a unison, and are searched together. But a history
  that takes another voice's tied detection is then only tried if a delay of 1 would have left it.

The certainty:
- `:histories_dropped` is reported for each frame until the one that they were dropped from is
  settled. If the search was cut short as well, it's `:search_cut_short`.
- `:costs_rounded` is only reported if neither limit is. `link` gives the first limit that any frame
  reached, even if an earlier frame was rounded.
