# Reviews

## 2027-01-09, at b382e49
I found two bugs. Neither breaks a proved rule, and no reading marked `:cheapest` was wrong.

### Bugs, worst first
**1. A heap far smaller than README.md allows comes back as noise.** Take README.md's first costs,
the default settings, and 20 voices in unison that rise by 3 in each of 8 frames:

```stet
frames = List.filled_by(8, frame => List.filled(20, 60.0 + 3.0 * F64(frame)))
(reading, certainty) = link(frames, Voices {}, Settings {})
```

- The right answer is 20 tracks of 8 and no noise, which costs 540. Each track repays its start
  within the delay, and one voice alone is tracked. README.md says to "set `max_branches` to at least
  twice the number of detections that can be in one place", and it and NOTES.md warn only of heaps
  of more than 100. Here `max_branches` is ten times the heap.
- It gives **one track, and 152 of the 160 detections as noise**, which costs 635. It doesn't
  recover: over 100 frames, there's still one track, and 1,900 are noise. The certainty is
  `:histories_dropped`, but so it is for a heap that comes back whole, such as 100 that stand still.

| Heap | Rise in each frame | Other changes | Tracks | Noise |
|-|-|-|-|-|
| 8 | 3 | | 5 | 28 of 64 |
| 100 | 3 | | 1 | 792 of 800 |
| 20 | 3 | `max_branches` is 2,000 | 8 | 103 of 160 |
| 20 | 3 | `max_branches` is 8,000 | 20 | none, which is right |
| 15 | 2 | | 15 | 1 of 120 |
| 50 | 2 | | 11 | 327 of 400 |
| 20 | 0 | A start costs 14 | 1 | 152 of 160 |

Heaps that divide break too. With README.md's costs for dividing, `max_missed: 1`, and 20 cells at 60
for four frames and then 20 at 56 and 20 at 64 for four, it gives 66 tracks and 20 noise detections,
where 60 tracks would take them all.

**2. One NaN holds up a large frame for minutes.** Use demo/'s `Bubbles` costs and the default
settings. Add the first five frames of `Film(30_000, 7, 5200.0)`, put `Point { x: 2600.0, y: NaN }`
at the end of the sixth, and add that by the loop of README.md's `add_anyway`.

- It should take seconds, since the same frame without that point takes 1 s. README.md offers both
  the costs and the loop for copying, and speaks of frames of 100,000. It warns that good detections
  will be closed, and says how to avoid that, but not that it's slow.
- It took **216 s**, for 1,231 tries. With `Film(10_000, 7, 3000.0)` and x at 1500, it took 41 s for
  791 tries, against 0.3 s. With `Film(1000, 7, 1000.0)` and x at 500, it took 0.7 s against 16 ms.

### For the owner to decide
- **A long track can lose its family when short ones are left out.** This is NOTES.md's open
  question. With the costs for dividing, take `[60]` six times, `[56, 64]` three times and `[56]` five
  times. With a least length of 4, the mother of six and her daughter of eight both stay, but nothing
  relates them any more, so the mother seems to have died. That happens to every division near a
  film's end. Is it within "never left out or changed"? In `tentative()`, with a least length of 2,
  that division is left out after eight frames, and is there after nine.
- **A delay as long as the film takes minutes, even with nothing in doubt.** It's the natural way to
  ask for the cheapest reading of a whole film, and README.md only says that the work "grows
  steeply". One point that stands still, with README.md's first costs and `max_missed: 0`, takes 2 s
  for 200 frames, 11 s for 300 and 72 s for 400. With `max_missed: 1`, 60 frames take 18 s.
- **Evenly spaced crowds are far slower than README.md's 0.5 s for 1,000.** With its first costs,
  `max_missed: 1`, and `reach` given, 1,000 points that stand still 1 apart take up to 10 s a frame. A
  still grid of 100 by 100 points, 3 apart, took 73 s for its fifth frame. Four such runs shared four
  cores.

### What else I tried, and found nothing wrong with
- About 18,000 drawn films, against two exact solvers of my own, with up to 280 detections open, or
  70 with divisions. They had many ties, closings, empty frames, negative costs, costs scaled from
  5e-324 to 1e90, delays up to 6, and limits from 0 up. All 74,000 frames marked `:cheapest` were,
  no settled label changed, no reading was dearer than the one before with the new frame as noise,
  and nothing panicked. With no limit on effort, about one film in 45 didn't finish in 10 s.
- Rows and grids of up to 10,000 points that stand still, drift or move by half their spacing. Every
  setting at 2^56. Places of -0, 1e308 and infinity.
- Leaving out short tracks, from joined, tentative and empty readings, with lengths up to 2^56. A
  million detections took 20 to 125 ms.
- The cells demo, which finds the divisions that README.md says.

### What's called proved
"Closing changes no reading" was only proved of the labels and of `settled`. In a scratch copy where
closing throws away every tentative division, `stet prove tracklink.stet` still passes. The program
keeps them, and tests/model.tests checks that. The other sentences match their claims.

## 2027-01-09, at 94938cd
A second look at the same code. I found no new kind of bug, but a much smaller case of bug 1 above,
and three things for the owner. Both bugs above are still open. Settings are the defaults unless
they're given.

### Bugs
**1. Two voices in unison are enough to lose one, if the delay is long.** Take README.md's first
costs with a start cost of 50, a `delay` of 15, and `[60, 60]` for 60 frames.

- The right answer is two tracks of 60, which costs 100. Each repays its start within the delay, as
  README.md asks, and `max_branches` is 100 times the heap, where README.md says that twice is enough.
- It gives **one track, and the other 60 detections as noise**, which costs 290, with
  `:histories_dropped`. A start of 70 with a delay of 20 does the same. `[60, 61]` comes back whole,
  and so does the unison with a start of 30 and a delay of 10.

### For the owner to decide
- **A very large cost for "never" wrecks even a lone point.** `end_cost` and `noise_cost` can't be
  none, and the error for infinity gives 1e100 as the limit, so a user may well try that. Take
  README.md's first costs and `[60]` for 100 frames, which should be one track that costs 6. With an
  end cost of 1e100, or of 3.4e38, it gives 2 tracks and 64 noise detections, which cost 334. With a
  noise cost of 1e100, it gives 97 tracks. An end cost of 1e34 is still right. The certainty is
  `:costs_rounded`, and the error is within README.md's 1e-28 of the largest cost. But its advice
  only warns that "a close choice may go the wrong way". Should it say that any choice may?
- **A dozen neighbors that divide together lose most of their divisions.** Take README.md's costs
  for dividing, and cells at 60, 64 and so on to 104 for four frames. Then replace each by two, 4 to
  either side, for six frames. All 12 divisions cost 108. It finds 4, which costs 132, with
  `:search_cut_short`. Ten times the effort finds 9, and a hundred times finds all in 26 s. Yet a
  `delay` of 1 finds all at once, as `:cheapest`, which README.md wouldn't lead anyone to try. It
  happens without shared places too: 3.5 apart, and 3 to either side, it finds 9 of 12.
- **Nothing warns of the memory that divisions take.** With the same costs, and a `reach` of 5.5 to
  either side, a row of 10,000 cells that stand still 3 apart took 7.3 GB within six frames, and 30 s
  for one of them. A row of 1,000 took 820 MB, against 135 MB with costs that don't divide. The
  tracks were right.

### What else I tried, and found nothing wrong with
- One setting at a time on both demos' films: `delay` up to 15, `max_missed` up to 100,
  `max_branches` from 1 and `search_effort` from 0. Raising one never made the marks much worse. But
  200 crowded cells didn't finish 40 frames in a minute with a delay of 10.
- About 5,000 drawn films of a few cells, against the same with no limits. The defaults were at most
  6.5 dearer. Twelve didn't finish in 8 s with no limits, but the four smallest did within 16 s.
- About 800 rows built from a known answer. The worst were divisions that were lost as above.
- Streams of up to 400,000 frames, and a melody with a `max_missed` of 100,000. Closing, and reading
  `settled` and `tentative()` after each of 200,000 frames, didn't slow down as it went.
- In a program that imports the package: text as detections, states that own lists, costs that hold
  a map, comparing readings, and copying a tracker halfway through a film.
- 2,300 films with costs that answer at random on every call, with divisions, NaNs, low limits and
  `add_anyway`. Every frame was taken, and nothing panicked.
- README.md's cure for bad detections, a `noise_cost` of NaN. With 100,000 bubbles, 10,000 bad ones
  take 4 s and 50,000 take 22 s, against 0.3 s with none.
