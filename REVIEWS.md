# Reviews

## 2027-01-09, at b382e49
I found two bugs. Neither breaks a proved rule, and no reading marked `:cheapest` was wrong.

### Bugs, worst first
**1. A heap far smaller than README.md allows comes back as noise.** Take README.md's first costs,
the default settings, and 20 voices in unison that rise by 3 in each of 8 frames:

```stet
frames = List.filled_by(8, frame => List.filled(20, 60.0 + 3.0 * F64(frame)))
(reading, certainty) = link(frames, Voices {}, Settings {})
```

- The right answer is 20 tracks of 8 and no noise, which costs 540. Each track repays its start
  within the delay, and one voice alone is tracked. README.md says to "set `max_branches` to at least
  twice the number of detections that can be in one place", and it and NOTES.md warn only of heaps
  of more than 100. Here `max_branches` is ten times the heap.
- It gives **one track, and 152 of the 160 detections as noise**, which costs 635. It doesn't
  recover: over 100 frames, there's still one track, and 1,900 are noise. The certainty is
  `:histories_dropped`, but so it is for a heap that comes back whole, such as 100 that stand still.

| Heap | Rise in each frame | Other changes | Tracks | Noise |
|-|-|-|-|-|
| 8 | 3 | | 5 | 28 of 64 |
| 100 | 3 | | 1 | 792 of 800 |
| 20 | 3 | `max_branches` is 2,000 | 8 | 103 of 160 |
| 20 | 3 | `max_branches` is 8,000 | 20 | none, which is right |
| 15 | 2 | | 15 | 1 of 120 |
| 50 | 2 | | 11 | 327 of 400 |
| 20 | 0 | A start costs 14 | 1 | 152 of 160 |

Heaps that divide break too. With README.md's costs for dividing, `max_missed: 1`, and 20 cells at 60
for four frames and then 20 at 56 and 20 at 64 for four, it gives 66 tracks and 20 noise detections,
where 60 tracks would take them all.

**2. One NaN holds up a large frame for minutes.** Use demo/'s `Bubbles` costs and the default
settings. Add the first five frames of `Film(30_000, 7, 5200.0)`, put `Point { x: 2600.0, y: NaN }`
at the end of the sixth, and add that by the loop of README.md's `add_anyway`.

- It should take seconds, since the same frame without that point takes 1 s. README.md offers both
  the costs and the loop for copying, and speaks of frames of 100,000. It warns that good detections
  will be closed, and says how to avoid that, but not that it's slow.
- It took **216 s**, for 1,231 tries. With `Film(10_000, 7, 3000.0)` and x at 1500, it took 41 s for
  791 tries, against 0.3 s. With `Film(1000, 7, 1000.0)` and x at 500, it took 0.7 s against 16 ms.

### For the owner to decide
- **A long track can lose its family when short ones are left out.** This is NOTES.md's open
  question. With the costs for dividing, take `[60]` six times, `[56, 64]` three times and `[56]` five
  times. With a least length of 4, the mother of six and her daughter of eight both stay, but nothing
  relates them any more, so the mother seems to have died. That happens to every division near a
  film's end. Is it within "never left out or changed"? In `tentative()`, with a least length of 2,
  that division is left out after eight frames, and is there after nine.
- **A delay as long as the film takes minutes, even with nothing in doubt.** It's the natural way to
  ask for the cheapest reading of a whole film, and README.md only says that the work "grows
  steeply". One point that stands still, with README.md's first costs and `max_missed: 0`, takes 2 s
  for 200 frames, 11 s for 300 and 72 s for 400. With `max_missed: 1`, 60 frames take 18 s.
- **Evenly spaced crowds are far slower than README.md's 0.5 s for 1,000.** With its first costs,
  `max_missed: 1`, and `reach` given, 1,000 points that stand still 1 apart take up to 10 s a frame. A
  still grid of 100 by 100 points, 3 apart, took 73 s for its fifth frame. Four such runs shared four
  cores.

### What else I tried, and found nothing wrong with
- About 18,000 drawn films, against two exact solvers of my own, with up to 280 detections open, or
  70 with divisions. They had many ties, closings, empty frames, negative costs, costs scaled from
  5e-324 to 1e90, delays up to 6, and limits from 0 up. All 74,000 frames marked `:cheapest` were,
  no settled label changed, no reading was dearer than the one before with the new frame as noise,
  and nothing panicked. With no limit on effort, about one film in 45 didn't finish in 10 s.
- Rows and grids of up to 10,000 points that stand still, drift or move by half their spacing. Every
  setting at 2^56. Places of -0, 1e308 and infinity.
- Leaving out short tracks, from joined, tentative and empty readings, with lengths up to 2^56. A
  million detections took 20 to 125 ms.
- The cells demo, which finds the divisions that README.md says.

### What's called proved
"Closing changes no reading" was only proved of the labels and of `settled`. In a scratch copy where
closing throws away every tentative division, `stet prove tracklink.stet` still passes. The program
keeps them, and tests/model.tests checks that. The other sentences match their claims.
