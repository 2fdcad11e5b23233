# tracklink

This package links unlabeled detections across successive frames into tracks. The detections might
be cells under a microscope, bubbles in a pipe or pitches in a recording. You give it the frames,
and say what it costs for a track to start, continue, go unseen and end. It gives you the cheapest
tracks that it can find, and calls the other detections noise.

It keeps a tree of possible *histories* for each track, chooses the cheapest set of them that share
no detection, and *settles* a frame once a few more have come. This method is known as
track-oriented multiple hypothesis tracking, with N-scan pruning.

## Linking a recording
Make a program with `stet new app tool empty`. In its folder, run `stet add DIR local/tracklink`,
where DIR is this package's folder. Then put this in src/main.stet, and run `stet run`.

```stet
import local/tracklink { Costs, Settings, link }

// A detection is a pitch in semitones, and a track remembers only its last one.
data Voices {}

Voices is Costs {
  fn first_state(self, pitch: F64) -> F64 { pitch }
  fn next_state(self, _last: F64, pitch: F64, _missed: Size) -> F64 { pitch }

  fn start_cost(self, _pitch: F64) -> F64? { 6.0 }

  fn continue_cost(self, last: F64, pitch: F64, _missed: Size) -> F64? {
    leap = (pitch - last).abs()
    if leap > 3.0 { none } else { leap }
  }

  fn miss_cost(self, _last: F64, _missed: Size) -> F64 { 1.0 }
  fn end_cost(self, _last: F64) -> F64 { 2.0 }
  fn noise_cost(self, _pitch: F64) -> F64 { 4.0 }
}

fn main() {
  frames: List<List<F64>> = [[60.0, 67.0], [68.0, 61.0, 90.0], [62.0], [69.0, 62.0]]
  (reading, certainty) = link(frames, Voices {}, Settings { delay: 3, max_missed: 1 })
  if certainty is not :cheapest { Log.line("the tracks are approximate: {certainty.name}") }

  for track, ids in reading.tracks {
    Console.print("track {track}: {ids.map(id => frames[id.frame][id.index])}")
  }

  Console.print("noise: {reading.noise.map(id => frames[id.frame][id.index])}")
}
```
```text
track 0: [60, 61, 62, 62]
track 1: [67, 68, 69]
noise: [90]
```

The answer is a `Reading`. It has `tracks` and `noise`, and its `labels` give each detection's track
by frame. The `Certainty` is `:cheapest` unless one of the [limits](#limits) made the answer
approximate.

| Setting | Default | Meaning |
|-|-|-|
| `delay` | 3 | How many more frames come before one is settled |
| `max_missed` | 2 | The most frames in a row that a track may go unseen and then continue |
| `max_branches` | 200 | The most links that one track may grow in one frame, and the most divisions |
| `search_effort` | 1000 | How long the search may take, as a multiple of the time to read the histories |

If your frames arrive one at a time, make a `Tracker<Voices>.new(Voices {}, settings)`.

| Use | To |
|-|-|
| `tracker.add_frame(detections)` | Take the next frame, and get a `Certainty` |
| `tracker.settled` | Get the reading of the frames that are settled |
| `tracker.tentative()` | Get that of the last `delay` frames. A track whose id is also in `settled` continues that one |
| `tracker.reading()` | Get both joined together, which is the answer once the frames end |

Later sections show how a track can [divide](#tracks-that-divide) into two daughters, how to
[leave out short tracks](#leaving-out-short-tracks), what to do if a frame is
[refused](#going-on-after-a-refusal), and how to [close](#closing-a-detection) a detection.

## What's proved
These hold for every call that returns, with any settings, and for any costs whose members depend
only on their arguments. Costs that use a port, as to log, still work, but your own proofs may then
be unable to rest on these.

About tracks:
- Each detection that you gave is listed exactly once, in one track or in noise, and nothing else is
  listed. That's so of `link`, of `reading()`, and of `settled` and `tentative()` taken together.
- No track takes two detections from one frame, or bridges more than `max_missed` frames. That
  includes the gap between a settled track and its continuation in `tentative()`.
- A track has at most one mother, and no daughters or exactly two. They begin in one frame, after
  her last detection and with at most `max_missed` frames between. That's so of `link`, `reading()`
  and `settled`, and `tentative()` gives just the other divisions of `reading()`.
- A frame is settled exactly when `delay` more have come.
- A settled link or division is never withdrawn, settled noise stays noise, and a track whose
  beginning is settled never gains, loses or changes its mother, in `settled` or in `reading()`.

About refusals and closing:
- A frame that's refused leaves the tracker as it was. The error names an earlier detection that the
  tracker has and that isn't closed, or else one of the new frame. So there's always something to
  close or leave out, and that can't go on for ever.
- Once you've closed a detection, none that you add later comes straight after it in a track of
  `reading()`, or begins a daughter of a track that ends there.
- Closing changes no track, no noise and no settled division until the next frame is added.
- Closing fails if the tracker doesn't have the detection, and never otherwise. If it fails, or the
  detection was closed already, it leaves the tracker as it was.

About leaving out short tracks, for any reading and any least length:
- A track that's long enough keeps its number and exactly its detections, and so does every track of
  its family. Any other is gone, and its detections are noise.
- The new reading has the same frames and the same detections, each listed once, where its label
  says. It has no link and no division that the old one lacks.
- Its noise is listed by frame and then in the frame's order, as every reading's is.
- A track that stays never gains, loses or changes its mother or its daughters. A division stays
  just if its family does.
- A least length of 0 or 1 gives an equal reading.

**It isn't proved that you get the cheapest reading,** but three steps on the way are. They take the
arithmetic in total.stet as given.
- When a frame is added, none of its detections is left as noise if it's cheaper as a track of its
  own.
- A new frame extends each history that doesn't stop at a closed detection by every link that your
  costs allow, unless the tracker records that histories were dropped. It grows no link that
  `continue_cost` rules out, and gives each start and link the state that `first_state` or
  `next_state` returns.
- A history that the tracker finds cheaper than noise is only passed over if its track takes another
  or divides, if one of its detections is in a track, or if it's that of a daughter who isn't born.
  That's so even if the search is cut short.

Nothing is proved about the search itself, so two of the rules about tracks are checked on every
call, in part, and the call would panic if a bug broke either. One check is that the chosen
histories share no detection. The other is that each division joins the last detection of one track
to the first ones of two others, and that no other division has those ends.

## What's only tested
- A reading marked `:cheapest` is exactly the cheapest of those that agree with what was settled
  before and respect what's closed, divisions included. That covers the search, the sums, the
  pruning and the certainty. tests/model.tests compares it with a model in exact arithmetic, with up
  to 12 detections open, and costs from 1e-96 to 1e100. There, costs that span 28 digits have to
  give `:cheapest`, and a reading marked `:costs_rounded` has to be within 1e-28 of the largest
  cost.
- The tracks that come back use only starts, links and divisions that your costs allow, and a
  daughter gets her state from `daughter_state`.
- Each division that's chosen is in the readings, and is settled with its frame.
- Tracks are numbered in order, and stay in that order when short ones are left out.
- Histories are only dropped beyond `max_branches`, and the most promising are kept.
- Whatever limit is reached, a reading is no dearer than the one before it with the new frame as
  noise, apart from any rounding. Both are priced with the detections that have since been closed.
- Unisons and doubled parts stay whole as far as the limits below say, and neighbors that divide
  together keep their divisions.
- A frame is refused only for a bad number, and the error names the very detections that were asked
  about. If no limit is reached, `bad_numbers` lists what acting on each error in turn would meet.
- Closing changes no tentative division, and your costs are asked nothing more about a history that
  stops at a closed detection.
- Nothing panics. The scripts in test/ run large, crowded and tied input.
- The examples on this page run as shown, and a program that imports the package can rest its own
  claims on the package's. test/importer.sh tries both.

To check it all, run `stet prove --thorough`, and then `stet test --thorough --scripts`.

## Choosing costs
A track costs its start, its links, the misses between them and its end, and each detection that's
in no track costs its noise. costs.stet describes each cost.

- **A track has to repay its start within `delay` frames,** by saving on noise. If everything comes
  back as noise, lower `start_cost`, or raise `noise_cost` or `delay`.
- **Rule out whatever is far-fetched** by returning none for a start, a link or a division.
- **With hundreds of detections in a frame, give `position` and `reach` too,** so that most pairs
  are never looked at.

demo/ tracks a film of bubbles, with costs from a Kalman filter that you can copy. Build it with
`stet build demo/main.stet -o tmp/demo`, and run `tmp/demo`.

## Tracks that divide
A track may end by dividing into two new ones, its daughters, if your costs have both
`could_be_daughter` and `division_cost`. Each daughter is a track like any other, and may divide in
turn. A *family* is all the tracks that a reading's divisions join, however distantly. A reading's
`mothers` gives each daughter's mother, and its `daughters` gives each mother's two.

```stet
import local/tracklink { Costs, Reading, Settings, link }

// A detection is a place along a channel.
data Cells {}

Cells is Costs {
  fn first_state(self, place: F64) -> F64 { place }
  fn next_state(self, _last: F64, place: F64, _missed: Size) -> F64 { place }
  fn start_cost(self, _place: F64) -> F64? { 6.0 }
  fn miss_cost(self, _last: F64, _missed: Size) -> F64 { 1.0 }
  fn end_cost(self, _last: F64) -> F64 { 2.0 }
  fn noise_cost(self, _place: F64) -> F64 { 4.0 }

  fn continue_cost(self, last: F64, place: F64, _missed: Size) -> F64? {
    if (place - last).abs() > 3.0 { none } else { (place - last).abs() }
  }

  fn could_be_daughter(self, mother: F64, place: F64, _missed: Size) -> Bool {
    (place - mother).abs() < 5.0
  }

  fn division_cost(self, mother: F64, first: F64, second: F64, _missed: Size) -> F64? {
    3.0 + (mother - (first + second) / 2.0).abs()
  }
}

fn print_family(frames: [List<F64>], reading: Reading, track: Size, indent: Str) {
  places = reading.tracks[track].map(id => frames[id.frame][id.index])
  Console.print("{indent}track {track}: {places}")
  daughters = reading.daughters.get(track) else return
  for daughter in daughters { print_family(frames, reading, daughter, "{indent}  ") }
}

fn main() {
  frames: List<List<F64>> = [[60.0], [56.0, 64.0], [54.0, 59.0, 64.0], [54.0, 59.0, 64.0]]
  (reading, certainty) = link(frames, Cells {}, Settings { delay: 3, max_missed: 1 })
  if certainty is not :cheapest { Log.line("the tracks are approximate: {certainty.name}") }

  for track, _ in reading.tracks {
    if not reading.mothers.has(track) { print_family(frames, reading, track, "") }
  }
}
```
```text
track 0: [60]
  track 1: [56]
    track 3: [54, 54]
    track 4: [59, 59]
  track 2: [64, 64, 64]
```

- A division's cost takes the place of the mother's end and of both daughters' starts. Misses before
  it are paid for once. A family is weighed against noise as a whole.
- If you give `reach`, it has to take in the daughters too.
- A daughter starts with `first_state`, unless you give `daughter_state`. With that she can inherit
  from her mother, or know that she's too young to divide, which saves a lot of work.
- A division belongs to the frame where the daughters are first seen, and may be withdrawn until
  that's settled. So a mother in `tentative()` may be a track that's only in `settled`.

demo/cells/ follows films of 1,000 cells, of which one in fifty divides in each frame, and has costs
that you can copy. Build it with `stet build demo/cells/main.stet -o tmp/cells`, and run
`tmp/cells`. With well-spaced cells, it finds 760 of 806 real divisions and 26 false ones.

## Leaving out short tracks
`reading.without_short_tracks(least_length)` gives a new reading, in which each track with fewer
detections than that is noise, unless another in its family is long enough. The first reading and
its tracker don't change, and your costs aren't asked anything.

```stet
pub fn lengths_of_long_tracks(reading: tracklink.Reading) -> List<Text> {
  long = reading.without_short_tracks(4)
  long.tracks.map((track, ids) => "track {track}: {ids.size}")
}
```

For the first example, that's just `track 0: 4`, and 67, 68 and 69 join the noise.

- Tracks aren't numbered again, so there may be gaps.
- The lengths of a family's tracks aren't added together.
- Missed frames don't count, and nor do detections outside that reading. So a track may be short in
  `settled` or in `tentative()`, and long enough in `reading()`.
- In `tentative()`, a mother who's only in `settled` joins her daughters into one family, but
  doesn't count as long.

## Going on after a refusal
A frame is refused with `BadNumber` if any member of your costs returns NaN, or a cost outside
-1e100 to 1e100. `link` stops there, but a tracker can go on, and ends no track unless you ask.

The error's `detection` is the one that was asked about. If the history in question has detections
from earlier frames, `earlier` is the last of those. That's so for `continue_cost`, `miss_cost`,
`reach`, `division_cost`, and `end_cost` after a link or a division. For `division_cost`,
`detection` and `sister` are the pair. Whatever your costs return, this gets a frame taken:

```stet
// Leaves in `frame` the detections that were taken, which is what their ids count.
pub fn add_anyway(
  edit tracker: tracklink.Tracker<Voices>,
  edit frame: List<F64>,
) -> tracklink.Certainty {
  loop {
    return tracker.add_frame(frame) catch first {
      var all = tracker.bad_numbers(frame)
      if all.is_empty() { all.push(first) }  // Your costs may not give the same answer twice.
      for bad in all {
        Log.line("{bad}")
        match bad.earlier {
          some(earlier) => tracker.close(earlier)
          none => _ = frame.remove(bad.detection.index)
        }
      }

      continue
    }
  }
}
```

An error gives only one bad number, but `tracker.bad_numbers(frame)` lists them all, and changes
nothing. Each has a different detection to close or leave out, and those to leave out are in reverse
order, so that removing one doesn't move the next.

A link's or a division's bad number may be any of its detections' fault. If it's a new one's, this
loop closes every good detection that's in reach of it. So if you can tell that a detection is bad
by itself, have `noise_cost` return NaN for it, and it's left out as it arrives.

## Closing a detection
`tracker.close(id)` stops later frames from continuing a detection, whether or not it's settled. If
the tracker doesn't have it, as with one from a refused frame, that fails with `UnknownDetection`.

- Links and divisions from it to frames that were already added stay possible.
- It can still be in a track, or be noise. A track that stops at it pays its end cost, and can't
  count as merely unseen. While it isn't settled, a track may also pass it by.
- Closing one that's too old to be continued does nothing.

## Limits
### The search
Finding the cheapest set is NP-hard, so two settings bound the work. If either is reached, you still
get tracks that keep the proved rules.

- Beyond `max_branches`, the certainty is `:histories_dropped`. So it is if a track has more than
  100 times that many pairs of daughters to try in a frame. A track's possible daughters who weren't
  in the last reading, and theirs, count as one more track for these limits.
- Beyond `search_effort`, the certainty is `:search_cut_short`. The search is then tried again on
  just the histories that a delay of 0 or 1 would have left, and the cheapest answer is kept. Even
  so, **a shorter delay may do better,** and is much quicker.

### The size of costs
Costs are added and compared exactly, as long as those of rival tracks span no more than about 28
digits, or a few less in a large crowd. That's counted from the first digit of the largest to the
last of any, and a fraction such as 0.1 has 17. Beyond that, any choice among the smaller costs may
go wrong, however clear it is. The certainty is then `:costs_rounded`, however small the doubt.

- **1e100 is no way to say "never",** although it's accepted. As an end cost or a noise cost, it can
  break even a lone point that stands still into many tracks and noise. 1e18 will do beside whole
  numbers, but beside fractions keep it nearer 1e6.
- **Tiny costs count too.** The squared error of a near-perfect prediction may be 1e-33 and not 0,
  which is too far below a start cost of 6. Round such a cost to the precision that matters to you,
  as in `(cost * 1e6).round() / 1e6`.

### Many detections in one place
Set `max_branches` to at least twice the number of detections that can be in one place.

- **A unison stays whole** with costs that don't divide, up to half of `max_branches`. That is, if
  one voice alone comes back as one unbroken track, so does each of its voices. There are two rare
  exceptions. If a state remembers more than its last detection, a unison may have a cheaper reading
  than that, and you get it if no limit was reached. And if even one voice reaches the limit on
  branches, each voice of a unison has fewer to itself than that one had, and may go another way.
- **Doubled parts that meet aren't promised the cheapest reading,** since they soon reach
  `max_branches`. Parts that are each sung by several voices nearly always stay whole when they meet
  on one note or pass close by, but now and then they lose a note as noise or gain a track. With the
  first example's costs and the defaults, drawn songs of four wandering parts cost under 0.1% more
  for each voice with two or four voices to a part than with one, and under 0.2% with eight. The
  tests allow 0.5% and 1%.
- **Other heaps may break into short tracks and noise,** and are then marked as approximate. That
  goes for one of more than half of `max_branches`, and for one whose detections are very close but
  whose costs aren't exactly the same.
- **With costs that divide, even a small heap may break.** With the costs of the example of dividing
  and a `max_missed` of 1, ten cells in one place that divide together come back right, but twenty
  don't.

### Time and memory
These times are for one core, with the default settings unless others are given.

| Job | Time for a frame |
|-|-|
| 1,000 of the demo's bubbles, solved exactly | About 10 ms |
| 100,000 of them, solved exactly | About 2 s |
| 1,000 of them, so crowded that every link is in doubt, which is approximate | About 0.5 s |
| 1,000 of the demo's cells, well spaced, which reach `max_branches` where families crowd | About 35 ms |
| The same, with nine times as many to the area | About 100 ms |

Some jobs take far more. These figures are for the costs of this page's examples.
- **The work grows steeply with the delay.** One as long as the film is slow, even with nothing in
  doubt. One still point takes about 10 s for 300 frames with a `max_missed` of 0, and about 17 s
  for 60 frames with 1.
- **Evenly spaced crowds are far slower than crowded bubbles.** Six frames of 1,000 still points 1
  apart take about 15 s and 0.8 GB, with a `max_missed` of 1 and a reach of 3.5 to either side.
- **Divisions take memory.** Six frames of 3,000 still cells 3 apart take about 20 s and 2.4 GB,
  with a reach of 5.5 to either side.

A tracker keeps all that it has settled, so its memory grows with the recording. Leaving short
tracks out of a million detections takes from about 10 to 300 ms. With `bad_numbers`, a large frame
with a NaN takes up to about twice as long as a clean one. Acting on one error at a time may take
hundreds of times as long.
