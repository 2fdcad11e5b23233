# tracklink

Links unlabeled detections across successive frames into tracks: cells under a microscope, bubbles
in a pipe, pitches in a recording. It grows a tree of possible histories for each track, searches
for the cheapest set that share no detection, and settles a frame once it's a few frames old. This
is track-oriented multiple hypothesis tracking, with N-scan pruning.

Add it to a program with `stet add DIR local/tracklink`, where DIR is this folder.

```stet
import local/tracklink { Costs, Settings, link }

// A detection is a pitch in semitones, and a track remembers only its last one.
data Voices {}

Voices is Costs {
  fn first_state(self, pitch: F64) -> F64 { pitch }
  fn next_state(self, _last: F64, pitch: F64, _missed: Size) -> F64 { pitch }

  fn start_cost(self, _pitch: F64) -> F64? { 6.0 }

  fn continue_cost(self, last: F64, pitch: F64, _missed: Size) -> F64? {
    leap = (pitch - last).abs()
    if leap > 3.0 { none } else { leap }
  }

  fn miss_cost(self, _last: F64, _missed: Size) -> F64 { 1.0 }
  fn end_cost(self, _last: F64) -> F64 { 2.0 }
  fn noise_cost(self, _pitch: F64) -> F64 { 4.0 }
}

fn main() {
  frames: List<List<F64>> = [[60.0, 67.0], [68.0, 61.0, 90.0], [62.0], [69.0, 62.0]]
  (reading, certainty) = link(frames, Voices {}, Settings { delay: 3, max_missed: 1 })
  if certainty is not :cheapest { Log.line("the tracks are approximate: {certainty.name}") }

  for track, ids in reading.tracks {
    Console.print("track {track}: {ids.map(id => frames[id.frame][id.index])}")
  }

  Console.print("noise: {reading.noise.map(id => frames[id.frame][id.index])}")
}
```
```text
track 0: [60, 61, 62, 62]
track 1: [67, 68, 69]
noise: [90]
```

For frames that arrive one at a time, make a `Tracker<Voices>.new(Voices {}, settings)`.

| Use | To |
|-|-|
| `tracker.add_frame(detections)` | Take the next frame, and get a `Certainty` |
| `tracker.bad_numbers(detections)` | List all that's wrong with a frame that was refused |
| `tracker.close(id)` | Stop later frames from continuing a detection |
| `tracker.settled` | Read the tracks and the noise that will never change, apart from growing |
| `tracker.tentative()` | Get those of the last `delay` frames. A track whose id is also in `settled` continues that one |
| `tracker.reading()` | Get both joined together, which is the answer once the frames end |

Each of the last three is a `Reading`. It has `tracks`, `noise`, and `labels`, which gives each
detection's track by frame. demo/ tracks a film of bubbles both ways, with costs from a Kalman filter
that you can copy. Build it with `stet build demo/main.stet -o tmp/demo`, and run `tmp/demo`.

## Tracks that divide
A track may end by dividing into two new ones, its daughters, if your costs have both
`could_be_daughter` and `division_cost`. A reading's `mothers` gives each daughter's mother, and its
`daughters` gives each mother's two.

```stet
import local/tracklink { Costs, Reading, Settings, link }

// A detection is a place along a channel.
data Cells {}

Cells is Costs {
  fn first_state(self, place: F64) -> F64 { place }
  fn next_state(self, _last: F64, place: F64, _missed: Size) -> F64 { place }
  fn start_cost(self, _place: F64) -> F64? { 6.0 }
  fn miss_cost(self, _last: F64, _missed: Size) -> F64 { 1.0 }
  fn end_cost(self, _last: F64) -> F64 { 2.0 }
  fn noise_cost(self, _place: F64) -> F64 { 4.0 }

  fn continue_cost(self, last: F64, place: F64, _missed: Size) -> F64? {
    if (place - last).abs() > 3.0 { none } else { (place - last).abs() }
  }

  fn could_be_daughter(self, mother: F64, place: F64, _missed: Size) -> Bool {
    (place - mother).abs() < 5.0
  }

  fn division_cost(self, mother: F64, first: F64, second: F64, _missed: Size) -> F64? {
    3.0 + (mother - (first + second) / 2.0).abs()
  }
}

fn print_family(frames: [List<F64>], reading: Reading, track: Size, indent: Str) {
  places = reading.tracks[track].map(id => frames[id.frame][id.index])
  Console.print("{indent}track {track}: {places}")
  daughters = reading.daughters.get(track) else return
  for daughter in daughters { print_family(frames, reading, daughter, "{indent}  ") }
}

fn main() {
  frames: List<List<F64>> = [[60.0], [56.0, 64.0], [54.0, 59.0, 64.0], [54.0, 59.0, 64.0]]
  (reading, certainty) = link(frames, Cells {}, Settings { delay: 3, max_missed: 1 })
  if certainty is not :cheapest { Log.line("the tracks are approximate: {certainty.name}") }

  for track, _ in reading.tracks {
    if not reading.mothers.has(track) { print_family(frames, reading, track, "") }
  }
}
```
```text
track 0: [60]
  track 1: [56]
    track 3: [54, 54]
    track 4: [59, 59]
  track 2: [64, 64, 64]
```

- Both daughters are first seen in one frame, with at most `max_missed` missed since their mother.
  Each is a track like any other, and may divide in turn.
- A division's cost takes the place of the mother's end and of both daughters' starts. Misses before
  it are paid for once. A family is weighed against noise as a whole.
- If you give `reach`, it has to take in the daughters too.
- A daughter starts with `first_state`, unless you give `daughter_state`. With that she can inherit
  from her mother, or know that she's too young to divide, which saves a lot of work.
- A division is settled with the frame where the daughters are first seen, and until then it may be
  withdrawn. It's in `settled` or in `tentative()`, whichever has that frame, and `reading()` has
  them all. So a mother in `tentative()` may be a track that's only in `settled`.

demo/cells/ follows films of 1,000 cells, of which one in fifty divides in each frame, and has costs
that you can copy. Build it with `stet build demo/cells/main.stet -o tmp/cells`, and run
`tmp/cells`. With the default settings and well-spaced cells, it takes about 35 ms a frame on one
core, and finds 760 of 806 real divisions and 26 false ones. With nine times as many to the area, it
takes about 100 ms. In both films, some families come to crowd together so much that
`max_branches` is reached, and the certainty is then `:histories_dropped`.

## Leaving out short tracks
`reading.without_short_tracks(least_length)` gives a new reading, in which each track with fewer
detections than that is noise, unless it has a relative that's long enough. The first reading and
its tracker don't change, and your costs aren't asked anything. A million detections take from about
10 to 300 ms.

```stet
pub fn lengths_of_long_tracks(reading: tracklink.Reading) -> List<Text> {
  long = reading.without_short_tracks(4)
  long.tracks.map((track, ids) => "track {track}: {ids.size}")
}
```

For the first example, that's just `track 0: 4`, and 67, 68 and 69 join the noise.

- The tracks that stay keep their numbers, so there may be gaps.
- Missed frames don't count, and nor do detections outside that reading. So a track may be short in
  `settled` or in `tentative()`, and long enough in `reading()`.
- **A family stays whole if any of its tracks is long enough, and otherwise goes whole,** divisions
  included. A family is all the tracks that the reading's divisions join, however distantly, and
  their lengths aren't added together.
- In `tentative()`, a mother who's only in `settled` joins her daughters into one family, but
  doesn't count as long.

## Going on after a refusal
A frame that's refused with `BadNumber` changes nothing, and no track is ended unless you ask. The
error's `detection` is the one that was asked about. If the history in question has detections from
earlier frames, `earlier` is the last of those. That's so for `continue_cost`, `miss_cost`, `reach`,
`division_cost`, and `end_cost` after a link or a division. For `division_cost`, `detection` and
`sister` are the pair. Whatever your costs return, this gets a frame taken:

```stet
// Leaves in `frame` the detections that were taken, which is what their ids count.
pub fn add_anyway(
  edit tracker: tracklink.Tracker<Voices>,
  edit frame: List<F64>,
) -> tracklink.Certainty {
  loop {
    return tracker.add_frame(frame) catch first {
      var all = tracker.bad_numbers(frame)
      if all.is_empty() { all.push(first) }  // Your costs may not give the same answer twice.
      for bad in all {
        Log.line("{bad}")
        match bad.earlier {
          some(earlier) => tracker.close(earlier)
          none => _ = frame.remove(bad.detection.index)
        }
      }

      continue
    }
  }
}
```

An error gives one bad number. `tracker.bad_numbers(frame)` lists those that you'd meet by acting on
each in turn, and changes nothing. Each has a different detection to close or leave out, and those
to leave out are in reverse order, so that removing one doesn't move the next. With it, a large
frame with a NaN takes up to about twice as long as a clean one. Acting on one error at a time works
too, but may take hundreds of times as long.

A link's or a division's bad number may be any of its detections' fault. If it's a new one's, this
closes every good detection that's in reach of it. So if you can tell that a detection is bad by
itself, have `noise_cost` return NaN for it, and it's left out as it arrives. `link` stops at the
first error.

You can close any detection that the tracker has taken, settled or not:
- None from a frame that's added afterwards comes straight after it, in its track or as its
  daughter. Links and divisions from it to frames that were already added stay possible.
- It can still be in a track, or be noise. A track that stops at it pays its end cost, and can't
  count as merely unseen. While it isn't settled, a track may also pass it by.
- Your costs are asked nothing more about a history that stops at it.
- No reading changes until the next frame is added. From then on, `:cheapest` means the cheapest of
  the readings that respect it.
- Closing it twice, or when it's too old to be continued, does nothing. Closing one that the tracker
  doesn't have, such as one from a refused frame, fails with `UnknownDetection`.

## Choosing costs and settings
costs.stet describes each cost. A track costs its start, its links, the misses between them and its
end, and each detection that's in no track costs its noise.

- **A track has to repay its start within `delay` frames,** by saving on noise. If everything comes
  back as noise, lower `start_cost`, or raise `noise_cost` or `delay`.
- **Rule out far-fetched links** by returning none from `continue_cost`. With hundreds of detections
  in a frame, give `position` and `reach` too, so that most pairs are never looked at.
- **NaN, or a cost outside -1e100 to 1e100, refuses the frame** with `BadNumber`.
- **Costs are added and compared exactly,** as long as those of rival tracks span no more than about
  28 digits, or a few less in a large crowd. That's counted from the first digit of the largest to
  the last of any, and a fraction such as 0.1 has 17. So 1e18 can stand for "never" beside whole
  numbers, but beside fractions keep it nearer 1e6. Beyond that limit, any choice among the
  smaller costs may go wrong, however clear it is. The certainty is then `:costs_rounded`, however
  small the doubt.
- **1e100 is no way to say "never",** although it's accepted. As an end cost or a noise cost, it
  swamps the others, and can break even a lone point that stands still into many tracks and noise.
  Return none for a start, a link or a division, and keep any other cost within the limit above.
- **Tiny costs cause `:costs_rounded` too.** The squared error of a near-perfect prediction may be
  1e-33 and not 0, which is too far below a start cost of 6. To avoid that, round such a cost to the
  precision that matters to you, as in `(cost * 1e6).round() / 1e6`.

| Setting | Default | Meaning |
|-|-|-|
| `delay` | 3 | How many more frames come before one is settled. The work grows steeply with it |
| `max_missed` | 2 | The most frames in a row that a track may go unseen and then continue |
| `max_branches` | 200 | The most links that one track may grow in one frame, and the most divisions. It keeps the most promising |
| `search_effort` | 1000 | How long the search may take, as a multiple of the time to read the histories |

Finding the cheapest set is NP-hard, so the last two bound the work. If either is reached, you still
get tracks that keep the rules below, and the certainty is `:histories_dropped` or
`:search_cut_short` in place of `:cheapest`.

A search that's cut short is tried again on just the histories that a delay of 0 or 1 would have
left, and the cheapest answer is kept. Even so, **a shorter delay may do better when the search is
cut short,** and is much quicker.

A track tries at most 100 times `max_branches` pairs of daughters in a frame. Its possible daughters
who weren't in the last reading, and theirs, count as one more track for these limits.

Set `max_branches` to at least twice the number of detections that can be in one place. With costs
that don't divide, if one voice alone comes back as one unbroken track, then so does each voice of a
unison of up to half of `max_branches`, which is 100 by default. There are two rare exceptions. If a
state remembers more than its last detection, a unison may have a cheaper reading than that, and you
get it if no limit was reached. And if even one voice reaches the limit on branches, each voice of a
unison has fewer branches to itself than that one had, and may go another way.

Parts that are each sung by several voices nearly always stay whole when they meet on one note or
pass close by. They soon reach `max_branches`, though, and **once a limit is reached, parts that
meet aren't promised the cheapest reading.** Now and then they lose a note as noise or gain a track.
With the first example's costs and the defaults, drawn songs of four wandering parts cost under 0.1%
more for each voice with two or four voices to a part than with one, and under 0.2% with eight.

Other heaps may break into short tracks and noise, marked `:histories_dropped` or
`:search_cut_short`:
- One of more than half of `max_branches`.
- One whose detections are very close, but whose costs aren't exactly the same.
- **With costs that divide, even a small heap may break.** With the costs of the example of dividing
  and a `max_missed` of 1, ten cells in one place that divide together come back right, but twenty
  don't.

With the bubbles' costs and these defaults, a frame of 1,000 takes about 10 ms on one core, and
one of 100,000 about 2 s, both solved exactly. A scene so crowded that every link is in doubt takes
about 0.5 s for 1,000, and is approximate. A tracker keeps all that it has settled.

## What's proved
These hold for every call that returns, with any settings, and for any costs whose members depend
only on their arguments. Costs that use a port, as to log, still work, but your own proofs may then
be unable to rest on these.
- Each detection that you gave is listed exactly once, in one track or in noise, and nothing else is
  listed. That's so of `link`, of `reading()`, and of `settled` and `tentative()` taken together.
- No track takes two detections from one frame, or bridges more than `max_missed` frames. That
  includes the gap between a settled track and its continuation in `tentative()`.
- A settled link is never withdrawn, and settled noise stays noise. `reading()` keeps them too.
- A track has at most one mother, and no daughters or exactly two. They begin in one frame, after
  her last detection and with at most `max_missed` frames between. That's so of `link`, `reading()`
  and `settled`, and `tentative()` gives just the other divisions of `reading()`.
- A settled division is never withdrawn, and a track whose beginning is settled never gains, loses
  or changes its mother, in `settled` or in `reading()`.
- A frame is settled exactly when `delay` more have come.
- A frame that's refused with `BadNumber` leaves the tracker as it was. The error's earlier detection
  is one that the tracker has and that isn't closed. If it has none, it names one of the new frame.
  So there's always something to close or leave out, and that can't go on for ever.
- Once you've closed a detection, none that you add later comes straight after it in a track of
  `reading()`, which is `settled` and `tentative()` joined together. Nor does one begin a daughter
  of a track that ends there.
- Closing changes no reading. That's proved of tracks, noise and settled divisions, and only tested
  of tentative divisions.
- Closing fails if the tracker doesn't have the detection, and never otherwise. If it fails, or the
  detection was closed already, it leaves the tracker as it was.
- When a frame is added, none of its detections is left as noise if it's cheaper as a track of its
  own.

These hold of `without_short_tracks`, for any reading and any least length.
- A track that's long enough keeps its number and exactly its detections, and so does every track of
  its family. Any other is gone, and its detections are noise.
- The new reading has the same frames and the same detections, each listed once, where its label
  says. It has no link and no division that the old one lacks.
- Its noise is listed by frame and then in the frame's order, as every reading's is.
- A track that stays never gains, loses or changes its mother or its daughters. A division stays
  just if its family does.
- A least length of 0 or 1 gives an equal reading.

It isn't proved that you get the cheapest reading, but two steps on the way are. A history is one
way that a track might have gone.
- A new frame extends each history that doesn't stop at a closed detection by every link that your
  costs allow, unless the tracker records that histories were dropped. It grows no link that
  `continue_cost` rules out, and gives each start and link the state that `first_state` or
  `next_state` returns.
- A history that the tracker finds cheaper than noise is only passed over if its track takes another
  or divides, if one of its detections is in a track, or if it's that of a daughter who isn't born.
  That's so even if the search is cut short.

Nothing is proved about the search itself. That its histories share no detection is checked on every
call, by a proved step (choice.stet) that can't take one that clashes. Only a bug in the search
could propose one, and the call would then panic. The rule about mothers and daughters is checked on
every call too, in part: a reading panics unless each division joins the last detection of one track
to the first ones of two others, and no other division has those ends. The proofs about what's
cheaper take the arithmetic in total.stet as given.

**Only tested:**
- That a reading marked `:cheapest` is exactly the cheapest of those that agree with what was
  settled before and respect what's closed, divisions included. That covers the search, the sums,
  trying every division, the pruning's keeping every history that it should, and the certainty
  that's reported. tests/model.tests compares it with a model in exact arithmetic, with up to 12
  detections open, and costs from 1e-96 to 1e100. There, costs that span 28 digits have to give
  `:cheapest`, and a reading marked `:costs_rounded` has to be within 1e-28 of the largest cost.
- That the tracks which come back use only starts, links and divisions that your costs allow, and
  that a daughter gets her state from `daughter_state`. The proof about growing doesn't follow a
  history's state through pruning.
- That each division which is chosen is given by the readings, and is settled with its frame.
- That histories are only dropped beyond `max_branches`, and that the most promising are kept.
- That each voice of a unison is unbroken if one alone is. tests/unison.tests draws melodies and
  settings.
- That doubled parts which meet are tracked nearly as cheaply as single ones. tests/choirs.tests
  draws songs, and allows 0.5% more with two or four voices to a part, and 1% with eight.
- That neighbors which divide together keep their divisions. tests/dividing.tests draws rows of
  them.
- That a limit never makes a reading dearer than the one before it with the new frame as noise.
- That a frame is refused only for a bad number, and that the error names the very detections that
  were asked about.
- That `bad_numbers` lists what acting on each error in turn would meet, if no limit is reached.
  test/refusals.stet times going on after a NaN among 30,000 bubbles.
- That your costs are asked nothing more about a history that stops at a closed detection.
- That tracks are numbered in order, and stay in that order when short ones are left out.
- That nothing panics. test/scale.stet runs large, crowded and tied input, and many closings.
  test/dividing.stet does the same for divisions, and test/short_tracks.stet times leaving short
  tracks out of a million detections.

test/importer.sh runs the examples above in a new program, and proves claims there that rest on
the package's.
