#!/bin/sh
# Adds the package to a new program, which is README.md's examples with claims and a test of its
# own. That has to print what README.md says, and the package's proofs have to go through for its
# costs. A `proved require` on a pub function, for one, would be left for every importer to prove.
set -eu

package=$PWD
work=$(mktemp -d)
trap 'rm -rf "$work"' EXIT

# Prints the blocks in a language, from the section on dividing if the second argument is 1, and
# otherwise from the rest.
readme_block() {
  awk -v start="\`\`\`$1" -v wanted="${2:-0}" '
    /^## / { divides = $0 == "## Tracks that divide" }
    /^```/ { inside = $0 == start; next }
    inside && divides == wanted' "$package/README.md"
}

stet new "$work/app" tool empty > /dev/null
cd "$work/app"
rm -f src/*.tests
stet add "$package" local/tracklink > /dev/null

readme_block stet > src/main.stet
readme_block text > expected.txt
stet run > printed.txt
diff expected.txt printed.txt

cat >> src/main.stet <<'END'

pub fn tracks_of(frames: [List<F64>]) -> Map<Size, List<tracklink.DetectionId>> {
  claim if succeeds {
    every _, ids in result {
      every at in 1..ids.size { 1 <= ids[at].frame - ids[at - 1].frame <= 2 }
    }
  }

  link(frames, Voices {}, Settings { max_missed: 1 }).0.tracks
}

test "the first example has one track of four" {
  frames: List<List<F64>> = [[60.0, 67.0], [68.0, 61.0, 90.0], [62.0], [69.0, 62.0]]
  (reading, _) = link(frames, Voices {}, Settings { delay: 3, max_missed: 1 })
  expect lengths_of_long_tracks(reading) == ["track 0: 4"]
}

test "add_anyway gets past a NaN" {
  var tracker = tracklink.Tracker<Voices>.new(Voices {}, Settings { max_missed: 1 })
  var frames: List<List<F64>> = [[60.0, 0.0 / 0.0], [61.0], [62.0], [63.0]]
  for edit frame in frames { expect add_anyway(edit tracker, edit frame) == :cheapest }
  expect tracker.reading().labels == [[0, none], [0], [0], [0]]
}
END
stet test
stet prove --thorough

readme_block stet 1 > src/main.stet
readme_block text 1 > expected.txt
stet run > printed.txt
diff expected.txt printed.txt

cat >> src/main.stet <<'END'

pub fn families_of(frames: [List<F64>]) -> Reading {
  claim if succeeds {
    every mother, pair in result.daughters {
      ids = result.tracks[mother]
      1 <= result.tracks[pair[1]][0].frame - ids[ids.size - 1].frame <= 2
    }
  }

  link(frames, Cells {}, Settings { max_missed: 1 }).0
}

pub fn long_families_of(frames: [List<F64>]) -> (Reading, Reading) {
  claim if succeeds {
    every mother, pair in result.0.daughters {
      if result.0.tracks[mother].size >= 4 {
        result.1.daughters.get(mother) == pair and result.1.tracks.has(pair[1])
      }
    }
  }

  all = families_of(frames)
  (all, all.without_short_tracks(4))
}
END
stet prove --thorough
