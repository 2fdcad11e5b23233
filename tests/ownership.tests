// Trackers that are copied, and detections and states that own memory.

import tracklink { Costs, Settings }
import ./tracking { add, reading_of, tracker_after }
import ./voices { Voices }

test "a tracker and its copy each go their own way" {
  var first = tracker_after(List.filled(5, [60.0].list()), Voices {}, Settings {})
  var second = copy first
  for _ in 0..3 {
    add(edit first, [[61.0]])
    add(edit second, [[70.0]])
  }

  expect first.reading().labels == [[0], [0], [0], [0], [0], [0], [0], [0]]
  expect second.reading().labels == [[0], [0], [0], [0], [0], [1], [1], [1]]
}

// A word may continue a track if it has the same first letter, and the track doesn't have it yet.
data Words {}

Words is Costs {
  fn first_state(self, word: Text) -> List<Text> { [word] }

  fn next_state(self, words: List<Text>, word: Text, _missed: Size) -> List<Text> { words + [word] }

  fn continue_cost(self, words: List<Text>, word: Text, _missed: Size) -> F64? {
    if word[0] == words[0][0] and not words.has(word) { 0.0 } else { none }
  }

  fn start_cost(self, _word: Text) -> F64? { 6.0 }
  fn miss_cost(self, _words: List<Text>, _missed: Size) -> F64 { 1.0 }
  fn end_cost(self, _words: List<Text>) -> F64 { 2.0 }
  fn noise_cost(self, _word: Text) -> F64 { 4.0 }
}

// That costs 16: 6 for each start, and 4 for the first ant as noise.
test "a detection may be a text, and a state may be a list of them" {
  frames: List<List<Text>> = [["ant", "bee"], ["bat", "ape"], ["ant", "boa"], ["asp", "bug"]]
  expect reading_of(frames, Words {}, Settings {}).labels == [[none, 0], [0, 1], [1, 0], [1, 0]]
}
