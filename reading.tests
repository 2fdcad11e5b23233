import ./sample_ids { id }

test "labels are gathered into tracks and noise" {
  var reading = Reading.new(5, 1)
  reading.add_frame([0, none, 1])
  reading.add_frame([])
  reading.add_frame([none, 0])

  expect reading.tracks == Map.of_pairs([(0, [id(5, 0), id(7, 1)]), (1, [id(5, 2)])])
  expect reading.noise == [id(5, 1), id(7, 0)]
  expect reading.end_frame() == 8
}

// Track 0 ends in frame 5, tracks 1 and 2 begin in frame 6, and track 3 begins in frame 7.
fn four_tracks() -> Reading {
  var reading = Reading.new(5, 1)
  reading.add_frames([[0], [1, 2], [3]])
  reading
}

const division = Division { mother: 0, last: id(5, 0), daughters: [1, 2], frame: 6 }

test "a division gives each daughter's mother, and the mother's daughters" {
  var reading = four_tracks()
  reading.add_divisions([division])
  expect reading.mothers == Map.of_pairs([(1, 0), (2, 0)])
  expect reading.daughters.keys() == [0] and reading.daughters[0] == [1, 2]
}

test "a mother may be from before the reading's frames" {
  var reading = four_tracks()
  reading.add_divisions([Division { ..division, mother: 9, last: id(4, 0) }])
  expect reading.mothers[1] == 9 and not reading.tracks.has(9)
  expect not reading.has_room_for(division)
}

test "there's no room for a division that doesn't join the ends of its tracks" {
  expect not four_tracks().has_room_for(
    each(
      Division { ..division, mother: 9 },
      Division { ..division, last: id(4, 0) },
      Division { ..division, daughters: [1, 1] },
      Division { ..division, daughters: [1, 3] },
      Division { ..division, daughters: [1, 9] },
    )
  )
}

test can_link {
  3, 2, 1 => false
  3, 3, 1 => false
  3, 4, 0 => true
  3, 5, 0 => false
  3, 5, 1 => true
  3, 6, 1 => false
}
