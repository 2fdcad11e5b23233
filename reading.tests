fn id(frame: Size, index: Size) -> DetectionId { DetectionId { frame, index } }

test "labels are gathered into tracks and noise" {
  var reading = Reading.new(5, 1)
  reading.add_frame([0, none, 1])
  reading.add_frame([])
  reading.add_frame([none, 0])

  expect reading.tracks == Map.of_pairs([(0, [id(5, 0), id(7, 1)]), (1, [id(5, 2)])])
  expect reading.noise == [id(5, 1), id(7, 0)]
  expect reading.end_frame() == 8
}

test can_link {
  3, 2, 1 => false
  3, 3, 1 => false
  3, 4, 0 => true
  3, 5, 0 => false
  3, 5, 1 => true
  3, 6, 1 => false
}
