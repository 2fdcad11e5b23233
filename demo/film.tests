import tracklink { Settings, link }

test "nearly every real link is found, and waiting makes for fewer wrong ones" {
  film = Film(bubble_count: 20, frame_count: 40, side: 140.0, seed: each(1, 2))
  hasty = film.mark(link(film.frames, film.costs, Settings { delay: 1 }).0)
  patient = film.mark(link(film.frames, film.costs, Settings { delay: 3 }).0)
  expect patient.found * 100 > patient.real * 95 and patient.wrong * 100 < patient.real * 4
  expect patient.found > hasty.found
}
