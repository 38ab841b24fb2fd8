import ./helpers { aurora, heard }

test "the times say how many laps the counter made" {
  start = heard(0, 250, 0)
  expect step(aurora, start, heard(0, 4, 10_000)) == Step { frames: 10, slip: 0 }
  expect step(aurora, start, heard(0, 4, 523_000)) == Step { frames: 522, slip: 1_000_000_000 }
  expect step(aurora, heard(0, 1, 0), heard(0, 255, 0)) == Step { frames: -2, slip: 2_000_000_000 }
}

test "a counter that isn't where the times put it isn't on time" {
  expect step(aurora, heard(0, 9, 0), heard(0, 10, 3000)).is_on_time(aurora)
  expect not step(aurora, heard(0, 9, 0), heard(0, 10, 3001)).is_on_time(aurora)
  expect not step(aurora, heard(0, 90, 0), heard(0, 0, 1000)).is_on_time(aurora)
}

test "no satellite, counter or time is too large" (
  satellite: Satellite,
  from: Sighting,
  to: Sighting,
) {
  expect 2 * step(satellite, from, to).slip <= satellite.lap_time()
}
