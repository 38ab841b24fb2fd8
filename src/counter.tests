import ./helpers { aurora }

fn stamp(counter: u8, ms: Int) -> Stamp { Stamp { counter, time: Moment.from_ms(ms) } }

test "the times say how many laps the counter made" {
  start = stamp(250, 0)
  expect step(aurora, start, stamp(4, 10_000)) == Step { frames: 10, slip: 0 }
  expect step(aurora, start, stamp(4, 523_000)) == Step { frames: 522, slip: 1_000_000_000 }
  expect step(aurora, stamp(1, 0), stamp(255, 0)) == Step { frames: -2, slip: 2_000_000_000 }
}

test "a counter that isn't where the times put it isn't on time" {
  expect step(aurora, stamp(9, 0), stamp(10, 3000)).is_on_time(aurora)
  expect not step(aurora, stamp(9, 0), stamp(10, 3001)).is_on_time(aurora)
  expect not step(aurora, stamp(90, 0), stamp(0, 1000)).is_on_time(aurora)
}

test "no satellite, counter or time is too large" (satellite: Satellite, from: Stamp, to: Stamp) {
  expect 2 * step(satellite, from, to).slip <= satellite.lap_time()
}
