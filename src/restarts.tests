import ./helpers { aurora, bursty, heard }
import ./made_up/right_clocks { Sky }

fn unclear_in(
  sightings: [Sighting],
  satellite: Satellite = aurora,
) -> List<(Int, Int, List<Size>)> {
  find_unclear(Reception { satellite, sightings })
    .map(period => (period.from.seconds(), period.to.seconds(), period.files))
}

test "wraps, lost frames and an ordinary restart are all clear" {
  expect unclear_in([]).is_empty()
  expect unclear_in([
    heard(0, 255, 0),
    heard(0, 0, 1000),
    heard(0, 90, 92_000),
    heard(0, 0, 95_000),
  ]).is_empty()
}

test "one file's end says nothing about the next file's start" {
  expect unclear_in([heard(0, 1, 1000), heard(1, 0, 0)]).is_empty()
}

test "a counter that steps back a little casts doubt on every file with a frame near it" {
  expect unclear_in([
    heard(0, 1, 100_000),
    heard(0, 0, 101_000),
    heard(1, 250, 93_999),
    heard(2, 251, 94_000),
    heard(3, 6, 107_000),
    heard(4, 7, 107_001),
  ]) == [(94, 107, [0, 2, 3])]
}

test "a counter that repeats, or falls a little behind its times, is an unclear restart" {
  expect unclear_in([heard(0, 0, 100_000), heard(0, 0, 100_000)]) == [(94, 106, [0])]
  expect unclear_in([heard(0, 0, 100_000), heard(0, 1, 107_000)]) == [(94, 113, [0])]
  expect unclear_in([heard(0, 0, 100_000), heard(0, 1, 107_001)]).is_empty()
}

test "a counter that an index lists again too soon is unclear, whatever rows are between" {
  start = [heard(0, 0, 100_000), heard(0, 99, 101_000)]
  expect unclear_in(start + [heard(0, 0, 106_000)]) == [(94, 112, [0])]
  expect unclear_in(start + [heard(0, 0, 94_000)]) == [(88, 106, [0])]
  expect unclear_in(start + [heard(0, 0, 106_001)]).is_empty()
  expect unclear_in(start + [heard(1, 0, 100_000)]).is_empty()
}

test "periods that overlap are merged, whatever their order" {
  expect unclear_in([
    heard(0, 0, 500_000),
    heard(0, 0, 500_000),
    heard(1, 0, 110_000),
    heard(1, 0, 110_000),
    heard(2, 40, 140_000),
    heard(2, 0, 100_000),
  ]) == [(94, 146, [1, 2]), (494, 506, [0])]
}

// Whether this row is unclear after one with counter 1, if the pace varies.
fn is_unclear_after_1(next: u8, ms_later: Int) -> Bool {
  not unclear_in([heard(0, 1, 0), heard(0, next, ms_later)], bursty).is_empty()
}

test is_unclear_after_1 {
  // It follows, or only just doesn't.
  2, 5000    => false
  2, -1000   => false
  2, -1001   => true
  11, 8000   => false
  11, 7999   => true
  1, 254_000 => false
  1, 253_999 => true
  // The counters are close, or only just aren't.
  11, 4000   => true
  11, 3999   => false
  247, 4000  => true
  247, 3999  => false
  247, -4000 => true
  247, -3999 => false
}

test "a counter that's listed twice is unclear at a varying pace too" {
  expect unclear_in([heard(0, 0, 100_000), heard(0, 99, 101_000), heard(0, 0, 106_000)], bursty)
    == [(94, 112, [0])]
}

test "slowing and pausing are never unclear, if the pace varies" (seed: u32) {
  expect find_unclear(Sky(seed, stations: 8, restarts: false, pace: :varying).reception).is_empty()
}
