import ./helpers { aurora, heard }

fn unclear_in(sightings: [Sighting]) -> List<(Int, Int, List<Size>)> {
  find_unclear(Reception { satellite: aurora, sightings })
    .map(period => (period.from.seconds(), period.to.seconds(), period.files))
}

test "wraps, lost frames and an ordinary restart are all clear" {
  expect unclear_in([]).is_empty()
  expect unclear_in([
    heard(0, 255, 0),
    heard(0, 0, 1000),
    heard(0, 90, 92_000),
    heard(0, 0, 95_000),
  ]).is_empty()
}

test "one file's end says nothing about the next file's start" {
  expect unclear_in([heard(0, 1, 1000), heard(1, 0, 0)]).is_empty()
}

test "a counter that steps back a little casts doubt on every file with a frame near it" {
  expect unclear_in([
    heard(0, 1, 100_000),
    heard(0, 0, 101_000),
    heard(1, 250, 93_999),
    heard(2, 251, 94_000),
    heard(3, 6, 107_000),
    heard(4, 7, 107_001),
  ]) == [(94, 107, [0, 2, 3])]
}

test "so does one that repeats, or falls a little behind its times" {
  expect unclear_in([heard(0, 0, 100_000), heard(0, 0, 100_000)]) == [(94, 106, [0])]
  expect unclear_in([heard(0, 0, 100_000), heard(0, 1, 107_000)]) == [(94, 113, [0])]
  expect unclear_in([heard(0, 0, 100_000), heard(0, 1, 107_001)]).is_empty()
}

test "so does one that an index lists again too soon, whatever rows are between" {
  start = [heard(0, 0, 100_000), heard(0, 99, 101_000)]
  expect unclear_in(start + [heard(0, 0, 106_000)]) == [(94, 112, [0])]
  expect unclear_in(start + [heard(0, 0, 94_000)]) == [(88, 106, [0])]
  expect unclear_in(start + [heard(0, 0, 106_001)]).is_empty()
  expect unclear_in(start + [heard(1, 0, 100_000)]).is_empty()
}

test "periods that overlap are merged, whatever their order" {
  expect unclear_in([
    heard(0, 0, 500_000),
    heard(0, 0, 500_000),
    heard(1, 0, 110_000),
    heard(1, 0, 110_000),
    heard(2, 40, 140_000),
    heard(2, 0, 100_000),
  ]) == [(94, 146, [1, 2]), (494, 506, [0])]
}
