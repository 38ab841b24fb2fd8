import ./helpers { heard }

fn holders_of_each(sightings: [Sighting]) -> List<List<Size>> {
  group(sightings, 2s).map(frame => frame.holders())
}

fn disagreements(sightings: [Sighting]) -> List<Disagreement?> {
  group(sightings, 2s).map(frame => frame.disagreement(2s))
}

test "copies with one counter and close times are one frame" {
  expect holders_of_each([]).is_empty()
  expect holders_of_each([heard(0, 7, 2000), heard(1, 8, 1000), heard(2, 7, 0)]) == [[0, 2], [1]]
  expect holders_of_each([heard(0, 7, 0), heard(0, 7, 0)]) == [[0]]
}

test "a counter that comes again later is another frame, even with the same bytes" {
  expect holders_of_each([heard(0, 7, 0), heard(1, 7, 2001)]) == [[0], [1]]
}

test "copies disagree if their bytes differ, or if any two are too far apart in time" {
  expect disagreements([heard(0, 7, 0), heard(1, 7, 2000)]) == [none]
  expect disagreements([heard(0, 7, 0), heard(1, 7, 0), heard(2, 7, 0, contents: 1)]) == [:bytes]
  expect disagreements([heard(0, 7, 0), heard(1, 7, 1500), heard(2, 7, 3000)]) == [:times]
}
