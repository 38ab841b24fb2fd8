import ./helpers { aurora }

pub fn runs_of(sightings: [Sighting], satellite: Satellite = aurora) -> List<Run> {
  find(satellite, frames.group(sightings, satellite.tolerance))
}

// Each run as "FIRST-LAST wWRAPS", and then each of its gaps as "[FIRST-LAST FRAMES]".
pub fn outline(sightings: [Sighting]) -> List<Text> {
  runs_of(sightings).map(run => {
    gaps = run.gaps.map(gap => " [{gap.first}-{gap.last} {gap.frames}]")
    "{run.first.counter}-{run.last.counter} w{run.wraps}{gaps.join("")}"
  })
}

test "every frame is in one run, whatever its counter and time" (
  satellite: Satellite,
  sightings: List<Sighting>,
) {
  all = frames.group(sightings, satellite.tolerance)
  expect find(satellite, all).sum(run => run.frames) == all.size
}
