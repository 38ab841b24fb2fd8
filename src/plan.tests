import ./helpers { aurora, heard, pass }
import ./made_up/right_clocks { Sky }
import ./satellites { Pace }

fn kept_of(file_count: Size, sightings: [Sighting]) -> List<Bool> {
  make([Reception { satellite: aurora, sightings }], List.filled(file_count, 1)).kept
}

test "a pass that others overlap is redundant, across a wrap and with rough times" {
  sightings = pass(0, 250, 258, 0) + pass(1, 254, 262, 5000) + pass(2, 259, 270, 8500)
  expect kept_of(3, sightings) == [true, false, true]
}

test "a file with no good frame is redundant" {
  expect kept_of(2, pass(1, 0, 3, 0)) == [false, true]
}

test "the same counters and bytes don't stand in from another lap or restart" {
  expect kept_of(2, pass(0, 0, 9, 0) + pass(1, 0, 9, 256_000)) == [true, true]
  expect kept_of(2, pass(0, 0, 9, 0) + pass(1, 0, 9, 12_000)) == [true, true]
}

test "the same counters and bytes don't stand in from another satellite" {
  boreas = Satellite { ..aurora, name: "BOREAS" }
  receptions = [
    Reception { satellite: aurora, sightings: pass(0, 0, 9, 0) },
    Reception { satellite: boreas, sightings: pass(1, 0, 9, 0) },
  ]
  expect make(receptions, [1, 1]).kept == [true, true]
}

test "files on each side of a restart are redundant beside one that spans it" {
  spanning = pass(0, 50, 59, 0) + pass(0, 0, 9, 10_000)
  expect kept_of(3, spanning + pass(1, 50, 59, 900) + pass(2, 0, 9, 9100)) == [true, false, false]
}

test "a frame from before a quick restart doesn't stand in for one from after it" {
  // File 0 missed counter 1 in the first boot, and its copy from the second looks the same.
  both = [heard(0, 0, 0), heard(0, 0, 2000), heard(0, 1, 3000)]
  expect kept_of(2, both + [heard(1, 1, 1000)]) == [true, true]
}

test "a frame doesn't stand in across a quick restart that has a stray row in its middle" {
  both = [heard(0, 0, 0), heard(0, 99, 1000), heard(0, 0, 2000), heard(0, 1, 3000)]
  expect kept_of(2, both + [heard(1, 1, 1000)]) == [true, true]
}

test "one lap doesn't stand in for two that were given the same time" {
  one_lap = List.filled_by(256, at => heard(0, u8(at), 0))
  two_laps = List.filled_by(512, at => heard(1, u8.wrap(at), 0))
  expect make([Reception { satellite: aurora, sightings: one_lap + two_laps }], [256, 512]).kept[1]
}

test "every file with a copy of a disputed frame stays, even if it's outvoted" {
  agreeing = pass(0, 0, 9, 0) + pass(1, 0, 9, 0) + pass(2, 0, 4, 0)
  expect kept_of(4, agreeing + [heard(3, 5, 5000, contents: 1)]) == [true, true, false, true]
}

test "a long chain of passes gets the fewest files, however often the counter wraps" {
  // Each frame is in two files in a row, and the odd ones are enough, though they're larger.
  var sightings = List<Sighting>()
  for file in 0..=60 {
    first = max(file - 1, 0) * 100
    sightings += pass(file, first, min(file + 1, 60) * 100 - 1, first * 1000)
  }

  sizes: List<Size> = List.filled_by(61, file => 1 + file % 2)
  expect make([Reception { satellite: aurora, sightings }], sizes).kept
    == List.filled_by(61, file => file % 2 == 1)
}

fn kept_under(sky: Sky) -> List<Bool> { make([sky.reception], List.filled(sky.files.size, 1)).kept }

test "no frame that was really sent is lost, however the satellite restarts" (seed: u32) {
  sky = Sky(seed, stations: 12, restarts: true, pace: each(Pace.all))
  expect sky.frames_in(kept_under(sky)) == sky.all_frames()
}

test "no frame is lost when an index shows that the times can't tell laps apart" (seed: u32) {
  sky = Sky(seed, stations: 4, restarts: false).with_coarse_times()
  expect sky.frames_in(kept_under(sky)) == sky.all_frames()
}

test "no smaller set of files has every frame that was really received" (seed: u32) {
  sky = Sky(seed, stations: 7, restarts: false, pace: each(Pace.all))
  kept = kept_under(sky)
  everything = sky.all_frames()
  expect sky.frames_in(kept) == everything
  for subset in 0..1 << 7 {
    other = List.filled_by(7, file => ((subset >> file) & 1) == 1)
    if other.count(stays => stays) < kept.count(stays => stays) {
      expect sky.frames_in(other) != everything
    }
  }
}
