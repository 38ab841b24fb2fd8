import random
import ./made_up/wrong_clocks { Receipt }
import ./helpers { aurora, bursty, heard, pass }
import ./made_up/right_clocks { Sky }
import ./ties { Position }

fn runs_of(sightings: [Sighting], satellite: Satellite = aurora) -> List<Run> {
  find(satellite, frames.group(sightings, satellite.tolerance))
}

// Each run as "FIRST-LAST wWRAPS", and then each of its gaps as "[FIRST-LAST FRAMES]".
fn outline(sightings: [Sighting]) -> List<Text> {
  runs_of(sightings).map(run => {
    gaps = run.gaps.map(gap => " [{gap.first}-{gap.last} {gap.frames}]")
    "{run.first.counter}-{run.last.counter} w{run.wraps}{gaps.join("")}"
  })
}

test "overlapping passes make one run across a wrap" {
  expect outline([]).is_empty()
  expect outline(pass(0, 250, 258, 0) + pass(1, 254, 262, 5500)) == ["250-6 w1"]
}

test "rough times can put a frame ahead of an earlier one" {
  expect outline([heard(0, 0, 0), heard(1, 255, 500)]) == ["255-0 w1"]
}

test "a gap can be longer than a lap" {
  expect outline(pass(0, 250, 255, 0) + pass(1, 773, 780, 523_000)) == ["250-12 w3 [0-4 517]"]
}

test "a restart begins a new run, and isn't a gap" {
  expect outline(pass(0, 50, 59, 0) + pass(1, 0, 9, 9000)) == ["50-59 w0", "0-9 w0"]
}

test "a later run that happens to fit an ended one only continues it if a download spans both" {
  earlier = pass(0, 50, 59, 0) + pass(0, 0, 9, 10_000)
  expect outline(earlier + pass(1, 0, 9, 206_000)) == ["50-59 w0", "0-9 w0", "0-9 w0"]
  expect outline(earlier + pass(0, 0, 9, 206_000)) == ["50-9 w1 [60-255 196]", "0-9 w0"]
}

test "a run joins the one that was heard last, and on a tie the one that began first" {
  rest = [heard(0, 100, 10_000), heard(0, 22, 20_000)]
  expect outline(pass(0, 0, 2, 0) + pass(1, 5, 7, 1000) + rest)
    == ["0-2 w0", "5-22 w0 [8-21 14]", "100-100 w0"]
  expect outline(pass(0, 0, 2, 0) + pass(1, 5, 6, 1000) + rest)
    == ["0-22 w0 [3-21 19]", "5-6 w0", "100-100 w0"]
}

test "runs join by the ends that the preview shows, even if other frames were heard nearer" {
  earlier = [heard(0, 1, 1000), heard(1, 0, 1500)]
  expect outline(earlier + [heard(0, 10, 9000)]) == ["0-10 w0 [2-9 8]"]
}

test "rough times at a gap's edge don't let a stray frame hide it" {
  // Frame 0 was heard after frame 1. The next is in its file alone, or in step with it alone.
  run = [heard(0, 1, 1000), heard(1, 0, 1500), each(heard(1, 10, 10_000), heard(0, 10, 13_000))]
  expect outline(run) == ["0-10 w0 [2-9 8]"]
  expect outline(run + [heard(2, 100, 6000)]) == ["0-10 w0 [2-9 8]", "100-100 w0"]
}

test "a station whose clock is wrong gets a run of its own" {
  expect outline(pass(0, 0, 40, 0) + pass(1, 0, 20, 10_000)) == ["0-40 w0", "0-20 w0"]
}

test "so does one that's just beyond the tolerance for a whole pass" {
  a = List.filled_by(600, at => heard(0, u8.wrap(at), at * 1000 + at % 3 * 750))
  b = a.map(each => Sighting { ..each, file: 1, time: each.time + 3s })
  expect outline(a + b) == ["0-87 w2", "0-87 w2"]
}

test "each station keeps its run when both begin a new download by their own clocks" {
  a = pass(0, 0, 8, 0) + [heard(0, 9, 9500), heard(1, 10, 11_000)] + pass(1, 11, 20, 11_500)
  b = pass(2, 0, 7, 3000) + [heard(3, 8, 11_500)] + pass(3, 9, 20, 12_500)
  expect outline(a + b) == ["0-20 w0", "0-20 w0"]
}

test "frames heard meanwhile count the laps, if a slow drift adds up to one in a download's silence" {
  drifting = List.filled_by(1025, at => heard(0, u8.wrap(at), at * 1250))
  sparse = [heard(1, 0, 0), heard(1, 0, 1_280_000), heard(1, 1, 1_281_250)]
  expect outline(drifting + sparse) == ["0-1 w4"]
}

test "a station's download fills a gap in its other one, though it has another clock's copies" {
  b = pass(1, 0, 1, 3000) + pass(2, 2, 3, 4000) + pass(1, 4, 5, 7000)
  expect outline(pass(0, 0, 5, 0) + b) == ["0-5 w0"]
}

test "but one with the same frames by another clock doesn't" {
  b = pass(1, 0, 1, 3000) + pass(1, 4, 5, 7000)
  c = pass(2, 0, 1, 0) + pass(2, 2, 5, 3500).first_items(2)
  expect outline(pass(0, 0, 5, 0) + b + c) == ["0-5 w0", "0-5 w0 [2-3 2]"]
}

test "a stray doesn't hide a gap whose edges the preview shows by different clocks" {
  a = [heard(0, 0, 0), heard(0, 1, 1000)]
  b = [heard(1, 1, 3000), heard(1, 100, 10_000), heard(1, 20, 23_000), heard(1, 21, 24_000)]
  expect outline(a[..] + b) == ["0-21 w0 [2-19 18]", "100-100 w0"]

  // By the other clock, the frames after the gap are heard first.
  late = [
    heard(1, 0, 4000),
    heard(1, 100, 5000),
    heard(1, 2, 5750),
    heard(1, 200, 6000),
    heard(1, 3, 6500),
  ]
  expect outline(late[..] + [heard(0, 2, 3750)]) == ["0-3 w0 [1-1 1]", "100-100 w0", "200-200 w0"]
}

test "nor one whose edges another clock has too" {
  a = [heard(0, 2, 5000), heard(0, 3, 6250), heard(0, 100, 10_000), heard(0, 10, 13_750)]
  others = [heard(1, 2, 7500), heard(1, 10, 15_500)]
  expect outline(a[..] + others) == ["2-10 w0 [4-9 6]", "100-100 w0"]
}

test "slow drift doesn't look like a restart" {
  expect outline(List.filled_by(1000, at => heard(0, u8.wrap(at), at * 1010))) == ["0-231 w3"]
}

test "the gaps are just the frames that no station received" (seed: u32) {
  sky = Sky(seed, stations: 4, restarts: false)
  numbers = sky.all_frames().keys().map(frame => frame.number).sorted()
  var missing = List<(i128, Int)>()
  for at in 1..numbers.size {
    count = numbers[at] - numbers[at - 1] - 1
    if count > 0 { missing.push((count, (numbers[at - 1] + 1) % 32)) }
  }

  found = runs_of(sky.reception.sightings, sky.reception.satellite)
  expect found.size == min(numbers.size, 1) and found.sum(run => run.frames) == numbers.size
  expect found.flat_map(run => run.gaps.map(gap => (gap.frames, Int(gap.first)))) == missing
}

test "a varying satellite makes one run, whose gaps are true to what was sent" (seed: u32) {
  sky = Sky(seed, stations: each(2, 6), restarts: false, pace: :varying)
  var heard_at = Map<Int, Moment>()
  for at, sent in sky.files.flat_map(file => file) {
    time = sky.reception.sightings[at].time
    heard_at[sent.number] = min(time, heard_at.get(sent.number) else time)
  }

  numbers = heard_at.keys().sorted()
  found = runs_of(sky.reception.sightings, sky.reception.satellite)
  expect found.size == min(numbers.size, 1) and found.sum(run => run.frames) == numbers.size
  var unmatched = found.flat_map(run => run.gaps)
  for at in 1..numbers.size {
    (from, to) = (numbers[at - 1], numbers[at])
    if unmatched.first()?.after == heard_at[from] and unmatched.first()?.before == heard_at[to] {
      gap = unmatched.remove(0)
      expect gap.first == (from + 1) % 32 and gap.last == (to - 1) % 32
      expect gap.frames == (to - from - 1) % 32
      expect gap.frames == to - from - 1 or gap.may_hide_laps
    } else {
      expect to == from + 1
    }
  }

  expect unmatched.is_empty()
}

test "no stray frames hide a gap that one download has frames on both sides of" (seed: u32) {
  var rng = random.new(seed)
  for _ in 0..20 {
    // The times are as rough as the tolerance allows, and each download has only a few frames.
    var numbers: List<Int> = [rng.below(256)]
    for at in 0..12 {
      numbers.push(numbers[at] + 1 + rng.below([1, 1, 10, 600][rng.below(4)]))
    }

    run = numbers.map(
      number => heard(rng.below(6), u8.wrap(number), number * 1000 + rng.below(2001))
    )

    strays = List.filled_by(rng.below(30), _ => {
      second = numbers[rng.below(numbers.size)] + rng.below(12)
      heard(rng.below(8), u8.wrap(second + 5 + rng.below(246)), second * 1000)
    })

    gaps = runs_of(run + strays).flat_map(found => found.gaps)
    for at in 1..run.size {
      missing = numbers[at] - numbers[at - 1] - 1
      if missing > 0 and run[..at].any(a => run[at..].any(b => a.file == b.file)) {
        expect gaps.has(Gap {
          frames: missing,
          first: (numbers[at - 1] + 1) % 256,
          last: (numbers[at] - 1) % 256,
          after: run[at - 1].time,
          before: run[at].time,
        })
      }
    }
  }
}

test "nor do strays that no frames fit, if the pace varies" (seed: u32) {
  var rng = random.new(seed)
  satellite = Satellite { ..bursty, tolerance: 4s }
  for _ in 0..100 {
    var run = List<Sighting>(), number = 0, ms = 0
    for _ in 0..8 {
      advance = 1 + rng.below(2)
      number += advance
      ms += advance * 1000 + rng.below([1, 1, 3000][rng.below(3)])
      run.push(heard(rng.below(5), u8(number), ms + rng.below(4001)))
    }

    strays = List.filled_by(rng.below(20), _ => {
      heard(rng.below(7), u8(100 + rng.below(80)), rng.below(ms + 4000))
    })

    shown = runs_of(run + strays, satellite).flat_map(found => found.gaps)
    for at in 1..run.size {
      if not run[..at].any(a => run[at..].any(b => a.file == b.file)) { continue }
      for missed in run[at - 1].counter + 1..run[at].counter {
        expect shown.any(gap => gap.first <= missed <= gap.last)
      }
    }
  }
}

test "however many strays share its coarse times, a run shows as it does alone" (seed: u32) {
  var rng = random.new(seed)
  satellite = Satellite { ..aurora, wraps_at: 1 << 20, frame_interval: 1_000_000, tolerance: 1s }
  var run = List<Sighting>(), number = -rng.below(3000)
  for _ in 0..2 + rng.below(30) {
    second = heard(0, 0, (number + 500).floor_div(1000) * 1000)
    run.push(Sighting { ..second, counter: number.floor_mod(satellite.wraps_at) })
    number += 1 + rng.below([1, 100, 3000][rng.below(3)])
  }

  strays = List.filled_by(rng.below(1000), _ => {
    Sighting {
      ..run[rng.below(run.size)],
      file: rng.below(2),
      counter: 100_000 + rng.below(800_000),
    }
  })

  [alone] = runs_of(run, satellite) else panic("its frames are all in step")
  expect runs_of(run + strays, satellite).has(alone)
}

fn is_called_missing(number: Int, found: [Run]) -> Bool {
  found.any(run => run.gaps.any(gap => (number - gap.first).floor_mod(256) < gap.frames))
}

fn is_inside_a_download(number: Int, receipts: [Receipt]) -> Bool {
  receipts.any(a => {
    receipts.any(b => a.number < number < b.number and a.sighting.file == b.sighting.file)
  })
}

test "no wrong clock hides a download's gap, or loses a frame that every station has" (seed: u32) {
  var rng = random.new(seed)
  for _ in 0..100 {
    stations = 2 + rng.below(3)
    numbers = wrong_clocks.draw_pass(edit rng)
    receipts = wrong_clocks.draw_receipts(edit rng, numbers, stations)
    found = runs_of(receipts.map(each => each.sighting))
    for number in numbers[0]..=numbers[numbers.size - 1] {
      copies = receipts.count(each => each.number == number)
      if copies == stations { expect not is_called_missing(number, found) }
      if copies == 0 and is_inside_a_download(number, receipts) {
        expect is_called_missing(number, found)
      }
    }
  }
}

test "stations that hear one pass but have no copies in common each show as they do alone" (
  seed: u32,
) {
  var rng = random.new(seed)
  for _ in 0..100 {
    numbers = wrong_clocks.draw_pass(edit rng)
    var downloads = List.filled(2 + rng.below(3), List<Sighting>())
    step_ms = 2250 + 250 * rng.below(8)
    heard_by_all = numbers[rng.below(numbers.size)]
    for number in numbers {
      ms = number * 1000 + 250 * rng.below(9)
      for file, edit download in downloads {
        if number == heard_by_all or rng.below(4) > 0 {
          download.push(heard(file, u8.wrap(number), ms + file * step_ms))
        }
      }
    }

    together = runs_of(downloads.flat_map(download => download))
    expect together.size == downloads.size
    for download in downloads { expect together.has(runs_of(download)[0]) }
  }
}

// The link that gives a frame this position in a strand, if some run has that strand.
fn model_home(strands: Strands, runs: [Members], member: Numbered, wanted: Position) -> Link? {
  for run, members in runs {
    last = members.last_where(each => strands.positions[each.frame].strand == wanted.strand)
      else continue
    further = wanted.number - strands.positions[last.frame].number
    return Link { run, shift: last.number + further - member.number }
  }

  none
}

// A slow model of joining, which tries every earlier run and every download.
fn model_link(
  satellite: Satellite,
  all: [Frame],
  strands: Strands,
  runs: [Members],
  piece: Members,
) -> Link? {
  positions = strands.positions
  if model_home(strands, runs, piece[0], positions[piece[0].frame]) is some(link) { return link }
  is_barred = runs.map(members => {
    held = members.map(member => positions[member.frame].strand)
    piece.any(member => {
      strand = strands.all[positions[member.frame].strand]
      strand.rivals.any(rival => held.has(rival))
        and not strand.kin.any(zero => held.has(zero.strand))
    })
  })

  for is_by_count in [true, false] {
    ordered = (runs + [piece]).map(members => {
      members.sorted_by(
        each => (if is_by_count { each.number } else { 0 }, all[each.frame].time(), each.frame)
      )
    })

    first = ordered[runs.size][0]
    to = all[first.frame].sightings[0]
    var links = List<(Duration, Size, i128)>()
    for run, members in ordered[..runs.size] {
      last = members[members.size - 1]
      from = all[last.frame].sightings[0]
      step = counter.step(satellite, from, to)
      if is_barred[run] or to.time <= from.time or not step.is_on_time(satellite) { continue }
      before = all.filter(frame => frame.time() <= from.time).flat_map(frame => frame.holders())
      after = all.filter(frame => frame.time() >= to.time).flat_map(frame => frame.holders())
      if before.any(file => after.has(file)) {
        links.push((to.time - from.time, run, last.number + step.frames - first.number))
      }
    }

    if links.min() is some((_, run, shift)) { return Link { run, shift } }
  }

  for member in piece {
    position = positions[member.frame]
    for zero in strands.all[position.strand].kin {
      wanted = Position { ..zero, number: zero.number + position.number }
      if model_home(strands, runs, member, wanted) is some(link) { return link }
    }
  }

  none
}

test "runs are joined as the slow model joins them" (seed: u32) {
  var rng = random.new(seed)
  satellite = Satellite { ..aurora, wraps_at: 16 }
  sightings = List.filled_by(rng.below(60), _ => {
    burst = rng.below(12)
    heard((burst + rng.below(2)) / 4, u8(rng.below(16)), burst * 7000 + rng.below(6) * 500)
  })

  all = frames.group(sightings, satellite.tolerance)
  var runs = List<List<Numbered>>()
  strands = Strands(satellite, all)
  for piece in unwrap(satellite, all, strands).map(each => each.members) {
    match model_link(satellite, all, strands, runs, piece) {
      none => runs.push(piece)
      some(link) =>
        runs[link.run] += piece.map(each => Numbered { ..each, number: each.number + link.shift })
    }
  }

  expect join(satellite, all, strands, unwrap(satellite, all, strands)) == runs
}

test "every frame is in one run, whatever its counter and time" (
  satellite: Satellite,
  sightings: List<Sighting>,
) {
  all = frames.group(sightings, satellite.tolerance)
  expect find(satellite, all).sum(run => run.frames) == all.size
}
