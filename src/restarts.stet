// Finds the restarts that the rough times can't keep apart.
//
// Usually a restart moves the counter a long way, so that frames with one counter value are far
// apart in time. After one that moves it only a little, such as the second of two quick reboots,
// a frame from before and one from after can pass for copies of each other. So can frames from
// two laps, if the times are too coarse, and that's treated as a restart too.
import ./counter
import ./frames { Reception, Sighting }
import ./satellites { Satellite, nanoseconds }

// Two frames can pass for each other if they were sent within two tolerances, since either time may
// be out. Measuring that by a rough time adds a third.
const reach = 3

// A period whose frames may be from either side of a restart, and the files that have any of them.
pub data Unclear { from: Moment, to: Moment, files: List<Size> = [] }

// The counter advances in step with the times, or no faster than that if the pace varies.
spec fn look_ordinary(satellite: Satellite, first: Sighting, second: Sighting) -> Bool {
  step = counter.step(satellite, first.stamp(), second.stamp())
  match satellite.pace {
    :steady => step.frames > 0 and step.slip <= satellite.tolerance.micros() * 1000
    :varying => counter.follows(satellite, first, second)
  }
}

// It has its own 3 and not `reach`, so that a slip in that can't change the claims too.
spec fn is_small_jump(satellite: Satellite, first: Sighting, second: Sighting) -> Bool {
  margin = 3 * satellite.tolerance.micros() * 1000
  match satellite.pace {
    :steady => counter.step(satellite, first.stamp(), second.stamp()).slip <= margin
    :varying => {
      back = (first.counter - second.counter).floor_mod(satellite.wraps_at)
      apart = (second.time.micros() - first.time.micros()).abs() * 1000
      min(back, satellite.wraps_at - back) * satellite.frame_interval <= apart + margin
    }
  }
}

// The rule in NOTES.md, for two good rows that follow each other.
spec fn show_unclear_restart(satellite: Satellite, first: Sighting, second: Sighting) -> Bool {
  first.file == second.file
    and not look_ordinary(satellite, first, second)
    and is_small_jump(satellite, first, second)
}

spec fn casts_doubt(satellite: Satellite, first: Sighting, second: Sighting, time: Moment) -> Bool {
  margin = 3 * satellite.tolerance.micros()
  show_unclear_restart(satellite, first, second)
    and min(first.time, second.time).micros() - margin <= time.micros()
    and time.micros() <= max(first.time, second.time).micros() + margin
}

spec fn is_near_jump(time: Moment, reception: Reception) -> Bool {
  any at in 1..reception.sightings.size {
    casts_doubt(reception.satellite, reception.sightings[at - 1], reception.sightings[at], time)
  }
}

spec fn are_close(satellite: Satellite, a: Moment, b: Moment) -> Bool {
  (a.micros() - b.micros()).abs() <= 3 * satellite.tolerance.micros()
}

// The rule in NOTES.md, for any two good rows.
spec fn show_repeat(satellite: Satellite, first: Sighting, second: Sighting) -> Bool {
  first.file == second.file
    and first.counter == second.counter
    and are_close(satellite, first.time, second.time)
}

spec fn is_near_repeat(time: Moment, reception: Reception) -> Bool {
  any i, first in reception.sightings {
    any j, second in reception.sightings {
      i != j
        and show_repeat(reception.satellite, first, second)
        and are_close(reception.satellite, first.time, time)
    }
  }
}

pub spec fn is_near_unclear_restart(time: Moment, reception: Reception) -> Bool {
  is_near_jump(time, reception) or is_near_repeat(time, reception)
}

spec fn is_during(time: Moment, periods: [Unclear]) -> Bool {
  any period in periods { period.from <= time <= period.to }
}

spec fn are_apart(periods: [Unclear]) -> Bool {
  (every period in periods { period.from <= period.to }) and every j in 0..periods.size {
    every i in 0..j { periods[i].to < periods[j].from }
  }
}

spec fn lists_files(period: Unclear, sightings: [Sighting]) -> Bool {
  (every a in sightings {
    if period.from <= a.time <= period.to { period.files.has(a.file) }
  })
    and every file in period.files {
      any a in sightings { a.file == file and period.from <= a.time <= period.to }
    }
}

// The periods are just the times near an unclear restart, each with just the files that have a
// frame in it.
pub spec fn describe(periods: [Unclear], reception: Reception) -> Bool {
  (every time: Moment {
    is_during(time, periods) == is_near_unclear_restart(time, reception)
  }) and every period in periods { lists_files(period, reception.sightings) }
}

// Whether two frames that one station received in a row show such a restart.
fn is_unclear(satellite: Satellite, first: Sighting, second: Sighting) -> Bool {
  claim result
    == (not look_ordinary(satellite, first, second) and is_small_jump(satellite, first, second))

  margin = reach * nanoseconds(satellite.tolerance)
  match satellite.pace {
    :steady => {
      step = counter.step(satellite, first.stamp(), second.stamp())
      is_ordinary = step.frames > 0 and step.is_on_time(satellite)
      not is_ordinary and step.slip <= margin
    }
    :varying => {
      forward = counter.advance(satellite, first, second)
      distance = i128(min(forward, satellite.wraps_at - forward))
      apart = nanoseconds(second.time - first.time).abs()
      not counter.follows(satellite, first, second)
        and distance * satellite.frame_interval <= apart + margin
    }
  }
}

// A period for each two rows that follow each other, and show an unclear restart.
fn periods_of_jumps(reception: Reception) -> List<Unclear> {
  claim every period in result { period.from <= period.to and period.files.is_empty() }
  claim every time: Moment { is_during(time, result) == is_near_jump(time, reception) }

  Reception { satellite, sightings } = reception
  margin = satellite.tolerance * reach
  var periods = List<Unclear>()
  for at in 1..sightings.size {
    invariant every time: Moment {
      is_during(time, periods) == any done in 1..at {
        casts_doubt(satellite, sightings[done - 1], sightings[done], time)
      }
    }

    first = sightings[at - 1]
    second = sightings[at]
    if first.file == second.file and is_unclear(satellite, first, second) {
      from = min(first.time, second.time) - margin
      periods.push(Unclear { from, to: max(first.time, second.time) + margin })
    }
  }

  periods
}

spec fn is_no_later(a: Sighting, b: Sighting) -> Bool {
  a.file < b.file
    or (a.file == b.file
      and (a.counter < b.counter or (a.counter == b.counter and a.time <= b.time)))
}

spec fn is_ordering(rows: [Size], sightings: [Sighting]) -> Bool {
  (every row in rows { row < sightings.size })
    and (every row in 0..sightings.size { rows.has(row) })
    and every j in 0..rows.size {
      every i in 0..j {
        rows[i] != rows[j] and is_no_later(sightings[rows[i]], sightings[rows[j]])
      }
    }
}

// The sightings' positions, so ordered that one file's rows for one counter come together.
fn rows_by_counter(sightings: [Sighting]) -> List<Size> {
  claim is_ordering(result, sightings)

  var rows: List<Size> = List.filled_by(sightings.size, row => row)
  rows.sort_by(row => (sightings[row].file, sightings[row].counter, sightings[row].time))
  rows
}

spec fn is_near_neighbors(time: Moment, reception: Reception, rows: [Size], at: Int) -> Bool {
  first = reception.sightings[rows[at - 1]]
  second = reception.sightings[rows[at]]
  show_repeat(reception.satellite, first, second)
    and (are_close(reception.satellite, first.time, time)
      or are_close(reception.satellite, second.time, time))
}

// In that order, it's enough to compare each row with the next.
proof fn repeats_are_neighbors(time: Moment, reception: Reception, rows: [Size]) {
  require is_ordering(rows, reception.sightings)
  claim is_near_repeat(time, reception)
    == any at in 1..rows.size { is_near_neighbors(time, reception, rows, at) }
}

// A period for each counter that one index lists again sooner than a lap allows.
fn periods_of_repeats(reception: Reception) -> List<Unclear> {
  claim every period in result { period.from <= period.to and period.files.is_empty() }
  claim every time: Moment { is_during(time, result) == is_near_repeat(time, reception) }

  Reception { satellite, sightings } = reception
  margin = satellite.tolerance * reach
  rows = rows_by_counter(sightings)
  var periods = List<Unclear>()
  for at in 1..rows.size {
    invariant every time: Moment {
      is_during(time, periods)
        == any done in 1..at { is_near_neighbors(time, reception, rows, done) }
    }

    first = sightings[rows[at - 1]]
    second = sightings[rows[at]]
    if first.file == second.file
        and first.counter == second.counter
        and second.time - first.time <= margin {
      periods.push(Unclear { from: first.time - margin, to: second.time + margin })
    }
  }

  prove every time: Moment { is_during(time, periods) == is_near_repeat(time, reception) } by {
    repeats_are_neighbors(time, reception, rows)
  }

  periods
}

fn merged(take periods: List<Unclear>) -> List<Unclear> {
  proved require every period in periods { period.from <= period.to and period.files.is_empty() }
  claim are_apart(result) and every period in result { period.files.is_empty() }
  claim every time: Moment { is_during(time, result) == is_during(time, old periods) }

  periods.sort_by(period => period.from)
  var apart = List<Unclear>()
  for at, period in periods {
    invariant every each in apart {
      every later in at..periods.size { each.from <= periods[later].from }
    }

    invariant every time: Moment { is_during(time, apart) == is_during(time, periods[..at]) }

    if edit apart.last() is some(last) and period.from <= last.to {
      last.to = max(last.to, period.to)
    } else {
      apart.push(period)
    }
  }

  apart
}

pub fn find_unclear(reception: Reception) -> List<Unclear> {
  claim describe(result, reception)
  claim are_apart(result)

  var periods = merged(periods_of_jumps(reception) + periods_of_repeats(reception))
  spec bare = periods
  for done, sighting in reception.sightings {
    // Only the periods' files change, and they're right for the sightings so far.
    invariant periods.size == bare.size and every i, each in periods {
      each.from == bare[i].from
        and each.to == bare[i].to
        and lists_files(each, reception.sightings[..done])
    }

    at = periods.partition_point(period => period.to < sighting.time)
    edit period = periods.get(at) else continue
    if period.from <= sighting.time and period.files.last() != sighting.file {
      period.files.push(sighting.file)
    }
  }

  periods
}

// Slowing or pausing never makes an unclear restart, if each index lists its frames in the order
// that they were sent.
pub proof fn pauses_are_clear(reception: Reception, time: Moment) {
  spec satellite = reception.satellite
  spec rows = reception.sightings

  require satellite.pace is :varying
  require every j in 0..rows.size {
    every i in 0..j {
      if rows[i].file == rows[j].file {
        any laps: counter.Laps { counter.counts_on(satellite, rows[i], rows[j], laps) }
      }
    }
  }

  // satellites.csv is refused otherwise.
  require satellite.lap_time() > 4 * nanoseconds(satellite.tolerance)

  claim not is_near_unclear_restart(time, reception)
}

spec fn are_in_one_run(
  satellite: Satellite,
  from: Sighting,
  to: Sighting,
  laps: counter.Laps,
) -> Bool {
  sent = counter.frames_after(satellite, from.stamp(), to.stamp(), laps)
  match satellite.pace {
    :steady => counter.are_in_step(satellite, from, to, laps)
    :varying => sent >= 0 and counter.has_time_for(satellite, from, to, sent)
  }
}

// The harm that all this has to prevent. Say that the satellite restarted between two rows of an
// index. If a frame from before and one from after could pass for copies, then either the rows look
// like any others, or both frames are near an unclear restart. So three tolerances are enough.
pub proof fn lookalikes_are_in_doubt(
  reception: Reception,
  at: Size,
  earlier: Sighting,
  later: Sighting,
  earlier_laps: counter.Laps,
  later_laps: counter.Laps,
) {
  require 0 < at < reception.sightings.size

  spec satellite = reception.satellite
  spec first = reception.sightings[at - 1]
  spec second = reception.sightings[at]
  spec tolerance = satellite.tolerance.micros()

  require first.file == second.file

  // Each frame is from the same run as one row, and so was sent on that side of the other row.
  require are_in_one_run(satellite, earlier, first, earlier_laps)
  require are_in_one_run(satellite, second, later, later_laps)
  require earlier.time.micros() <= second.time.micros() + tolerance
  require later.time.micros() >= first.time.micros() - tolerance

  require frames.coincide(earlier, later, satellite.tolerance)

  claim look_ordinary(satellite, first, second)
    or (is_near_unclear_restart(earlier.time, reception)
      and is_near_unclear_restart(later.time, reception))

  // From one row to the other by way of the two frames, each of three steps slips by a tolerance.
  spec across =
    counter.frames_after(satellite, first.stamp(), second.stamp(), -earlier_laps - later_laps)
  match satellite.pace {
    :steady => {
      prove counter.slip_after(satellite, first.stamp(), second.stamp(), across)
        <= 3 * tolerance * 1000
    }
    :varying => {
      // The counter went back by just what the two runs counted between the rows and the frames.
      prove -across * satellite.frame_interval
        <= (first.time.micros() - second.time.micros() + 3 * tolerance) * 1000
      prove (first.counter - second.counter).floor_mod(satellite.wraps_at) <= -across
    }
  }

  prove is_small_jump(satellite, first, second)
}
