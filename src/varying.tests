import random
import ./helpers { bursty, frames_of, heard }

fn lined_up(satellite: Satellite, sightings: [Sighting]) -> List<List<Sighting>> {
  line_up(satellite, frames.group(sightings, satellite.tolerance)).map(run => frames_of(run))
}

// Each run's counters.
fn outline(sightings: [Sighting], satellite: Satellite = bursty) -> List<Text> {
  lined_up(satellite, sightings).map(run => run.map(frame => "{frame.counter}").join(" "))
}

test "a frame goes before those at a run's end that follow it" {
  expect outline([]).is_empty()
  expect outline([heard(0, 1, 0), heard(0, 255, 0), heard(0, 0, 0)]) == ["255 0 1"]
  expect outline([heard(0, 0, 0), heard(0, 6, 9000), heard(0, 5, 10_000)]) == ["0 5 6"]
  expect outline([heard(0, 0, 0), heard(0, 6, 9000), heard(0, 5, 10_001)]) == ["0 6", "5"]
}

test "a run that another interrupts is only open while a download spans its silence" {
  start = [heard(0, 0, 0), heard(1, 100, 5000)]
  expect outline(start + [heard(0, 1, 9000)]) == ["0 1", "100"]
  expect outline(start + [heard(1, 1, 9000)]) == ["0", "100", "1"]
}

test "a run that's only spanned from its latest frame takes a frame just to show a gap" {
  start = [heard(0, 1, 1000), heard(1, 0, 1500), heard(2, 100, 6000)]
  expect outline(start + [heard(1, 10, 10_000)]) == ["0 1 10", "100"]
  expect outline(start + [heard(1, 2, 10_000)]) == ["0 1", "100", "2"]
  expect outline(start + [heard(1, 110, 200_000)]) == ["0 1", "100 110"]

  after = [heard(0, 12, 1000), heard(1, 11, 1100), heard(2, 100, 1200)]
  rougher = Satellite { ..bursty, tolerance: 4s }
  expect outline(after + [heard(1, 9, 1300)], rougher) == ["9 11 12", "100"]
  expect outline(after + [heard(1, 10, 1300)], rougher) == ["11 12", "100", "10"]
}

test "a frame prefers an advance of 1, and then the run that took a frame last" {
  start = [heard(0, 15, 0), heard(0, 12, 5000)]
  expect outline(start + [heard(0, 16, 20_000)]) == ["15 16", "12"]
  expect outline(start + [heard(0, 17, 20_000)]) == ["15", "12 17"]
}

test "an advance of 1 doesn't favor a run that one download shows to be overtaken" {
  // In each of these, 16 fits every run.
  (first, next) = ([heard(0, 15, 0)], [heard(0, 16, 30_000)])
  expect outline(first + [heard(0, 5, 5000), heard(0, 6, 6000)] + next) == ["15", "5 6 16"]
  expect outline(first + [heard(1, 5, 5000), heard(1, 6, 6000)] + next) == ["15 16", "5 6"]
  expect outline(first + [heard(0, 5, 5000), heard(1, 6, 6000)] + next) == ["15 16", "5 6"]
  expect outline(first + [heard(0, 5, 5000), heard(0, 5, 6000)] + next) == ["15 16", "5"]
  expect outline(first + [heard(0, 5, 5000), heard(0, 0, 6000)] + next) == ["15 16", "5", "0"]

  // The two needn't be in a row, and any copy of a frame counts.
  apart = [heard(0, 5, 5000), heard(1, 6, 6000), heard(1, 7, 7000), heard(0, 7, 7500)]
  expect outline(first[..] + apart + next) == ["15", "5 6 7 16"]
}

test "a download's clear restarts divide its frames just as they were sent" (seed: u32) {
  var rng = random.new(seed), boots = List<List<Sighting>>(), ms = 0
  for _ in 0..2 + rng.below(4) {
    var received = List<Sighting>(), number = 0
    end = 5 + rng.below(40)
    while number < end {
      received.push(heard(0, u8(number), ms + rng.below(2001)))

      // It takes two frames to show that the old run is over.
      advance = if number < 4 { 1 } else { 1 + rng.below([1, 1, 10][rng.below(3)]) }
      number += advance
      ms += advance * 1000 + rng.below([1, 1, 8000][rng.below(3)])
    }

    boots.push(received)
    ms += 10_000
  }

  satellite = Satellite { ..bursty, wraps_at: 16384 }
  expect lined_up(satellite, boots.flat_map(received => received)) == boots
}

// A slow model of the rules in NOTES.md, which tries every run, place and download.
data Model {
  satellite: Satellite,
  all: [Frame],
  runs: List<List<Sighting>> = [],
  takers: List<Size> = [],
  // For each frame so far, the run that took it and the downloads that have it.
  history: List<(Size, List<Size>)> = [],
}

fn Model.advance(self, from: Sighting, to: Sighting) -> Int {
  to.counter - from.counter + if to.counter > from.counter { 0 } else { @satellite.wraps_at }
}

fn Model.follows(self, from: Sighting, to: Sighting, laps: Int = 0) -> Bool {
  (@advance(from, to) + laps * @satellite.wraps_at) * @satellite.frame_interval
    <= (to.time - from.time + @satellite.tolerance).micros() * 1000
}

fn Model.is_spanned(self, from: Moment, to: Moment) -> Bool {
  before = @all.filter(frame => frame.time() <= from).flat_map(frame => frame.holders())
  @all.any(frame => frame.time() >= to and frame.holders().any(file => before.has(file)))
}

fn Model.place(self, run: Size, frame: Sighting) -> Int {
  var place = Int(@runs[run].size)
  while place > 0 and @follows(frame, @runs[run][place - 1]) { place -= 1 }
  place
}

fn Model.last(self, run: Size) -> Sighting { @runs[run][@runs[run].size - 1] }

fn Model.would_hide_gap(self, run: Size, frame: Sighting) -> Bool {
  members = @runs[run]
  place = @place(run, frame)
  if 0 < place < members.size { return false }
  (from, to) = if place == 0 { (frame, members[0]) } else { (@last(run), frame) }
  (@advance(from, to) > 1 or @follows(from, to, laps: 1))
    and members.any(each => @is_spanned(each.time, frame.time))
}

fn Model.is_overtaken(self, run: Size) -> Bool {
  at = @history.find_last_where(((taker, _)) => taker == run) else panic("a run has a frame")
  @history[at].1.any(file => {
    since = @history[at + 1..].filter(((_, files)) => files.has(file))
    @takers.any(other => since.count(((taker, _)) => taker == other) >= 2)
  })
}

fn Model.add(edit self, frame: Sighting, holders: List<Size>) {
  fitting = @takers.filter(run => {
    place = @place(run, frame)
    place == 0 or @follows(@runs[run][place - 1], frame)
  })

  open = fitting.filter(run => @takers.last() == run or @is_spanned(@last(run).time, frame.time))
  able = if open.is_empty() { fitting.filter(run => @would_hide_gap(run, frame)) } else { open }
  next_in_line = able.filter(run => @advance(@last(run), frame) == 1 and not @is_overtaken(run))
  taker = next_in_line.last() else able.last() else @runs.size
  @runs.grow_to(taker + 1, [])
  at = @place(taker, frame)
  @runs[taker].insert(at, frame)
  @takers = @takers.filter(run => run != taker) + [taker]
  @history.push((taker, holders))
}

fn modeled(satellite: Satellite, sightings: [Sighting]) -> List<List<Sighting>> {
  all = frames.group(sightings, satellite.tolerance)
  var model = Model { satellite, all }
  for frame in all.sorted_by(each => (each.time(), each.sightings[0].counter)) {
    model.add(frame.sightings[0], frame.holders())
  }

  model.runs
}

test "any frames are lined up as the slow model lines them up" (seed: u32) {
  var rng = random.new(seed)
  satellite = Satellite { ..bursty, wraps_at: each(17, 40, 200), frame_interval: 500_000_000 }
  sightings = List.filled_by(rng.below(60), _ => {
    burst = rng.below(12)
    file = (burst + rng.below(2)) / 4
    heard(file, u8(rng.below(satellite.wraps_at)), burst * 5000 + rng.below(8) * 250)
  })

  expect lined_up(satellite, sightings) == modeled(satellite, sightings)
}
