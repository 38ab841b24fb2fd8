// Chooses the run for each frame of a satellite whose pace varies.
import sorted
import ./counter
import ./frames { Frame, Sighting }
import ./lineup { Lineup, Place }
import ./satellites { Satellite, nanoseconds }
import ./spans { Spans }

// `turn` is when it last took a frame, counted in frames, and `latest` is that frame's time.
data Growing { lineup: Lineup, turn: Size, latest: Moment }

// What one download shows. `turns` has when each run last took one of its frames, and a single run
// has taken two of them since any turn below `overtaken_before`.
data Witness { turns: Map<Size, Size> = Map(), overtaken_before: Size = 0 }

fn Witness.add(edit self, run: Size, turn: Size) {
  // An index may list one frame twice.
  if @turns.put(run, turn) is some(previous) and previous < turn {
    @overtaken_before = max(@overtaken_before, previous)
  }
}

// A run that could take a frame. An advance of 1 favors it, unless it has been overtaken.
data Choice { run: Size, place: Place, is_open: Bool, is_favored: Bool, turn: Size }

fn Choice.rank(self) -> (Bool, Bool, Size) { (@is_open, @is_favored, @turn) }

fn better(a: Choice?, b: Choice?) -> Choice? {
  first = a else return b
  second = b else return a
  if first.rank() >= second.rank() { a } else { b }
}

data Sorter {
  satellite: Satellite,
  all: [Frame],
  // The position in `all` of each turn's frame.
  in_order: [Size],
  spanned: Spans,
  witnesses: Map<Size, Witness> = Map(),
  runs: List<Growing> = [],
  // The run that took the previous frame.
  current: Size? = none,
  // The last frame of each other run that may still go on, by its counter and the run's position.
  // Stray frames can make too many runs to try them all.
  waiting: sorted.SortedMap<(Int, Int), Sighting>,
}

// One download has the frame that this run took last, and two that another has taken since. That's
// how a restart looks, unlike a stray frame or another station's wrong clock.
fn Sorter.is_overtaken(self, run: Size) -> Bool {
  turn = @runs[run].turn
  @all[@in_order[turn]].sightings.any(each => turn < @witnesses[each.file].overtaken_before)
}

fn Sorter.try_run(self, run: Size, frame: Sighting) -> Choice? {
  Growing { lineup, turn, latest } = @runs[run]
  place = try lineup.place_for(@satellite, frame)
  is_open = @current == run or @spanned.reach_both(lineup.last.time, frame.time)

  // A download's only frame before a gap may have been heard after the run's last. A stray mustn't
  // hide that gap either (rule 8 in NOTES.md).
  if not is_open
      and not (@spanned.reach_both(latest, frame.time)
        and lineup.adds_gap(@satellite, place, frame)) {
    return none
  }

  is_favored = counter.advance(@satellite, lineup.last, frame) == 1 and not @is_overtaken(run)
  Choice { run, place, is_open, is_favored, turn }
}

// A run can only take a frame that follows its last one, or is followed by it.
fn could_meet(satellite: Satellite, last: Sighting, frame: Sighting) -> Bool {
  counter.follows(satellite, last, frame) or counter.follows(satellite, frame, last)
}

// The best waiting run whose last counter is in this range, which may go past either end of the
// lap.
fn Sorter.best_waiting(edit self, frame: Sighting, lowest: Int, highest: Int) -> Choice? {
  var best: Choice? = none, ended = List<(Int, Int)>()
  for laps in -1..=1 {
    shift = laps * @satellite.wraps_at
    in_range = @waiting.iter().at_least((lowest + shift, 0)).less_than((highest + shift + 1, 0))
    for (key, last) in in_range.pairs() {
      if not could_meet(@satellite, last, frame) { continue }
      (_, run) = key
      if @spanned.reach_both(@runs[run].latest, frame.time) {
        best = better(best, @try_run(run, frame))
      } else {
        ended.push(key)
      }
    }
  }

  for key in ended { _ = @waiting.remove(key) }
  best
}

// How far the counter can go in this time and a tolerance, up to a lap.
fn most_frames_in(satellite: Satellite, time: Duration) -> Int {
  available = nanoseconds(time) + nanoseconds(satellite.tolerance)
  Int(min(available / satellite.frame_interval, satellite.wraps_at))
}

// The open runs that would rank highest are tried first, which settles all but a few frames.
fn Sorter.choose(edit self, frame: Sighting) -> Choice? {
  staying = @try_run(try @current, frame)
  if staying?.is_favored == true { return staying }
  resuming = @best_waiting(frame, frame.counter - 1, frame.counter - 1)
  if resuming is some(choice) and choice.is_open and choice.is_favored { return resuming }
  if staying is not none { return staying }

  // These are all the counters that could meet this one. A run's last frame was heard less than a
  // tolerance before its latest, which a download has to reach.
  reached = @spanned.earliest_reaching(frame.time) else panic("some download has this frame")
  behind = most_frames_in(@satellite, frame.time - reached + @satellite.tolerance)
  ahead = most_frames_in(@satellite, 0s)
  better(
    @best_waiting(frame, frame.counter - behind, frame.counter - 1),
    @best_waiting(frame, frame.counter + 1, frame.counter + ahead),
  )
}

fn Sorter.make_current(edit self, run: Size) {
  previous = replace(edit @current, run) else return
  if previous == run { return }
  _ = @waiting.remove((@runs[run].lineup.last.counter, run))
  last = @runs[previous].lineup.last
  _ = @waiting.put((last.counter, previous), last)
}

fn Sorter.add(edit self, turn: Size) {
  copies = @all[@in_order[turn]]
  frame = copies.earliest()
  taker = if @choose(frame) is some(choice) {
    @make_current(choice.run)
    edit run = @runs[choice.run]
    run.lineup.insert(@satellite, choice.place, frame)
    run.turn = turn
    run.latest = frame.time
    choice.run
  } else {
    @runs.push(Growing { lineup: Lineup(@satellite, frame), turn, latest: frame.time })
    @make_current(@runs.size - 1)
    @runs.size - 1
  }

  for each in copies.sightings {
    @witnesses.get_or_insert(each.file, Witness {}).add(taker, turn)
  }
}

// The runs are in the order in which they began.
pub fn line_up(satellite: Satellite, all: [Frame]) -> List<Lineup> {
  in_order = frames.in_order_of_time(all)
  var sorter = Sorter {
    satellite,
    all,
    in_order,
    spanned: Spans(all),
    waiting: sorted.SortedMap.new(),
  }

  for turn in 0..all.size { sorter.add(turn) }
  var lineups = List<Lineup>()
  for run in take sorter.runs { lineups.push(run.lineup) }
  lineups
}
