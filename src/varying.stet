// Chooses the run for each frame of a satellite whose pace varies.
import ./counter
import ./frames { Frame, Sighting }
import ./lineup { Lineup, Place }
import ./satellites { Satellite }
import ./spans { Spans }

// `turn` is when it last took a frame, counted in frames, and `latest` is that frame's time.
data Growing { lineup: Lineup, turn: Size, latest: Moment }

// A run that could take a frame.
data Choice { run: Size, place: Place, is_open: Bool, advances_by_1: Bool, turn: Size }

fn Choice.rank(self) -> (Bool, Bool, Size) { (@is_open, @advances_by_1, @turn) }

data Sorter { satellite: Satellite, spanned: Spans, runs: List<Growing> = [], turn: Size = 0 }

fn Sorter.try_run(self, run: Size, frame: Sighting) -> Choice? {
  Growing { lineup, turn, latest } = @runs[run]
  place = try lineup.place_for(@satellite, frame)
  is_open = turn == @turn or @spanned.reach_both(lineup.last.time, frame.time)

  // A download's only frame before a gap may have been heard after the run's last. A stray mustn't
  // hide that gap either (rule 9 in NOTES.md).
  if not is_open
      and not (@spanned.reach_both(latest, frame.time)
        and lineup.adds_gap(@satellite, place, frame)) {
    return none
  }

  advances_by_1 = counter.advance(@satellite, lineup.last, frame) == 1
  Choice { run, place, is_open, advances_by_1, turn }
}

fn Sorter.choose(self, frame: Sighting) -> Choice? {
  List
    .filled_by(@runs.size, run => run)
    .filter_map(run => @try_run(run, frame))
    .max_by(choice => choice.rank())
}

fn Sorter.add(edit self, frame: Sighting) {
  chosen = @choose(frame)
  @turn += 1
  if chosen is some(choice) {
    edit run = @runs[choice.run]
    run.lineup.insert(@satellite, choice.place, frame)
    run.turn = @turn
    run.latest = frame.time
  } else {
    @runs.push(Growing { lineup: Lineup(@satellite, frame), turn: @turn, latest: frame.time })
  }
}

// The runs are in the order in which they began.
pub fn line_up(satellite: Satellite, all: [Frame]) -> List<Lineup> {
  var sorter = Sorter { satellite, spanned: Spans(all) }
  for frame in frames.in_order_of_time(all) { sorter.add(all[frame].sightings[0]) }
  var lineups = List<Lineup>()
  for run in take sorter.runs { lineups.push(run.lineup) }
  lineups
}
