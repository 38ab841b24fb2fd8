// Chooses the run for each frame of a satellite whose pace varies.
import ./counter
import ./frames { Frame, Sighting }
import ./lineup { Lineup, Place }
import ./satellites { Satellite }
import ./spans { Spans }

// `turn` is when it last took a frame, counted in frames.
data Growing { lineup: Lineup, turn: Size }

data Choice { run: Size, place: Place }

data Sorter { satellite: Satellite, spanned: Spans, runs: List<Growing> = [], turn: Size = 0 }

fn Sorter.is_open(self, run: Growing, now: Moment) -> Bool {
  run.turn == @turn or @spanned.reach_both(run.lineup.last().time, now)
}

fn Sorter.choose(self, frame: Sighting) -> Choice? {
  var best: Choice? = none, best_rank = (false, 0)
  for at, run in @runs {
    rank = (counter.advance(@satellite, run.lineup.last(), frame) == 1, Int(run.turn))
    if rank > best_rank
        and @is_open(run, frame.time)
        and run.lineup.place_for(@satellite, frame) is some(place) {
      best = Choice { run: at, place }
      best_rank = rank
    }
  }

  best
}

fn Sorter.add(edit self, frame: Sighting) {
  choice = @choose(frame)
  @turn += 1
  match choice {
    none => @runs.push(Growing { lineup: Lineup(frame), turn: @turn })
    some(Choice { run, place }) => {
      @runs[run].lineup.insert(place, frame)
      @runs[run].turn = @turn
    }
  }
}

// The runs are in the order in which they began.
pub fn line_up(satellite: Satellite, all: [Frame]) -> List<Lineup> {
  var sorter = Sorter { satellite, spanned: Spans(all) }
  for frame in frames.in_order_of_time(all) { sorter.add(all[frame].sightings[0]) }
  var lineups = List<Lineup>()
  for run in take sorter.runs { lineups.push(run.lineup) }
  lineups
}
