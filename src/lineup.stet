// One run of a satellite whose pace varies, with its frames in the order that they were sent.
import ./counter
import ./frames { Sighting }
import ./gaps
import ./satellites { Satellite }

pub type Lineup { frames: List<Sighting> }

pub type Place { at: Size }

pub fn Lineup.new(first: Sighting) -> Lineup { Lineup { frames: [first] } }

pub fn Lineup.last(self) -> Sighting { @frames[@frames.size - 1] }

// A frame's place is at the end, but before any frames there that follow it, since times are rough.
// Returns none if it doesn't fit there.
pub fn Lineup.place_for(self, satellite: Satellite, frame: Sighting) -> Place? {
  at = @frames.find_last_where(each => not counter.follows(satellite, frame, each))
    else return Place { at: 0 }
  if counter.follows(satellite, @frames[at], frame) { Place { at: at + 1 } } else { none }
}

// Whether a frame in this place would be the first or the last, with a gap beside it.
pub fn Lineup.adds_gap(self, satellite: Satellite, place: Place, frame: Sighting) -> Bool {
  if place.at == 0 {
    return gaps.when_varying(satellite, frame, @frames[0]) is not none
  }

  place.at == @frames.size and gaps.when_varying(satellite, @last(), frame) is not none
}

pub fn Lineup.insert(edit self, place: Place, frame: Sighting) { @frames.insert(place.at, frame) }

pub fn Lineup.list(self) -> List<Sighting> { @frames }
