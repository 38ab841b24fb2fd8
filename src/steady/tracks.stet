// A *track* is one download's good frames of a satellite, by that download's own times.
import ../frames { Frame, Stamp }

// A frame's position in the list of frames, and what one download's index says of it.
pub data Heard { frame: Size, stamp: Stamp }

// It has at least one frame, and they're in order of its own times.
pub data Track { file: Size, frames: List<Heard> }

pub fn Track.start(self) -> Moment { @frames[0].stamp.time }
pub fn Track.end(self) -> Moment { @frames[@frames.size - 1].stamp.time }

// Its first frame from this time on, or else its last.
pub fn Track.frame_near(self, time: Moment) -> Heard {
  @frames[min(@frames.partition_point(each => each.stamp.time < time), @frames.size - 1)]
}

// They're in the order that they began.
pub fn of_each_download(all: [Frame]) -> List<Track> {
  var by_file = Map<Size, List<Heard>>()
  for frame, copies in all {
    for sighting in copies.sightings {
      by_file.get_or_insert(sighting.file, []).push(Heard { frame, stamp: sighting.stamp() })
    }
  }

  var tracks = List<Track>()
  for file, edit heard in by_file {
    heard.sort_by_int(each => each.stamp.time.micros())
    tracks.push(Track { file, frames: replace(edit heard, []) })
  }

  tracks.sort_by(track => track.start())
  tracks
}
