// Works out which good frames, in all the downloads, are copies of one another.
import ./satellites { Counter, Satellite }

pub type Digest = [u8; 32]

// One download's good copy of a frame. `file` is a position in the list of downloads.
pub data Sighting { file: Size, counter: Counter, time: Moment, digest: Digest }

// All that was received intact from one satellite, a download at a time and in its index's order.
pub data Reception { satellite: Satellite, sightings: List<Sighting> = [] }
