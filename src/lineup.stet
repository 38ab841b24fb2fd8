// One run of a satellite whose pace varies, with its frames in the order that they were sent.
import ./counter
import ./frames { Sighting }
import ./gaps
import ./satellites { Satellite, nanoseconds }

// A fast satellite sends thousands of frames within one tolerance, so a late frame's place can be
// that far from the end. It gets there a block at a time.
const block_size = 64

// `haste` is at least the most nanoseconds by which a frame was heard sooner than it takes to count
// to it from the block's first.
data Block { frames: List<Sighting>, haste: i128 }

fn haste_between(satellite: Satellite, from: Sighting, to: Sighting) -> i128 {
  nanoseconds(satellite.tolerance) - counter.spare_time(satellite, from, to)
}

// If a block's first follows a frame with the block's haste to spare, all of the block follows it.
pub proof fn blocks_can_be_skipped(
  satellite: Satellite,
  frame: Sighting,
  first: Sighting,
  other: Sighting,
) {
  require counter.spare_time(satellite, frame, first) >= haste_between(satellite, first, other)
  claim counter.follows(satellite, frame, other)
}

fn Block.new(satellite: Satellite, members: [Sighting]) -> Block {
  var haste: i128 = 0
  for each in members[1..] {
    haste = max(haste, haste_between(satellite, members[0], each))
  }

  Block { frames: members, haste }
}

// The position of the last frame that doesn't follow this one.
fn Block.last_before(self, satellite: Satellite, frame: Sighting) -> Size? {
  if counter.spare_time(satellite, frame, @frames[0]) >= @haste { return none }
  @frames.find_last_where(each => not counter.follows(satellite, frame, each))
}

pub type Lineup { blocks: List<Block>, pub readonly last: Sighting }

pub type Place { block: Size, at: Size }

const front = Place { block: 0, at: 0 }

pub fn Lineup.new(satellite: Satellite, first: Sighting) -> Lineup {
  Lineup { blocks: [Block(satellite, [first])], last: first }
}

pub fn Lineup.first(self) -> Sighting { @blocks[0].frames[0] }

fn Lineup.end(self) -> Place {
  block = @blocks.size - 1
  Place { block, at: @blocks[block].frames.size }
}

// A frame's place is at the end, but before any frames there that follow it, since times are rough.
// Returns none if it doesn't fit there.
pub fn Lineup.place_for(self, satellite: Satellite, frame: Sighting) -> Place? {
  for block, each in reverse @blocks {
    at = each.last_before(satellite, frame) else continue
    if not counter.follows(satellite, each.frames[at], frame) { return none }
    return Place { block, at: at + 1 }
  }

  front
}

// Whether a frame in this place would be the first or the last, with a gap beside it.
pub fn Lineup.adds_gap(self, satellite: Satellite, place: Place, frame: Sighting) -> Bool {
  if place == front {
    return gaps.when_varying(satellite, frame, @first()) is not none
  }

  place == @end() and gaps.when_varying(satellite, @last, frame) is not none
}

pub fn Lineup.insert(edit self, satellite: Satellite, place: Place, frame: Sighting) {
  if place == @end() { @last = frame }
  edit block = @blocks[place.block]
  block.haste = if place == front {
    max(0, haste_between(satellite, frame, block.frames[0]) + block.haste)
  } else {
    max(block.haste, haste_between(satellite, block.frames[0], frame))
  }

  block.frames.insert(place.at, frame)
  if block.frames.size == 2 * block_size {
    later = Block(satellite, block.frames[block_size..])
    block = Block(satellite, block.frames[..block_size])
    @blocks.insert(place.block + 1, later)
  }
}

pub fn Lineup.each_frame(self, visit: fn(Sighting)) {
  for block in @blocks {
    for frame in block.frames { visit(frame) }
  }
}
