// A *group* is frames that share one numbering: a streak, a strand, a piece or a run. It's known by
// its position in the list of its kind. A frame's *number* in a group is its counter, unwrapped.

// A member of a group. `frame` is its position in the list of frames.
pub data Numbered { number: i128, frame: Size }
pub type Members = List<Numbered>

// The group that a frame is in, and its number there.
pub data Position { group: Size, number: i128 }

// The group that some frames go to, and what to add to their numbers so that they follow on.
pub data Link { group: Size, shift: i128 }
