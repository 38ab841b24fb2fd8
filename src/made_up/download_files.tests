// Makes up the bytes and indexes of downloads, some of them damaged or unsound, and remembers what
// each really holds. Use it to test the whole command. It uses none of the program's own code.
import random
import time

// Their names are easy to mix up, and they all send the same counters and bytes at the same times.
const satellites: List<Text> = ["A", "AB", "a"]
const wraps_at = 18
const restart_second = 27  // This is half a lap from a wrap, so the restart is never unclear.
const last_second = 35
const frame_bytes = 300

// A frame is known by its satellite and the second in which it was sent.
pub data Heard { satellite: Text, second: Int, is_altered: Bool }

// It isn't sound if its index has lost rows, or has a garbled one and so looks as if it has.
pub data Recording { name: Text, bytes: Text, index: Text, good: List<Heard>, is_sound: Bool }

pub fn Heard.is_same_frame(self, other: Heard) -> Bool {
  @satellite == other.satellite and @second == other.second
}

pub fn satellite_rows() -> Text { satellites.map(name => "{name},{wraps_at},1s,2s\n").join("") }

fn Recording.add(edit self, edit rng: random.Rng, satellite: Str, second: Int) {
  place = "{@bytes.size},{frame_bytes}"
  if rng.below(12) == 0 {
    is_garbled = rng.below(10) == 0
    if is_garbled { @is_sound = false }
    @index.add(",,,damaged,{if is_garbled { "{@bytes.size},999999" } else { place }}\n")
    @bytes.add("?".repeat(frame_bytes))
    return
  }

  counter = if second < restart_second { second % wraps_at } else { second - restart_second }
  heard_at = time.format(Moment.from_ms(second * 1000 + rng.below(2001)))
  is_altered = rng.below(100) == 0
  @index.add("{satellite},{counter},{heard_at},good,{place}\n")
  @bytes.add("x".repeat(frame_bytes - 1) + if is_altered { "y" } else { "x" })
  @good.push(Heard { satellite, second, is_altered })
}

pub fn Recording.new(edit rng: random.Rng, name: Str) -> Recording {
  var recording = Recording {
    name,
    bytes: "",
    index: "satellite,counter,time,status,offset,length\n",
    good: [],
    is_sound: true,
  }

  in_view = satellites[rng.below(satellites.size)..].first_items(1 + rng.below(3))
  start = rng.below(last_second)
  for second in start..=min(start + rng.below(15), last_second) {
    for satellite in in_view { recording.add(edit rng, satellite, second) }
  }

  if rng.below(8) == 0 {
    recording.is_sound = false
    var rows = recording.index.lines()
    first_lost = 1 + rng.below(rows.size - 1)
    rows.remove_range(first_lost, min(first_lost + 1 + rng.below(rows.size), rows.size))
    recording.index = rows.join("\n")
  }

  recording
}
