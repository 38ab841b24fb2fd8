// Makes up the sightings of stations whose clocks are within the tolerance. Use it to test laps,
// restarts or a varying pace. It knows which frame each copy really is, which the program can only
// work out.
import random
import ../frames { Reception }
import ../helpers { aurora, heard }
import ../satellites { Pace, Satellite }

const wraps_at = 32

// `number` counts from the frame's boot, and never wraps.
pub data Sent { boot: Int, number: Int, ms: Int }

pub data Sky { sent: List<Sent>, files: List<List<Sent>>, reception: Reception }

// Every frame has the same bytes, as idle frames do, so that the bytes can't hide a mix-up.
fn Sky.record(edit self, edit rng: random.Rng, take received: List<Sent>) {
  for frame in received {
    clock_error = rng.below(2001) - 1000
    @reception.sightings.push(
      heard(@files.size, u8(frame.number % wraps_at), frame.ms + clock_error)
    )
  }

  @files.push(received)
}

// Frames come in bursts, with lulls that may be longer than a lap.
fn lull_ms(edit rng: random.Rng, pace: Pace) -> Int {
  if pace is :steady { return 0 }
  rng.below([1, 1, 1, 1, 1, 500, 8000, 70_000][rng.below(8)])
}

// Each station hears a stretch of the frames, and loses some. With `restarts`, the satellite
// often reboots, and each time one more file has the frames just before and after.
pub fn Sky.new(seed: u32, stations: Size, restarts: Bool, pace: Pace = :steady) -> Sky {
  var rng = random.new(seed), sent = List<Sent>()
  sent.push(Sent { boot: 0, number: rng.below(wraps_at), ms: 0 })
  while sent.size < 120 {
    last = sent[sent.size - 1]
    ms = last.ms + 1000 + lull_ms(edit rng, pace)
    if restarts and rng.below(if last.number < 3 { 4 } else { 40 }) == 0 {
      sent.push(Sent { boot: last.boot + 1, number: 0, ms: ms + rng.below(3000) })
    } else {
      sent.push(Sent { ..last, number: last.number + 1, ms })
    }
  }

  var sky = Sky {
    sent,
    files: [],
    reception: Reception { satellite: Satellite { ..aurora, wraps_at, pace } },
  }

  for _ in 0..stations {
    start = rng.below(sent.size)
    stretch = sent[start..].first_items(rng.below(80))
    percent_lost = rng.below(3) * 10
    received = stretch.filter(_ => rng.below(100) >= percent_lost)
    sky.record(edit rng, received)
  }

  for at in 1..sent.size {
    if sent[at].boot != sent[at - 1].boot { sky.record(edit rng, copy sent[at - 1..at + 1]) }
  }

  sky
}

// The same files, from stations that all round their times down to 40 s, which is over a lap. One
// more file has every eighth frame, and so shows a counter twice at each of those times.
pub fn Sky.with_coarse_times(self) -> Sky {
  files = @files + [@sent.filter(frame => frame.ms % 8000 == 0)]
  var reception = Reception { satellite: @reception.satellite }
  for file, received in files {
    for frame in received {
      reception.sightings.push(heard(file, u8(frame.number % wraps_at), frame.ms / 40_000 * 40_000))
    }
  }

  Sky { sent: @sent, files, reception }
}

// The frames that these files really have.
pub fn Sky.frames_in(self, kept: [Bool]) -> Set<Sent> {
  var found = Set<Sent>()
  for file, received in @files {
    if kept[file] { found.extend(received) }
  }

  found
}

pub fn Sky.all_frames(self) -> Set<Sent> { @frames_in(List.filled(@files.size, true)) }
