// A steady satellite's runs and gaps when the stations' clocks differ.
import random
import ./frames { Sighting }
import ./helpers { heard, pass }
import ./made_up/wrong_clocks { Receipt }
import ./runs { Run, outline, runs_of }

test "a station whose clock is wrong gets a run of its own" {
  expect outline(pass(0, 0, 40, 0) + pass(1, 0, 20, 10_000)) == ["0-40 w0", "0-20 w0"]
}

test "a clock that's just beyond the tolerance for a whole pass gets a run of its own" {
  a = List.filled_by(600, at => heard(0, u8.wrap(at), at * 1000 + at % 3 * 750))
  b = a.map(each => Sighting { ..each, file: 1, time: each.time + 3s })
  expect outline(a + b) == ["0-87 w2", "0-87 w2"]
}

test "each station keeps its run when both begin a new download by their own clocks" {
  a = pass(0, 0, 8, 0) + [heard(0, 9, 9500), heard(1, 10, 11_000)] + pass(1, 11, 20, 11_500)
  b = pass(2, 0, 7, 3000) + [heard(3, 8, 11_500)] + pass(3, 9, 20, 12_500)
  expect outline(a + b) == ["0-20 w0", "0-20 w0"]
}

test "a station's download fills a gap in its other one, though it has another clock's copies" {
  b = pass(1, 0, 1, 3000) + pass(2, 2, 3, 4000) + pass(1, 4, 5, 7000)
  expect outline(pass(0, 0, 5, 0) + b) == ["0-5 w0"]
}

test "a download doesn't fill another's gap if it has the same frames by another clock" {
  b = pass(1, 0, 1, 3000) + pass(1, 4, 5, 7000)
  c = pass(2, 0, 1, 0) + pass(2, 2, 5, 3500).first_items(2)
  expect outline(pass(0, 0, 5, 0) + b + c) == ["0-5 w0", "0-5 w0 [2-3 2]"]
}

test "a stray doesn't hide a gap whose edges the preview shows by different clocks" {
  a = [heard(0, 0, 0), heard(0, 1, 1000)]
  b = [heard(1, 1, 3000), heard(1, 100, 10_000), heard(1, 20, 23_000), heard(1, 21, 24_000)]
  expect outline(a[..] + b) == ["0-21 w0 [2-19 18]", "100-100 w0"]

  // By the other clock, the frames after the gap are heard first.
  late = [
    heard(1, 0, 4000),
    heard(1, 100, 5000),
    heard(1, 2, 5750),
    heard(1, 200, 6000),
    heard(1, 3, 6500),
  ]
  expect outline(late[..] + [heard(0, 2, 3750)]) == ["0-3 w0 [1-1 1]", "100-100 w0", "200-200 w0"]
}

test "a stray doesn't hide a gap whose edges another clock has too" {
  a = [heard(0, 2, 5000), heard(0, 3, 6250), heard(0, 100, 10_000), heard(0, 10, 13_750)]
  others = [heard(1, 2, 7500), heard(1, 10, 15_500)]
  expect outline(a[..] + others) == ["2-10 w0 [4-9 6]", "100-100 w0"]
}

fn is_called_missing(number: Int, found: [Run]) -> Bool {
  found.any(run => run.gaps.any(gap => (number - gap.first).floor_mod(256) < gap.frames))
}

fn is_inside_a_download(number: Int, receipts: [Receipt]) -> Bool {
  receipts.any(a => {
    receipts.any(b => a.number < number < b.number and a.sighting.file == b.sighting.file)
  })
}

test "no wrong clock hides a download's gap, or loses a frame that every station has" (seed: u32) {
  var rng = random.new(seed)
  for _ in 0..100 {
    stations = 2 + rng.below(3)
    numbers = wrong_clocks.draw_pass(edit rng)
    receipts = wrong_clocks.draw_receipts(edit rng, numbers, stations)
    found = runs_of(receipts.map(each => each.sighting))
    for number in numbers[0]..=numbers[numbers.size - 1] {
      copies = receipts.count(each => each.number == number)
      if copies == stations { expect not is_called_missing(number, found) }
      if copies == 0 and is_inside_a_download(number, receipts) {
        expect is_called_missing(number, found)
      }
    }
  }
}

test "stations that hear one pass but have no copies in common each show as they do alone" (
  seed: u32,
) {
  var rng = random.new(seed)
  for _ in 0..100 {
    numbers = wrong_clocks.draw_pass(edit rng)
    var downloads = List.filled(2 + rng.below(3), List<Sighting>())
    step_ms = 2250 + 250 * rng.below(8)
    heard_by_all = numbers[rng.below(numbers.size)]
    for number in numbers {
      ms = number * 1000 + 250 * rng.below(9)
      for file, edit download in downloads {
        if number == heard_by_all or rng.below(4) > 0 {
          download.push(heard(file, u8.wrap(number), ms + file * step_ms))
        }
      }
    }

    together = runs_of(downloads.flat_map(download => download))
    expect together.size == downloads.size
    for download in downloads { expect together.has(runs_of(download)[0]) }
  }
}
