// Makes up the sightings of stations that each have their own wrong clock. Use it to test the gaps
// in one pass of a steady satellite, with no restart.
import random
import ../frames { Sighting }
import ../helpers { heard }

// The pass is shorter than a lap, so a counter says which frame it is. `number` doesn't wrap.
pub data Receipt { number: Int, sighting: Sighting }

// The numbers of the frames that reach the ground.
pub fn draw_pass(edit rng: random.Rng) -> List<Int> {
  var numbers: List<Int> = [rng.below(256)]
  for at in 0..1 + rng.below([4, 24][rng.below(2)]) {
    numbers.push(numbers[at] + 1 + rng.below([1, 1, 1, 2, 10][rng.below(5)]))
  }

  numbers
}

// Each station's times are as rough as the tolerance allows. It may lose some frames, may begin a
// new download at any of them, and may share them out between two downloads at once.
pub fn draw_receipts(edit rng: random.Rng, numbers: [Int], stations: Size) -> List<Receipt> {
  var receipts = List<Receipt>(), file = 0
  for _ in 0..stations {
    error_ms = 250 * rng.below([20, 40, 400][rng.below(3)])
    percent_lost = [0, 0, 10, 40][rng.below(4)]
    percent_cut = [0, 10, 50][rng.below(3)]
    at_once = [1, 1, 2][rng.below(3)]
    for at, number in numbers {
      if at == 0 or rng.below(100) < percent_cut { file += 2 }
      if rng.below(100) < percent_lost { continue }
      ms = number * 1000 + error_ms + 250 * rng.below(9)
      sighting = heard(file + rng.below(at_once), u8.wrap(number), ms)
      receipts.push(Receipt { number, sighting })
    }
  }

  receipts
}
