import random

fn chosen_files(needs: [Need], sizes: [Size]) -> List<Int> {
  chosen = cheapest(needs, List.filled(sizes.size, false), sizes)
  List.filled_by(sizes.size, file => file).filter(file => chosen[file])
}

fn meets_all(needs: [Need], chosen: [Bool]) -> Bool {
  needs.all(need => need.any(file => chosen[file]))
}

fn cost(chosen: [Bool], sizes: [Size]) -> (Int, Int) {
  var bytes = 0
  for file, size in sizes {
    if chosen[file] { bytes += size }
  }

  (chosen.count(is_chosen => is_chosen), bytes)
}

fn cost_by_trying_all(needs: [Need], held: [Bool], sizes: [Size]) -> (Int, Int) {
  var best = (Int.max_value(), 0)
  for subset in 0..1 << sizes.size {
    chosen = List.filled_by(sizes.size, file => held[file] or ((subset >> file) & 1) == 1)
    if meets_all(needs, chosen) and cost(chosen, sizes) < best { best = cost(chosen, sizes) }
  }

  best
}

fn random_needs(edit rng: random.Rng, file_count: Size) -> List<Need> {
  List.filled_by(rng.below(25), _ => {
    var need: Need = List.filled_by(2 + rng.below(3), _ => rng.below(file_count))
    need.sort()
    need.dedup()
    need
  })
}

test "the file with the most frames isn't always worth keeping" {
  // File 0 has the middle of a pass. Files 1 and 2 have a half each, and 3 and 4 an end each.
  expect chosen_files([[1, 3], [0, 1], [0, 2], [2, 4]], [9, 5, 5, 1, 1]) == [1, 2]
}

test "fewer files come first, and then fewer bytes" {
  expect chosen_files([[0, 1], [0, 2]], [100, 1, 1]) == [0]
  expect chosen_files([[0, 1, 2]], [7, 5, 6]) == [1]
}

test "a long chain of overlapping files gets the best answer" {
  // Each frame is in three files in a row, so every third file is enough.
  needs: List<Need> = List.filled_by(2998, at => [at, at + 1, at + 2])
  expect chosen_files(needs, List.filled(3000, 1)).size == 1000
}

test "satellites that pass at the same time don't crowd out each other's candidates" {
  // Each has a chain of five files, of which the second and fourth are enough, though they're
  // large.
  var needs = List<Need>()
  for link in 0..4 {
    for satellite in 0..12 { needs.push([5 * satellite + link, 5 * satellite + link + 1]) }
  }

  sizes: List<Size> = List.filled_by(60, file => if file % 5 is 1 | 3 { 9 } else { 1 })
  expect chosen_files(needs, sizes).size == 24
}

test "there's room for every choice of the ten files that README.md promises" {
  expect usual_width >= 1 << 10
}

test "with ten files, it does as well as trying every choice" (seed: u32) {
  var rng = random.new(seed)
  needs = random_needs(edit rng, 10)
  held = List.filled_by(10, _ => rng.below(10) == 0)
  sizes: List<Size> = List.filled_by(10, _ => rng.below(9))
  chosen = cheapest(needs, held, sizes)
  expect meets_all(needs, chosen)
  expect cost(chosen, sizes) == cost_by_trying_all(needs, held, sizes)
}

test "a search that has to drop candidates still meets every need" (seed: u32) {
  var rng = random.new(seed)
  needs = random_needs(edit rng, 20)
  expect meets_all(needs, cheapest(needs, [false; 20], [1; 20], width: 1 + rng.below(3)))
}
