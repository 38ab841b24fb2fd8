// The lemmas that show that sorting an index's rows brings every repeat to light.
part of restarts

proof fn repeat_has_neighbor(time: Moment, reception: Reception, rows: [Size], i: Int, j: Int) {
  require is_ordering(rows, reception.sightings)
  require 0 <= i < rows.size and 0 <= j < rows.size and i != j
  require show_repeat(
    reception.satellite,
    reception.sightings[rows[i]],
    reception.sightings[rows[j]],
  )
  require are_close(reception.satellite, reception.sightings[rows[i]].time, time)
  claim any at in 1..rows.size { is_near_neighbors(time, reception, rows, at) }

  prove is_near_neighbors(time, reception, rows, if i < j { i + 1 } else { i })
}

// In that order, it's enough to compare each row with the next.
proof fn repeats_are_neighbors(time: Moment, reception: Reception, rows: [Size]) {
  require is_ordering(rows, reception.sightings)
  claim is_near_repeat(time, reception)
    == any at in 1..rows.size { is_near_neighbors(time, reception, rows, at) }

  prove every i in 0..rows.size {
    every j in 0..rows.size {
      if i != j
          and show_repeat(
            reception.satellite,
            reception.sightings[rows[i]],
            reception.sightings[rows[j]],
          )
          and are_close(reception.satellite, reception.sightings[rows[i]].time, time) {
        any at in 1..rows.size { is_near_neighbors(time, reception, rows, at) }
      }
    }
  } by {
    repeat_has_neighbor(time, reception, rows, i, j)
  }
}
