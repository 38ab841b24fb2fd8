// Decides which files go. Frames appear here only as needs.

// The files that have some frame. At least one of them has to be kept.
pub type Need = List<Size>

pub spec fn is_met(need: [Size], kept: [Bool]) -> Bool {
  any file in need { file < kept.size and kept[file] }
}

pub spec fn is_last_holder(file: Int, need: [Size], kept: [Bool]) -> Bool {
  any holder in need { holder == file }
    and every other in need { other == file or not (other < kept.size and kept[other]) }
}

pub spec fn are_sound(needs: [Need], file_count: Int) -> Bool {
  every need in needs {
    need.size > 0 and every file in need { file < file_count }
  }
}

// For each file, the positions of the needs that it could meet.
fn needs_by_file(needs: [Need], file_count: Size) -> List<List<Size>> {
  proved require are_sound(needs, file_count)
  claim result.size == file_count
  claim every at, need in needs {
    every file in need { result[file].has(at) }
  }

  claim every file, positions in result {
    every at in positions { at < needs.size and needs[at].has(file) }
  }

  var by_file = List.filled(file_count, List<Size>())
  for at, need in needs {
    for holder in need { by_file[holder].push(at) }
  }

  by_file
}

fn is_spare(file: Size, positions: [Size], needs: [Need], kept: [Bool]) -> Bool {
  positions.all(at => needs[at].any(other => other != file and kept[other]))
}

// Returns whether to keep each file. It starts with them all, and lets go of one at a time, if that
// leaves every need met. The `preferred` files are tried last, so that a good choice survives and a
// bad one does no harm.
pub fn choose(needs: [Need], held: [Bool], preferred: [Bool]) -> List<Bool> {
  require preferred.size == held.size
  proved require are_sound(needs, held.size)
  claim result.size == held.size
  claim every file, is_held in held {
    if is_held { result[file] }
  }

  claim every need in needs { is_met(need, result) }
  claim every file, is_kept in result {
    if is_kept {
      held[file] or any need in needs { is_last_holder(file, need, result) }
    }
  }

  by_file = needs_by_file(needs, held.size)
  var kept = List.filled(held.size, true)
  for file in 0..held.size {
    if not held[file] and not preferred[file] and is_spare(file, by_file[file], needs, kept) {
      kept[file] = false
    }
  }

  for file in 0..held.size {
    invariant every each, is_held in held {
      if is_held { kept[each] }
    }

    invariant every done in 0..file {
      if kept[done] {
        held[done] or any need in needs { is_last_holder(done, need, kept) }
      }
    }

    if not held[file] and is_spare(file, by_file[file], needs, kept) { kept[file] = false }
  }

  kept
}
