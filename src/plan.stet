// Puts the parts together, to say which downloads stay.
part proofs/plan

import ./cover { Need }
import ./frames { Frame, Reception, Sighting, coincide, stands_in }
import ./restarts { Unclear }
import ./satellites { Satellite }
import ./search

// What's known about one satellite.
pub data Survey { satellite: Satellite, frames: List<Frame>, unclear: List<Unclear> }

pub data Plan { kept: List<Bool>, surveys: List<Survey> }

// The downloads that stay, or the ones that don't.
pub fn Plan.files_where(self, kept: Bool) -> List<Size> {
  claim every file, stays in @kept {
    if stays == kept { result.has(file) }
  }

  claim every file in result { @kept.get(file) == kept }

  var files = List<Size>()
  for file, stays in @kept {
    if stays == kept { files.push(file) }
  }

  files
}

spec fn is_kept(file: Int, kept: [Bool]) -> Bool { 0 <= file < kept.size and kept[file] }

// Every good frame has a copy in a file that stays, from the same satellite.
pub spec fn loses_nothing(reception: Reception, kept: [Bool]) -> Bool {
  every a in reception.sightings {
    any b in reception.sightings {
      is_kept(b.file, kept) and stands_in(a, b, reception.satellite.tolerance)
    }
  }
}

// If two copies of a frame have different bytes, both of their files stay.
pub spec fn keeps_disagreements(reception: Reception, kept: [Bool]) -> Bool {
  every a in reception.sightings {
    every b in reception.sightings {
      if coincide(a, b, reception.satellite.tolerance) and a.digest != b.digest {
        is_kept(a.file, kept) and is_kept(b.file, kept)
      }
    }
  }
}

// Every file with a frame near an unclear restart stays.
pub spec fn keeps_unclear(reception: Reception, kept: [Bool]) -> Bool {
  every a in reception.sightings {
    if restarts.is_near_unclear_restart(a.time, reception) { is_kept(a.file, kept) }
  }
}

// Two rows of one index may be two frames, however alike they look. No file goes on the strength of
// a copy that could be either.
pub spec fn keeps_ambiguous(reception: Reception, kept: [Bool]) -> Bool {
  rows = reception.sightings
  tolerance = reception.satellite.tolerance
  every i, first in rows {
    every j, second in rows {
      every a in rows {
        if i != j
            and first.file == second.file
            and coincide(a, first, tolerance)
            and coincide(a, second, tolerance) {
          is_kept(a.file, kept)
        }
      }
    }
  }
}

// One of the file's frames is in no other keeper, near an unclear restart, or in a disagreement.
spec fn calls_for(reception: Reception, file: Int, kept: [Bool]) -> Bool {
  (any a in reception.sightings {
    a.file == file
      and (is_last_copy(a, reception, kept) or restarts.is_near_unclear_restart(a.time, reception))
  })
    or any frame: Frame {
      is_frame_of(frame, reception)
        and is_disputed(frame, reception.satellite)
        and holds(frame, file)
    }
}

spec fn is_last_copy(a: Sighting, reception: Reception, kept: [Bool]) -> Bool {
  every b in reception.sightings {
    if coincide(a, b, reception.satellite.tolerance) and is_kept(b.file, kept) { b.file == a.file }
  }
}

spec fn is_frame_of(frame: Frame, reception: Reception) -> Bool {
  frames.is_whole(frame.sightings, reception.sightings, reception.satellite.tolerance)
    and frames.is_chain(frame.sightings, reception.satellite.tolerance)
    and every a in frame.sightings { reception.sightings.has(a) }
}

spec fn holds(frame: Frame, file: Int) -> Bool {
  any a in frame.sightings { a.file == file }
}

spec fn is_disputed(frame: Frame, satellite: Satellite) -> Bool {
  not every a in frame.sightings {
    every b in frame.sightings { stands_in(a, b, satellite.tolerance) }
  }
}

spec fn has_disputed_frame(file: Int, all: [Frame], satellite: Satellite) -> Bool {
  any frame in all { is_disputed(frame, satellite) and holds(frame, file) }
}

spec fn is_in_doubt(file: Int, survey: Survey) -> Bool {
  has_disputed_frame(file, survey.frames, survey.satellite) or any period in survey.unclear {
    any each in period.files { each == file }
  }
}

spec fn has_last_copy(file: Int, survey: Survey, kept: [Bool]) -> Bool {
  any frame in survey.frames {
    holds(frame, file)
      and every a in frame.sightings { a.file == file or not is_kept(a.file, kept) }
  }
}

spec fn has_reason(file: Int, surveys: [Survey], kept: [Bool]) -> Bool {
  any survey in surveys {
    is_in_doubt(file, survey) or has_last_copy(file, survey, kept)
  }
}

// The survey's frames are the reception's sightings, with each frame's copies all together, and its
// unclear restarts are the ones that those show.
spec fn describes(survey: Survey, reception: Reception) -> Bool {
  survey.satellite == reception.satellite
    and (every a in reception.sightings {
      any frame in survey.frames { frame.sightings.has(a) }
    })
    and restarts.describe(survey.unclear, reception)
    and every frame in survey.frames { is_frame_of(frame, reception) }
}

fn Survey.of(reception: Reception) -> Survey {
  claim describes(result, reception)

  Survey {
    satellite: reception.satellite,
    frames: frames.group(reception.sightings, reception.satellite.tolerance),
    unclear: restarts.find_unclear(reception),
  }
}

fn Survey.disputed_files(self) -> Set<Size> {
  claim every file: Size {
    result.has(file) == has_disputed_frame(file, @frames, @satellite)
  }

  var files = Set<Size>()
  for at, frame in @frames {
    invariant every file: Size {
      files.has(file) == has_disputed_frame(file, @frames[..at], @satellite)
    }

    if frame.disagreement(@satellite.tolerance) is not none { files.extend(frame.holders()) }
  }

  files
}

// The files that stay whatever else does, since other files can't be trusted to stand in for them.
fn files_in_doubt(surveys: [Survey]) -> Set<Size> {
  claim every file: Size {
    result.has(file) == any survey in surveys { is_in_doubt(file, survey) }
  }

  var files = Set<Size>()
  for at, survey in surveys {
    invariant every file: Size {
      files.has(file) == any done in surveys[..at] { is_in_doubt(file, done) }
    }

    files.add_all(survey.disputed_files())
    files.extend(survey.unclear.flat_map(period => period.files))
  }

  files
}

// Frames with the same holders make one need. The needs are in order of time, for the search.
fn needs_of(surveys: [Survey]) -> List<Need> {
  claim every survey in surveys {
    every frame in survey.frames { result.has(frame.holders()) }
  }

  claim every need in result { is_needed(need, surveys) }

  var first_needed = Map<Need, Moment>()
  for done, survey in surveys {
    invariant every each in surveys[..done] {
      every frame in each.frames { first_needed.has(frame.holders()) }
    }

    invariant every need, _ in first_needed { is_needed(need, surveys) }

    for at, frame in survey.frames {
      invariant every each in surveys[..done] {
        every earlier in each.frames { first_needed.has(earlier.holders()) }
      }

      invariant every earlier in survey.frames[..at] { first_needed.has(earlier.holders()) }
      invariant every need, _ in first_needed { is_needed(need, surveys) }

      edit earliest = first_needed.get_or_insert(frame.holders(), frame.time())
      earliest = min(earliest, frame.time())
    }
  }

  first_needed.keys().sorted_by(need => first_needed[need])
}

spec fn lists_holders(need: [Size], frame: Frame) -> Bool {
  (every a in frame.sightings { need.has(a.file) }) and every file in need { holds(frame, file) }
}

spec fn is_needed(need: [Size], surveys: [Survey]) -> Bool {
  any survey in surveys {
    any frame in survey.frames { lists_holders(need, frame) }
  }
}

// `sizes` has each download's size in bytes.
pub fn make(receptions: [Reception], sizes: [Size]) -> Plan {
  require every reception in receptions {
    every a in reception.sightings { a.file < sizes.size }
  }

  claim result.kept.size == sizes.size
  claim every reception in receptions { loses_nothing(reception, result.kept) }
  claim every reception in receptions { keeps_disagreements(reception, result.kept) }
  claim every reception in receptions { keeps_unclear(reception, result.kept) }
  claim every reception in receptions { keeps_ambiguous(reception, result.kept) }
  claim every file, stays in result.kept {
    if stays {
      any reception in receptions { calls_for(reception, file, result.kept) }
    }
  }

  // The preview takes its reasons from the surveys.
  claim result.surveys.size == receptions.size
    and every at, reception in receptions { describes(result.surveys[at], reception) }

  claim every file, stays in result.kept {
    if any survey in result.surveys { is_in_doubt(file, survey) } { stays }
  }

  claim every file, stays in result.kept {
    if stays { has_reason(file, result.surveys, result.kept) }
  }

  surveys = receptions.map(reception => Survey.of(reception))
  in_doubt = files_in_doubt(surveys)
  held = List.filled_by(sizes.size, file => in_doubt.has(file))
  needs = needs_of(surveys)

  // Without this, what `choose` requires is only proved by a long search.
  prove cover.are_sound(needs, sizes.size) by {
    needs_are_sound(needs, receptions, surveys, sizes.size)
  }

  kept = cover.choose(needs, held, preferred: search.cheapest(needs, held, sizes))
  prove every at in 0..receptions.size {
    loses_nothing(receptions[at], kept) and keeps_disagreements(receptions[at], kept)
  } by {
    is_safe(receptions[at], surveys[at], needs, kept)
  }

  prove every file in 0..kept.size {
    if kept[file] { has_reason(file, surveys, kept) }
  } by {
    reason_is_real(file, surveys, needs, kept)
  }

  prove every at in 0..receptions.size { keeps_unclear(receptions[at], kept) } by {
    unclear_files_stay(receptions[at], surveys[at], kept)
  }

  prove every file in 0..kept.size {
    if kept[file] {
      any reception in receptions { calls_for(reception, file, kept) }
    }
  } by {
    reason_was_received(file, receptions, surveys, kept)
  }

  Plan { kept, surveys }
}
