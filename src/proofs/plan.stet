// The lemmas that lead from a choice that meets every need to the plan's claims.
part of plan

proof fn needs_are_sound(needs: [Need], receptions: [Reception], surveys: [Survey], files: Int) {
  require surveys.size == receptions.size
  require every at, reception in receptions { describes(surveys[at], reception) }
  require every need in needs { is_needed(need, surveys) }
  require every reception in receptions {
    every a in reception.sightings { a.file < files }
  }

  claim cover.are_sound(needs, files)
}

proof fn reason_is_real(file: Int, surveys: [Survey], needs: [Need], kept: [Bool]) {
  require every need in needs { is_needed(need, surveys) }
  claim if any need in needs { cover.is_last_holder(file, need, kept) } {
    has_reason(file, surveys, kept)
  }
}

proof fn is_safe(reception: Reception, survey: Survey, needs: [Need], kept: [Bool]) {
  require describes(survey, reception)
  require every a in reception.sightings { a.file < kept.size }
  require every frame in survey.frames { needs.has(frame.holders()) }
  require every need in needs { cover.is_met(need, kept) }
  require every file in 0..kept.size {
    if is_in_doubt(file, survey) { kept[file] }
  }

  claim loses_nothing(reception, kept)
  claim keeps_disagreements(reception, kept)

  prove every frame in survey.frames { cover.is_met(frame.holders(), kept) }

  prove every frame in survey.frames {
    every a in frame.sightings {
      if is_disputed(frame, survey.satellite) { is_kept(a.file, kept) }
    }
  }

  // Without this step, the search for `keeps_disagreements` runs close to its limit.
  prove every frame in survey.frames {
    every a in frame.sightings {
      every b in reception.sightings {
        if coincide(a, b, survey.satellite.tolerance) and a.digest != b.digest {
          frame.sightings.has(b)
            and is_disputed(frame, survey.satellite)
            and is_kept(a.file, kept)
            and is_kept(b.file, kept)
        }
      }
    }
  }
}

proof fn unclear_files_stay(reception: Reception, survey: Survey, kept: [Bool]) {
  require restarts.describe(survey.unclear, reception)
  require every a in reception.sightings { a.file < kept.size }
  require every file in 0..kept.size {
    if is_in_doubt(file, survey) { kept[file] }
  }

  claim keeps_unclear(reception, kept)
}

proof fn reason_is_in_reception(file: Int, reception: Reception, survey: Survey, kept: [Bool]) {
  require describes(survey, reception)
  claim if is_in_doubt(file, survey) { calls_for(reception, file, kept) }
  claim if has_last_copy(file, survey, kept) { calls_for(reception, file, kept) }
}

proof fn reason_was_received(file: Int, receptions: [Reception], surveys: [Survey], kept: [Bool]) {
  require surveys.size == receptions.size
  require every at, reception in receptions { describes(surveys[at], reception) }
  require has_reason(file, surveys, kept)
  claim any reception in receptions { calls_for(reception, file, kept) }

  prove every at in 0..surveys.size {
    if is_in_doubt(file, surveys[at]) or has_last_copy(file, surveys[at], kept) {
      calls_for(receptions[at], file, kept)
    }
  } by {
    reason_is_in_reception(file, receptions[at], surveys[at], kept)
  }
}
