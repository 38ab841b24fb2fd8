// The lemmas that lead from a choice that meets every need to the plan's claims.
part of plan

proof fn reason_is_real(file: Int, surveys: [Survey], needs: [Need], kept: [Bool]) {
  require every need in needs { is_needed(need, surveys) }
  claim if any need in needs { cover.is_last_holder(file, need, kept) } {
    has_reason(file, surveys, kept)
  }
}

proof fn is_safe(reception: Reception, survey: Survey, needs: [Need], kept: [Bool]) {
  require describes(survey, reception)
  require every a in reception.sightings { a.file < kept.size }
  require every frame in survey.frames { needs.has(frame.holders()) }
  require every need in needs { cover.is_met(need, kept) }
  require every file in 0..kept.size {
    if is_in_doubt(file, survey) { kept[file] }
  }

  claim loses_nothing(reception, kept)
  claim keeps_disagreements(reception, kept)

  prove every frame in survey.frames { cover.is_met(frame.holders(), kept) }
  prove every frame in survey.frames {
    any b in frame.sightings { is_kept(b.file, kept) }
  }

  prove every frame in survey.frames {
    every a in frame.sightings {
      if is_disputed(frame, survey.satellite) { is_kept(a.file, kept) }
    }
  }

  prove every frame in survey.frames {
    every a in frame.sightings {
      any b in frame.sightings {
        is_kept(b.file, kept) and stands_in(a, b, survey.satellite.tolerance)
      }
    }
  }
}
