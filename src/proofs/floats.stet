part of floats

proof fn has_runs_just_if_too_long(survey: Survey, side: Side) {
  spec draft = survey.draft
  claim every thread in 0..draft.threads(side).size {
    survey.runs(side, thread).is_empty()
      == not has_long_stretch(thread_line(draft, side, thread), draft.max_float)
  } by {
    is_empty_just_if_short(thread_line(draft, side, thread), draft.max_float)
  }
}
