part of draft

// The harm that must never happen: dropping what's unused changes the cloth, on either face.
pub proof fn dropping_keeps_cloth(before: Draft, after: Draft) {
  require after == before.without_unused()
  claim after.ends.size == before.ends.size and after.picks.size == before.picks.size
  claim every end in 0..before.ends.size {
    every pick in 0..before.picks.size {
      after.is_warp_up(end, pick) == before.is_warp_up(end, pick)
        and after.visible_yarn(:face, end, pick) == before.visible_yarn(:face, end, pick)
        and after.visible_yarn(:back, end, pick) == before.visible_yarn(:back, end, pick)
    }
  }
}
