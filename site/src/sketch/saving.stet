// How a mark ends. It's retired once the saved revision has what it wants, whoever saved that.
//
// A retired mark changes nothing, but a save of its square may be on its way, and then it says
// what's wanted afterwards. So it's only swept away as a save begins or finishes.
part of sketch

// Call this each time that the saved revision changes. Otherwise a change that a colleague has made
// too would come back if they undid theirs.
pub fn Sketch.retire_saved_marks(edit self, saved: Plan) {
  for _, edit mark in @marks {
    if not mark.is_pending(saved) { mark.replaces = mark.wanted }
  }
}

pub fn Sketch.sweep(edit self, saved: Plan) {
  @retire_saved_marks(saved)
  @marks.retain((_, mark) => not mark.is_retired())
}

// Only send these when nothing clashes. Each mark then replaces what's saved.
pub fn Sketch.changes_to_send(self, saved: Plan) -> List<Change> {
  @unsaved(saved).map(mark => Change { spot: mark.spot, was: mark.replaces, now: mark.wanted })
}

// Only what was drawn or undone while `sent` was on its way stays. A square whose mark has gone was
// undone, so it's wanted as it was.
pub fn Sketch.finish_save(edit self, saved: Plan, sent: [Change]) {
  for change in sent {
    wanted = copy (@marks.get(change.spot)?.wanted else change.was)
    @marks[change.spot] = Mark { spot: change.spot, replaces: change.now, wanted }
  }

  @sweep(saved)
}
