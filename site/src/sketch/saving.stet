// How a change stops being unsaved: a colleague makes it too, or the drawer saves it.
part of sketch

// Call this each time that the saved revision changes. A change that has been made is done with, or
// it would come back if someone undid that.
pub fn Sketch.retire_made_changes(edit self, saved: Plan) {
  for spot in @changes.keys() {
    if saved.at(spot) == @changes.get(spot)?.now { @put_back(saved, spot) }
  }
}

// Drops the squares that change nothing, which only matter while a save is on its way.
pub fn Sketch.tidy(edit self, saved: Plan) {
  @changes = Map.of(@own_changes(saved), change => (change.spot, change))
}

// Only what was drawn or undone while `sent` was being saved stays.
pub fn Sketch.forget(edit self, saved: Plan, sent: [Change]) {
  for change in sent {
    wanted = copy (@changes.get(change.spot)?.now else change.was)
    @changes[change.spot] = Change { spot: change.spot, was: change.now, now: wanted }
  }

  @tidy(saved)
}
