// Changes that someone has drawn and not saved. They lie over the saved revision, so a colleague's
// saves show through everywhere else.
import ../../share/drawing { Change }
import ../../share/plan { Plan, Spot, Square }

// A square that's painted as it's saved is kept too, though it changes nothing. A save of that
// square may be on its way, and then this says what's wanted after it.
pub type Sketch { changes: Map<Spot, Change> = Map() }

pub fn Sketch.new() -> Sketch { Sketch {} }

// The changes that saving would make.
pub fn Sketch.unsaved(self, saved: Plan) -> List<Change> {
  @changes.values()
    .filter(change => change.was != change.now and saved.at(change.spot) != some(change.now))
}

pub fn Sketch.over(self, saved: Plan) -> Plan { drawing.applied(saved, @unsaved(saved)) }

pub fn Sketch.set(edit self, saved: Plan, spot: Spot, now: Square) {
  was = saved.at(spot) else return
  @changes[spot] = Change { spot, was, now }
}

fn Sketch.put_back(edit self, saved: Plan, spot: Spot) {
  if saved.at(spot) is some(square) { @set(saved, spot, square) }
}

// Fills the rectangle that has these two corners. A booth that's painted as a booth keeps its
// exhibitor, or gets back the one that it was saved with.
pub fn Sketch.paint(edit self, saved: Plan, from: Spot, to: Spot, square: Square) {
  new_booths = Set.of(@unsaved(saved).filter(it => it.now.is_booth()).map(it => it.spot))
  for spot in plan.rectangle(from, to) {
    if square.is_booth() and new_booths.has(spot) { continue }
    is_restored = square.is_booth() and saved.has_booth(spot)
    if is_restored { @put_back(saved, spot) } else { @set(saved, spot, square) }
  }
}

// The squares that a colleague has changed since they were drawn on here.
pub fn Sketch.clashes(self, saved: Plan) -> List<Spot> {
  @unsaved(saved).filter(change => change.clashes_with(saved)).map(change => change.spot)
}

pub fn Sketch.keep_mine(edit self, saved: Plan) {
  for change in @unsaved(saved) { @set(saved, change.spot, change.now) }
}

pub fn Sketch.use_theirs(edit self, saved: Plan) {
  for spot in @clashes(saved) { @put_back(saved, spot) }
}

// Only what was drawn or undone while `sent` was being saved stays. A change that a colleague had
// already made goes too, or it would come back if they undid theirs.
pub fn Sketch.forget(edit self, saved: Plan, sent: [Change]) {
  for change in sent {
    wanted = copy (@changes.get(change.spot)?.now else change.was)
    @changes[change.spot] = Change { spot: change.spot, was: change.now, now: wanted }
  }

  @changes = Map.of(@unsaved(saved), change => (change.spot, change))
}
