// Changes that someone has drawn and not saved. They lie over the saved revision, so a colleague's
// saves show through everywhere else.
import ../../share/booth { Booth, max_length }
import ../../share/drawing { Change }
import ../../share/plan { Plan, Spot, Square }

// A square that's painted as it's saved is kept too, though it changes nothing. A save of that
// square may be on its way, and then this says what's wanted after it.
// `beneath` has what each stranded square was just before its booth was saved, if the page saw
// that.
pub type Sketch { changes: Map<Spot, Change> = Map(), beneath: Map<Spot, Square> = Map() }

pub fn Sketch.new() -> Sketch { Sketch {} }

// The changes that saving would make.
pub fn Sketch.unsaved(self, saved: Plan) -> List<Change> {
  @own_changes(saved) + @clearing_up(saved)
}

pub fn Sketch.over(self, saved: Plan) -> Plan { drawing.applied(saved, @unsaved(saved)) }

fn Sketch.own_changes(self, saved: Plan) -> List<Change> {
  @changes.values()
    .filter(change => change.was != change.now and saved.at(change.spot) != some(change.now))
}

// The rest of each booth that a colleague has saved and that this sketch cuts into.
fn Sketch.stranded(self, saved: Plan) -> List<Spot> {
  own = Set.of(@own_changes(saved).map(change => change.spot))
  cut = Set.of(own.keys().filter_map(spot => saved.booth_at(spot)))
  cut.keys().flat_map(booth => booth.spots()).filter(spot => not own.has(spot))
}

// Stranded squares go back to what they were. Any that are then only part of a booth become booths
// of one square, which stay with whoever had them.
fn Sketch.clearing_up(self, saved: Plan) -> List<Change> {
  stranded = @stranded(saved)
  if stranded.is_empty() { return [] }
  merged = drawing.applied(saved, @own_changes(saved))
  var cleared = copy merged
  for spot in stranded {
    if @beneath.get(spot) is some(square) { cleared.squares[spot] = square }
  }

  for spot in cleared.torn_spots() {
    cleared.squares[spot] = Square.of_booth(Booth.single(spot), cleared.exhibitor_at(spot))
  }

  drawing.differences(merged, cleared)
}

// Call this each time that the saved revision changes. `before` is the revision just before that
// change, or none if the page missed it.
pub fn Sketch.catch_up(edit self, before: Plan?, saved: Plan) {
  var beneath = Map<Spot, Square>()
  if before is some(plan) {
    already_stranded = Set.of(@stranded(plan))
    for spot in @stranded(saved) {
      was = if already_stranded.has(spot) { @beneath.get(spot) } else { plan.at(spot) }
      if was is some(square) { beneath[spot] = square }
    }
  }

  @beneath = beneath

  // A change that has been made is done with, or it would come back if someone undid that.
  for spot in @changes.keys() {
    if saved.at(spot) == @changes.get(spot)?.now { @put_back(saved, spot) }
  }
}

fn Sketch.set(edit self, saved: Plan, spot: Spot, now: Square) {
  was = saved.at(spot) else return
  @changes[spot] = Change { spot, was, now }
}

fn Sketch.put_back(edit self, saved: Plan, spot: Spot) {
  if saved.at(spot) is some(square) { @set(saved, spot, square) }
}

// A clash hides what the colleague saved, so drawing anything else there has to leave it a clash.
// The new change therefore begins from something that was shown, and that isn't what's now wanted.
fn Sketch.draw(edit self, saved: Plan, spots: [Spot], square_for: fn(Spot) -> Square) {
  for spot in spots {
    now = square_for(spot)
    if saved.at(spot) != some(now)
        and @changes.get(spot) is some(last)
        and last.was != last.now
        and last.clashes_with(saved) {
      @changes[spot] = Change { spot, was: if now == last.was { last.now } else { last.was }, now }
    } else {
      @set(saved, spot, now)
    }
  }
}

// Why a stroke or a choice changes nothing, in words for whoever made it.
pub data Refusal { reason: Text }

// Fills the rectangle that has these two corners.
pub fn Sketch.paint(edit self, saved: Plan, from: Spot, to: Spot, square: Square) {
  (shown, spots) = (@over(saved), plan.rectangle(from, to))
  if square.is_booth() { return @paint_booths(saved, shown, spots) }
  if partly_covered(shown, spots) is some(booth) {
    fail Refusal {
      reason: "That covers only part of {booth.label()}. Paint over all of it, or split it first.",
    }
  }

  @draw(saved, spots, _ => square)
}

// A booth that's painted as a booth keeps its exhibitor and its shape. One that had been painted
// out gets back the exhibitor that it was saved with, and its shape too if all of it comes back.
fn Sketch.paint_booths(edit self, saved: Plan, shown: Plan, spots: [Spot]) {
  new_booths = Set.of(@unsaved(saved).filter(it => it.now.is_booth()).map(it => it.spot))
  painted = spots.filter(spot => not new_booths.has(spot) and shown.outline_at(spot).is_single())
  is_painted = Set.of(painted)
  @draw(saved, painted, spot => {
    booth = saved.outline_at(spot)
    is_all_back = booth.spots().all(it => is_painted.has(it))
    Square.of_booth(if is_all_back { booth } else { Booth.single(spot) }, saved.exhibitor_at(spot))
  })
}

// Makes one booth of the rectangle that has these two corners.
pub fn Sketch.join(edit self, saved: Plan, from: Spot, to: Spot) {
  booth = Booth.between(from, to) else fail Refusal {
    reason: "That's too large to join. A booth can be up to {max_length} by {max_length} squares.",
  }

  if booth.is_single() { return }
  (shown, spots) = (@over(saved), booth.spots())
  for spot in spots {
    if shown.at(spot) is some(:pillar) { fail cannot_join(booth, "the pillar at {spot.label()}") }
    if shown.at(spot) is some(:exit) { fail cannot_join(booth, "the exit at {spot.label()}") }
  }

  if partly_covered(shown, spots) is some(other) {
    fail cannot_join(booth, "only part of {other.label()}")
  }

  exhibitors = Set.of(spots.filter_map(spot => shown.exhibitor_at(spot))).keys()
  if exhibitors.size > 1 {
    fail cannot_join(booth, "the booths of more than one exhibitor")
  }

  @assign(saved, booth, exhibitors.first())
}

fn cannot_join(booth: Booth, covered: Str) -> Refusal {
  Refusal { reason: "{booth.label()} can't be joined, because it covers {covered}." }
}

// The first booth that has squares both in this rectangle and outside it.
fn partly_covered(plan: Plan, rectangle: [Spot]) -> Booth? {
  inside = Set.of(rectangle)
  rectangle
    .filter_map(spot => plan.booth_at(spot))
    .first_where(booth => not (inside.has(booth.top_left()) and inside.has(booth.bottom_right())))
}

// With no exhibitor, the booth is free.
pub fn Sketch.assign(edit self, saved: Plan, booth: Booth, exhibitor: Text?) {
  @draw(saved, booth.spots(), _ => Square.of_booth(booth, exhibitor))
}

pub fn Sketch.split(edit self, saved: Plan, booth: Booth) {
  exhibitor = @over(saved).exhibitor_of(booth)
  @draw(saved, booth.spots(), spot => Square.of_booth(Booth.single(spot), exhibitor))
}

// Makes this square what it is in `approved`, along with as many others as keep each booth whole.
pub fn Sketch.restore(edit self, saved: Plan, approved: Plan, spot: Spot) {
  spots = with_whole_booths([spot], @over(saved), approved)
  @draw(saved, spots, it => approved.at(it) else panic("a hall's drawings are all one size"))
}

// These squares, and the fewest others that leave no booth of either plan half in and half out. So
// each plan can take them from the other, and stay whole.
fn with_whole_booths(spots: [Spot], a: Plan, b: Plan) -> List<Spot> {
  var found = Set.of(spots), waiting = found.keys()
  while waiting.pop() is some(spot) {
    for other in a.outline_at(spot).spots() + b.outline_at(spot).spots() {
      if found.add(other) { waiting.push(other) }
    }
  }

  found.keys()
}

// The changes to squares, or to the rest of booths, that a colleague has changed since they were
// drawn on here.
pub fn Sketch.clashes(self, saved: Plan) -> List<Change> {
  @own_changes(saved).filter(change => change.clashes_with(saved)) + @clearing_up(saved)
}

pub fn Sketch.keep_mine(edit self, saved: Plan) {
  if @stranded(saved).first_where(spot => not @beneath.has(spot)) is some(spot) {
    fail Refusal {
      reason: "This page missed some of the saves and sales before {saved.outline_at(spot).label()}, "
        + "so it can't tell what to put back there. Choose “Use theirs”, and then draw yours again.",
    }
  }

  for change in @unsaved(saved) { @set(saved, change.spot, change.now) }
}

pub fn Sketch.use_theirs(edit self, saved: Plan) {
  clashing = @clashes(saved).map(change => change.spot)
  for spot in with_whole_booths(clashing, @over(saved), saved) { @put_back(saved, spot) }
}

// Drops the squares that change nothing, which only matter while a save is on its way.
pub fn Sketch.tidy(edit self, saved: Plan) {
  @changes = Map.of(@own_changes(saved), change => (change.spot, change))
}

// Only what was drawn or undone while `sent` was being saved stays.
pub fn Sketch.forget(edit self, saved: Plan, sent: [Change]) {
  for change in sent {
    wanted = copy (@changes.get(change.spot)?.now else change.was)
    @changes[change.spot] = Change { spot: change.spot, was: change.now, now: wanted }
  }

  @tidy(saved)
}
