// A sketch clashes where a colleague has saved something else on one of its squares, or a booth
// that it cuts into. The drawer has to choose which to keep before they can save.
part of sketch

pub fn Sketch.clashes(self, saved: Plan) -> List<Mark> {
  @marks.values().filter(mark => mark.clashes_with(saved)) + @clearing_up(saved)
}

pub fn Sketch.keep_mine(edit self, saved: Plan) {
  if @stranded(saved).first_where(spot => not @beneath.has(spot)) is some(spot) {
    fail Refusal {
      reason: "This page missed some of the saves and sales before {saved.outline_at(spot).label()}, "
        + "so it can't tell what to put back there. Choose “Use theirs”, and then draw yours again.",
    }
  }

  for mark in @unsaved(saved) { @overwrite(saved, mark.spot, mark.wanted) }
}

pub fn Sketch.use_theirs(edit self, saved: Plan) {
  clashing = @clashes(saved).map(mark => mark.spot)
  for spot in with_whole_booths(clashing, @over(saved), saved) {
    if saved.at(spot) is some(theirs) { @overwrite(saved, spot, theirs) }
  }
}

// The rest of each booth that a colleague has saved and that this sketch cuts into.
fn Sketch.stranded(self, saved: Plan) -> List<Spot> {
  own = Set.of(@pending(saved).map(mark => mark.spot))
  cut = Set.of(own.keys().filter_map(spot => saved.booth_at(spot)))
  cut.keys().flat_map(booth => booth.spots()).filter(spot => not own.has(spot))
}

// Stranded squares go back to what they were. Any that are then only part of a booth become booths
// of one square, which stay with whoever had them.
fn Sketch.clearing_up(self, saved: Plan) -> List<Mark> {
  stranded = @stranded(saved)
  if stranded.is_empty() { return [] }
  merged = with_marks(saved, @pending(saved))
  var cleared = copy merged
  for spot in stranded {
    if @beneath.get(spot) is some(square) { cleared.squares[spot] = square }
  }

  for spot in cleared.torn_spots() {
    cleared.squares[spot] = Square.of_booth(Booth.single(spot), cleared.exhibitor_at(spot))
  }

  drawing.differences(merged, cleared)
    .map(change => Mark { spot: change.spot, replaces: change.was, wanted: change.now })
}

// Call this each time that the saved revision changes. `before` is the revision just before that
// change, or none if the page missed it.
pub fn Sketch.remember_beneath(edit self, before: Plan?, saved: Plan) {
  var beneath = Map<Spot, Square>()
  if before is some(plan) {
    already_stranded = Set.of(@stranded(plan))
    for spot in @stranded(saved) {
      was = if already_stranded.has(spot) { @beneath.get(spot) } else { plan.at(spot) }
      if was is some(square) { beneath[spot] = square }
    }
  }

  @beneath = beneath
}
