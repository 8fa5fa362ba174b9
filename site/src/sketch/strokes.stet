// What each tool does to a sketch. Every stroke leaves the booths whole, or is refused.
part of sketch

// Fills the rectangle that has these two corners.
pub fn Sketch.paint(edit self, saved: Plan, from: Spot, to: Spot, square: Square) {
  (shown, spots) = (@over(saved), plan.rectangle(from, to))
  if square.is_booth() { return @paint_booths(saved, shown, spots) }
  if partly_covered(shown, spots) is some(booth) {
    fail Refusal {
      reason: "That covers only part of {booth.label()}. Paint over all of it, or split it first.",
    }
  }

  @draw(saved, spots, _ => square)
}

// A booth that's painted as a booth keeps its exhibitor and its shape. One that had been painted
// out gets back the exhibitor that it was saved with, and its shape too if all of it comes back.
fn Sketch.paint_booths(edit self, saved: Plan, shown: Plan, spots: [Spot]) {
  new_booths = Set.of(@unsaved(saved).filter(it => it.wanted.is_booth()).map(it => it.spot))
  painted = spots.filter(spot => not new_booths.has(spot) and shown.outline_at(spot).is_single())
  is_painted = Set.of(painted)
  @draw(saved, painted, spot => {
    booth = saved.outline_at(spot)
    is_all_back = booth.spots().all(it => is_painted.has(it))
    Square.of_booth(if is_all_back { booth } else { Booth.single(spot) }, saved.exhibitor_at(spot))
  })
}

// Makes one booth of the rectangle that has these two corners.
pub fn Sketch.join(edit self, saved: Plan, from: Spot, to: Spot) {
  booth = Booth.between(from, to) else fail Refusal {
    reason: "That's too large to join. A booth can be up to {max_length} by {max_length} squares.",
  }

  if booth.is_single() { return }
  (shown, spots) = (@over(saved), booth.spots())
  for spot in spots {
    if shown.at(spot) is some(:pillar) { fail cannot_join(booth, "the pillar at {spot.label()}") }
    if shown.at(spot) is some(:exit) { fail cannot_join(booth, "the exit at {spot.label()}") }
  }

  if partly_covered(shown, spots) is some(other) {
    fail cannot_join(booth, "only part of {other.label()}")
  }

  exhibitors = Set.of(spots.filter_map(spot => shown.exhibitor_at(spot))).keys()
  if exhibitors.size > 1 {
    fail cannot_join(booth, "the booths of more than one exhibitor")
  }

  @assign(saved, booth, exhibitors.first())
}

fn cannot_join(booth: Booth, covered: Str) -> Refusal {
  Refusal { reason: "{booth.label()} can't be joined, because it covers {covered}." }
}

// The first booth that has squares both in this rectangle and outside it.
fn partly_covered(plan: Plan, rectangle: [Spot]) -> Booth? {
  inside = Set.of(rectangle)
  rectangle
    .filter_map(spot => plan.booth_at(spot))
    .first_where(booth => not (inside.has(booth.top_left()) and inside.has(booth.bottom_right())))
}

// With no exhibitor, the booth is free.
pub fn Sketch.assign(edit self, saved: Plan, booth: Booth, exhibitor: Text?) {
  @draw(saved, booth.spots(), _ => Square.of_booth(booth, exhibitor))
}

pub fn Sketch.split(edit self, saved: Plan, booth: Booth) {
  exhibitor = @over(saved).exhibitor_of(booth)
  @draw(saved, booth.spots(), spot => Square.of_booth(Booth.single(spot), exhibitor))
}

// Makes this square what it is in `in_force`, along with as many others as keep each booth whole.
pub fn Sketch.restore(edit self, saved: Plan, in_force: Plan, spot: Spot) {
  spots = with_whole_booths([spot], @over(saved), in_force)
  @draw(saved, spots, it => in_force.at(it) else panic("a hall's drawings are all one size"))
}
