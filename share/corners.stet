// Which booths are corners, and who would lose one.
import ./booth { Booth, Side }
import ./plan { Plan, someone_else, Spot }

// The ticket's words: a side is open when it's aisle along its whole length.
pub spec fn has_open_side(plan: Plan, booth: Booth, side: Side) -> Bool {
  (any spot: Spot { booth.faces(side, spot) }) and every spot: Spot {
    if booth.faces(side, spot) { plan.squares.get(spot) is some(:aisle) }
  }
}

// A booth is a corner when two adjoining sides are open. Two sides adjoin unless they're opposite.
pub spec fn has_corner(plan: Plan, booth: Booth) -> Bool {
  plan.has(booth)
    and (has_open_side(plan, booth, :top) or has_open_side(plan, booth, :bottom))
    and (has_open_side(plan, booth, :left) or has_open_side(plan, booth, :right))
}

// The exhibitor has this booth, and it's a corner.
pub spec fn holds_corner(plan: Plan, booth: Booth, exhibitor: Text) -> Bool {
  plan.exhibitor_of(booth) == exhibitor and has_corner(plan, booth)
}

pub fn is_open(plan: Plan, booth: Booth, side: Side) -> Bool {
  claim result == has_open_side(plan, booth, side)

  along = booth.spots_facing(side)
  not along.is_empty() and along.all(spot => plan.at(spot) is some(:aisle))
}

pub fn is_corner(plan: Plan, booth: Booth) -> Bool {
  claim result == has_corner(plan, booth)

  plan.has(booth)
    and (is_open(plan, booth, :top) or is_open(plan, booth, :bottom))
    and (is_open(plan, booth, :left) or is_open(plan, booth, :right))
}

pub fn count(plan: Plan) -> Int { plan.booths().count(booth => is_corner(plan, booth)) }

// How a revision takes a corner from its exhibitor.
pub type How = closed_in | removed | emptied | reassigned

pub spec fn how_lost(after: Plan, booth: Booth, exhibitor: Text) -> How {
  match after.squares.get(booth.top_left()) {
    some(:assigned_booth(id)) => if id == exhibitor { :closed_in } else { :reassigned }
    some(:free_booth) => :emptied
    else => :removed
  }
}

pub data Loss { exhibitor: Text, how: How }

// What the exhibitor of `booth` would lose if `before` became `after`. Taking their name off the
// booth counts too. Otherwise one revision could do that, and the next could take the corner
// unasked.
pub fn loss_at(before: Plan, after: Plan, booth: Booth) -> Loss? {
  claim every exhibitor: Text {
    (result is some(loss) and loss.exhibitor == exhibitor)
      == (holds_corner(before, booth, exhibitor) and not holds_corner(after, booth, exhibitor))
  }

  claim if result is some(loss) { loss.how == how_lost(after, booth, loss.exhibitor) }

  exhibitor = try before.exhibitor_of(booth)
  if not is_corner(before, booth) { return none }
  how: How = match after.at(booth.top_left()) {
    some(:assigned_booth(id)) if id != exhibitor => :reassigned
    some(:assigned_booth(_)) => if is_corner(after, booth) { return none } else { :closed_in }
    some(:free_booth) => :emptied
    else => :removed
  }

  Loss { exhibitor, how }
}

// Every corner that would be lost, in reading order.
pub fn losses(before: Plan, after: Plan) -> Map<Booth, Loss> {
  claim every booth: Booth { result.get(booth) == loss_at(before, after, booth) }

  var found = Map<Booth, Loss>()
  for booth in before.booths() {
    if loss_at(before, after, booth) is some(loss) { found[booth] = loss }
  }

  found
}

// The harm, without going by what a corner is: nobody who isn't asked finds that their booth has
// gone, or is left with under two sides on an aisle.
pub proof fn nobody_is_surprised(before: Plan, after: Plan, booth: Booth, exhibitor: Text) {
  require before.exhibitor_of(booth) == exhibitor and is_corner(before, booth)
  require not losses(before, after).has(booth)
  claim after.exhibitor_of(booth) == exhibitor
  claim any a: Spot {
    any b: Spot {
      a != b and opens_onto(after, booth, a) and opens_onto(after, booth, b)
    }
  }
}

spec fn opens_onto(plan: Plan, booth: Booth, aisle: Spot) -> Bool {
  (any side: Side { booth.faces(side, aisle) }) and plan.squares.get(aisle) is some(:aisle)
}

// With the other names hidden, an exhibitor still sees just the booths and the corners that they
// have.
pub proof fn hiding_names_keeps_corners(plan: Plan, viewer: Text, booth: Booth) {
  require viewer != someone_else
  claim (plan.as_seen_by(viewer).exhibitor_of(booth) == viewer)
    == (plan.exhibitor_of(booth) == viewer)
  claim has_corner(plan.as_seen_by(viewer), booth) == has_corner(plan, booth)
}
