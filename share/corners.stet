// Which booths are corners, and who would lose one.
import ./plan { are_beside, Plan, someone_else, Spot }

// The brief's words: a booth with aisles on two adjoining sides. Two sides adjoin unless they're
// opposite, and the squares on opposite sides share a row or a column.
pub spec fn has_corner(plan: Plan, spot: Spot) -> Bool {
  plan.squares.get(spot) is some(:free_booth | :assigned_booth(_)) and any a: Spot {
    any b: Spot {
      are_beside(spot, a)
        and are_beside(spot, b)
        and a.row != b.row
        and a.column != b.column
        and plan.squares.get(a) is some(:aisle)
        and plan.squares.get(b) is some(:aisle)
    }
  }
}

// The exhibitor has this booth, and it's a corner.
pub spec fn holds_corner(plan: Plan, spot: Spot, exhibitor: Text) -> Bool {
  plan.squares.get(spot) is some(:assigned_booth(id)) and id == exhibitor and has_corner(plan, spot)
}

pub fn is_corner(plan: Plan, spot: Spot) -> Bool {
  claim result == has_corner(plan, spot)

  aisles = spot.neighbors().filter(next => plan.at(next) is some(:aisle))
  plan.has_booth(spot)
    and aisles.any(next => next.row == spot.row)
    and aisles.any(next => next.column == spot.column)
}

pub fn count(plan: Plan) -> Int { plan.booths().count(spot => is_corner(plan, spot)) }

// How a revision takes a corner from its exhibitor.
pub type How = closed_in | removed | emptied | reassigned

pub spec fn how_lost(after: Plan, spot: Spot, exhibitor: Text) -> How {
  match after.squares.get(spot) {
    some(:assigned_booth(id)) => if id == exhibitor { :closed_in } else { :reassigned }
    some(:free_booth) => :emptied
    else => :removed
  }
}

pub data Loss { exhibitor: Text, how: How }

// What the exhibitor at `spot` would lose if `before` became `after`. Taking their name off the
// booth counts too. Otherwise one revision could do that, and the next could take the corner
// unasked.
pub fn loss_at(before: Plan, after: Plan, spot: Spot) -> Loss? {
  claim every exhibitor: Text {
    (result is some(loss) and loss.exhibitor == exhibitor)
      == (holds_corner(before, spot, exhibitor) and not holds_corner(after, spot, exhibitor))
  }

  claim if result is some(loss) { loss.how == how_lost(after, spot, loss.exhibitor) }

  exhibitor = try before.exhibitor_at(spot)
  if not is_corner(before, spot) { return none }
  how: How = match after.at(spot) {
    some(:assigned_booth(id)) if id != exhibitor => :reassigned
    some(:assigned_booth(_)) => if is_corner(after, spot) { return none } else { :closed_in }
    some(:free_booth) => :emptied
    else => :removed
  }

  Loss { exhibitor, how }
}

// Every corner that would be lost, in reading order.
pub fn losses(before: Plan, after: Plan) -> Map<Spot, Loss> {
  claim every spot: Spot { result.get(spot) == loss_at(before, after, spot) }

  var found = Map<Spot, Loss>()
  for spot, _ in before.squares {
    if loss_at(before, after, spot) is some(loss) { found[spot] = loss }
  }

  found
}

// The harm, without going by what a corner is: nobody who isn't asked finds that their booth has
// gone, or is left with under two sides on an aisle.
pub proof fn nobody_is_surprised(before: Plan, after: Plan, spot: Spot, exhibitor: Text) {
  require before.exhibitor_at(spot) == exhibitor and is_corner(before, spot)
  require not losses(before, after).has(spot)
  claim after.exhibitor_at(spot) == exhibitor
  claim any a: Spot {
    any b: Spot {
      a != b and opens_onto(after, spot, a) and opens_onto(after, spot, b)
    }
  }
}

spec fn opens_onto(plan: Plan, booth: Spot, aisle: Spot) -> Bool {
  are_beside(booth, aisle) and plan.squares.get(aisle) is some(:aisle)
}

// With the other names hidden, an exhibitor still sees just the booths and the corners that they
// have.
pub proof fn hiding_names_keeps_corners(plan: Plan, viewer: Text, spot: Spot) {
  require viewer != someone_else
  claim (plan.as_seen_by(viewer).exhibitor_at(spot) == viewer)
    == (plan.exhibitor_at(spot) == viewer)
  claim has_corner(plan.as_seen_by(viewer), spot) == has_corner(plan, spot)
}
