// Which booths are corners, and whose would be lost or changed.
import ./booth { Booth, Side }
import ./plan { is_whole, Plan, someone_else, Spot }

// A side is open when it's aisle along its whole length.
pub spec fn has_open_side(plan: Plan, booth: Booth, side: Side) -> Bool {
  (any spot: Spot { booth.faces(side, spot) }) and every spot: Spot {
    if booth.faces(side, spot) { plan.squares.get(spot) is some(:aisle) }
  }
}

// A booth is a corner when two adjoining sides are open. Two sides adjoin unless they're opposite.
pub spec fn has_corner(plan: Plan, booth: Booth) -> Bool {
  plan.has(booth)
    and (has_open_side(plan, booth, :top) or has_open_side(plan, booth, :bottom))
    and (has_open_side(plan, booth, :left) or has_open_side(plan, booth, :right))
}

// The exhibitor has this booth, and it's a corner.
pub spec fn holds_corner(plan: Plan, booth: Booth, exhibitor: Text) -> Bool {
  plan.exhibitor_of(booth) == exhibitor and has_corner(plan, booth)
}

// A corner is promised as it stands. So `after` has to leave it the same shape, the same
// exhibitor's and a corner, and if it has several squares, with every side open that was.
pub spec fn stands(before: Plan, after: Plan, booth: Booth, exhibitor: Text) -> Bool {
  holds_corner(after, booth, exhibitor)
    and (booth.is_single() or every side: Side {
      if has_open_side(before, booth, side) { has_open_side(after, booth, side) }
    })
}

pub spec fn needs_consent(before: Plan, after: Plan, booth: Booth, exhibitor: Text) -> Bool {
  holds_corner(before, booth, exhibitor) and not stands(before, after, booth, exhibitor)
}

// A corner is taken when none of the booths that its exhibitor would have on its squares is a
// corner, whatever they're given elsewhere. Otherwise it's changed.
pub spec fn takes_corner(after: Plan, booth: Booth, exhibitor: Text) -> Bool {
  every spot: Spot {
    if booth.has(spot) and after.exhibitor_at(spot) == exhibitor {
      not has_corner(after, after.outline_at(spot))
    }
  }
}

// The booth is a corner, and `after` closes a side that would be promised to whoever had it.
pub spec fn is_hemmed_in(before: Plan, after: Plan, booth: Booth) -> Bool {
  loses_a_side = any side: Side {
    has_open_side(before, booth, side) and not has_open_side(after, booth, side)
  }

  has_corner(before, booth)
    and (not has_corner(after, booth) or (not booth.is_single() and loses_a_side))
}

pub fn is_open(plan: Plan, booth: Booth, side: Side) -> Bool {
  claim result == has_open_side(plan, booth, side)

  along = booth.spots_facing(side)
  not along.is_empty() and along.all(spot => plan.at(spot) is some(:aisle))
}

pub fn is_corner(plan: Plan, booth: Booth) -> Bool {
  claim result == has_corner(plan, booth)

  plan.has(booth)
    and (is_open(plan, booth, :top) or is_open(plan, booth, :bottom))
    and (is_open(plan, booth, :left) or is_open(plan, booth, :right))
}

pub fn count(plan: Plan) -> Int { plan.booths().count(booth => is_corner(plan, booth)) }

// What a revision does to a corner's booth. A new shape may or may not take the corner, so ask
// `Loss.is_taken` about that.
pub type How =
  | closed_in
  | removed
  | emptied
  | reassigned
  | side_closed
  | split
  | joined
  | shrunk
  | enlarged
  | reshaped

pub spec fn how_lost(before: Plan, after: Plan, booth: Booth, exhibitor: Text) -> How {
  if after.exhibitor_of(booth) == exhibitor {
    return if has_corner(after, booth) { :side_closed } else { :closed_in }
  }

  if not any spot: Spot { booth.has(spot) and after.exhibitor_at(spot) == exhibitor } {
    if any spot: Spot { booth.has(spot) and after.exhibitor_at(spot) is not none } {
      return :reassigned
    }

    is_left = any spot: Spot { booth.has(spot) and after.has_booth(spot) }
    return if is_left { :emptied } else { :removed }
  }

  if after.booth_at(booth.top_left()) is some(larger) and larger.covers(booth) {
    takes_in_another = any spot: Spot {
      larger.has(spot) and not booth.has(spot) and before.has_booth(spot)
    }

    return if takes_in_another { :joined } else { :enlarged }
  }

  if any spot: Spot {
    booth.has(spot) and sticks_out(after, spot, booth, exhibitor)
  } {
    return :reshaped
  }

  is_split = any a: Spot {
    any b: Spot {
      booth.has(a) and booth.has(b) and are_in_two_booths(after, a, b)
    }
  }

  if is_split { :split } else { :shrunk }
}

spec fn sticks_out(plan: Plan, spot: Spot, outline: Booth, exhibitor: Text) -> Bool {
  plan.exhibitor_at(spot) == exhibitor
    and plan.booth_at(spot) is some(it)
    and not outline.covers(it)
}

spec fn are_in_two_booths(plan: Plan, a: Spot, b: Spot) -> Bool {
  plan.has_booth(a) and plan.has_booth(b) and plan.booth_at(a) != plan.booth_at(b)
}

// The booths that an exhibitor has on any of these squares, each once.
pub fn in_place_of(plan: Plan, booth: Booth, exhibitor: Str) -> List<Booth> {
  claim every it: Booth {
    result.has(it) == any spot: Spot {
      booth.has(spot) and plan.exhibitor_at(spot) == exhibitor and plan.booth_at(spot) == it
    }
  }

  own = booth.spots().filter(spot => plan.exhibitor_at(spot) == exhibitor)
  Set.of(own.filter_map(spot => plan.booth_at(spot))).keys()
}

// What `after` does to a booth that it doesn't leave as it was promised.
fn how(before: Plan, after: Plan, booth: Booth, exhibitor: Str) -> How {
  claim result == how_lost(before, after, booth, exhibitor)

  if after.exhibitor_of(booth) == exhibitor {
    return if is_corner(after, booth) { :side_closed } else { :closed_in }
  }

  if not booth.any_spot(spot => after.exhibitor_at(spot) == exhibitor) {
    if booth.any_spot(spot => after.exhibitor_at(spot) is not none) { return :reassigned }
    return if booth.any_spot(spot => after.has_booth(spot)) { :emptied } else { :removed }
  }

  if after.booth_at(booth.top_left()) is some(larger) and larger.covers(booth) {
    takes_in_another = larger.any_spot(spot => not booth.has(spot) and before.has_booth(spot))
    return if takes_in_another { :joined } else { :enlarged }
  }

  if in_place_of(after, booth, exhibitor).any(it => not booth.covers(it)) { return :reshaped }
  if is_in_pieces(after, booth) { :split } else { :shrunk }
}

fn is_in_pieces(plan: Plan, outline: Booth) -> Bool {
  claim result == any a: Spot {
    any b: Spot {
      outline.has(a) and outline.has(b) and are_in_two_booths(plan, a, b)
    }
  }

  spots = outline.spots().filter(spot => plan.has_booth(spot))
  spots.any(spot => plan.booth_at(spot) != plan.booth_at(spots[0]))
}

pub data Loss { exhibitor: Text, how: How, is_taken: Bool }

// What the exhibitor of `booth` would lose if `before` became `after`. Taking their name off the
// booth counts too. Otherwise one revision could do that, and the next could take the corner
// unasked.
pub fn loss_at(before: Plan, after: Plan, booth: Booth) -> Loss? {
  claim every exhibitor: Text {
    (result is some(loss) and loss.exhibitor == exhibitor)
      == needs_consent(before, after, booth, exhibitor)
  }

  claim if result is some(loss) { loss.how == how_lost(before, after, booth, loss.exhibitor) }
  claim if result is some(loss) { loss.is_taken == takes_corner(after, booth, loss.exhibitor) }

  exhibitor = try before.exhibitor_of(booth)
  if not is_corner(before, booth) { return none }
  loses_a_side = not booth.is_single()
    and Side.all.any(side => is_open(before, booth, side) and not is_open(after, booth, side))
  if after.exhibitor_of(booth) == exhibitor and is_corner(after, booth) and not loses_a_side {
    return none
  }

  is_taken = not in_place_of(after, booth, exhibitor).any(it => is_corner(after, it))
  Loss { exhibitor, how: how(before, after, booth, exhibitor), is_taken }
}

spec fn is_at_stake(before: Plan, after: Plan, booth: Booth) -> Bool {
  before.exhibitor_of(booth) is some(exhibitor) and needs_consent(before, after, booth, exhibitor)
}

spec fn is_truly_lost(before: Plan, after: Plan, booth: Booth, loss: Loss) -> Bool {
  needs_consent(before, after, booth, loss.exhibitor)
    and loss.how == how_lost(before, after, booth, loss.exhibitor)
    and loss.is_taken == takes_corner(after, booth, loss.exhibitor)
}

// Every corner that would be lost or changed, in reading order.
pub fn losses(before: Plan, after: Plan) -> Map<Booth, Loss> {
  claim every booth, loss in result { is_truly_lost(before, after, booth, loss) }
  claim every booth: Booth { result.has(booth) == is_at_stake(before, after, booth) }

  var found = Map<Booth, Loss>()
  booths = before.booths()
  for done, booth in booths {
    // Each that's found is a loss, and none so far has been missed.
    invariant every it, loss in found { is_truly_lost(before, after, it, loss) }
    invariant every i in 0..done {
      if is_at_stake(before, after, booths[i]) { found.has(booths[i]) }
    }

    if loss_at(before, after, booth) is some(loss) { found[booth] = loss }
  }

  found
}

// The harm, without going by what a corner is: nobody who isn't asked finds that their booth has
// gone, or is left with under two sides on an aisle.
pub proof fn nobody_is_surprised(before: Plan, after: Plan, booth: Booth, exhibitor: Text) {
  require before.exhibitor_of(booth) == exhibitor and is_corner(before, booth)
  require not losses(before, after).has(booth)
  claim after.exhibitor_of(booth) == exhibitor
  claim any a: Spot {
    any b: Spot {
      a != b and opens_onto(after, booth, a) and opens_onto(after, booth, b)
    }
  }
}

// The same for a stand that's built to fit: it has just the squares that it had, all to itself, and
// if it has several, nothing is put along a side that was all aisle.
pub proof fn the_stand_still_fits(before: Plan, after: Plan, booth: Booth, exhibitor: Text) {
  require is_whole(after) and before.exhibitor_of(booth) == exhibitor and is_corner(before, booth)
  require not losses(before, after).has(booth)
  claim every spot: Spot {
    (after.booth_at(spot) == booth) == booth.has(spot)
      and if booth.has(spot) { after.exhibitor_at(spot) == exhibitor }
  }

  claim booth.is_single() or every side: Side {
    if every spot: Spot {
      not booth.faces(side, spot) or before.at(spot) is some(:aisle)
    } {
      every spot: Spot {
        not booth.faces(side, spot) or after.at(spot) is some(:aisle)
      }
    }
  }
}

// The harm in the words: whoever is told that their corner would only be changed still has a corner
// there afterwards, which is promised in its turn.
pub proof fn a_change_leaves_a_corner(before: Plan, after: Plan, booth: Booth) {
  require is_whole(after)
  claim if loss_at(before, after, booth) is some(loss) and not loss.is_taken {
    any kept: Booth {
      kept.overlaps(booth) and holds_corner(after, kept, loss.exhibitor)
    }
  }
}

spec fn opens_onto(plan: Plan, booth: Booth, aisle: Spot) -> Bool {
  (any side: Side { booth.faces(side, aisle) }) and plan.squares.get(aisle) is some(:aisle)
}

// With the other names hidden, an exhibitor still sees just the booths and the corners that they
// have.
pub proof fn hiding_names_keeps_corners(plan: Plan, viewer: Text, booth: Booth) {
  require viewer != someone_else
  claim (plan.as_seen_by(viewer).exhibitor_of(booth) == viewer)
    == (plan.exhibitor_of(booth) == viewer)
  claim has_corner(plan.as_seen_by(viewer), booth) == has_corner(plan, booth)
}
